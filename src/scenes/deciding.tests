import calls { Edit, Seen }
import test_tabs { BrowserTab, css }
import server/scenarios { becomes_true, wait }
import ../../share/discount { Status }
import ../../share/money { Price }
import ../discounts
import ../helpers/accounts { id_of, signed_in }
import ../helpers/requests { edit_book, edit_discount, reprice_discount }
import ../helpers/screens { royalties }
import ../helpers/studio { open_studio, Studio }
import ../main { play }
import ../people

with scenarios, test_tabs

fn winter_status(studio: Studio) -> Status {
  studio.rosa.send(Server.discounts.one(studio.winter_sale)).status
}

test "a manager reads a proposal's figures and approves it, and the author sees the reply" {
  play(() => {
    studio = open_studio()
    address = "/discounts/{studio.winter_sale}"
    (office, desk) = (studio.mara.open_tab(address), studio.rosa.open_tab(address))
    expect office.texts(css("h1")) == ["$1.99 in Orchard"]
      and office.is_visible("For the spring newsletter.")
    expect office.texts(css(".when")) == ["Waiting Mar 18 – Mar 24 · regular price $5.99"]
    expect royalties(office) == ["$1.39", "$3.14", "$4.19", "$3.89"]
    expect desk.is_visible("Withdraw") and not office.is_visible("Withdraw")
    expect office.is_visible("Approve") and not desk.is_visible("Approve")

    office.type("Reply to Rosa Linden (optional)", "Lovely.")
    office.set_network(each(:ok, :lost_reply(1)))
    office.click("Approve")
    wait(45s)
    expect winter_status(studio) is :approved and office.address() == "/discounts"
    expect desk.texts(css(".history p")) == ["Mara Quill approved it", "Rosa Linden proposed it"]
    expect desk.is_visible("Lovely.")
  })
}

test "an edit that arrives while the manager is reading has to be opened before it's approved" {
  play(() => {
    studio = open_studio()
    office = studio.mara.open_tab("/discounts/{studio.winter_sale}")
    reprice_discount(studio.rosa, studio.winter_sale, 0)
    expect becomes_true(15s, () => office.is_disabled("Approve"))
    expect office.texts(css(".changed p")) == ["Rosa Linden edited it", "Price: $1.99 → Free"]

    office.click("Open the new version")
    expect royalties(office)[0] == "$0.00"
    office.click("Approve")
    expect winter_status(studio) is :approved
  })
}

test "an edit to just the note has to be opened too" {
  play(() => {
    studio = open_studio()
    office = studio.mara.open_tab("/discounts/{studio.winter_sale}")
    edit_discount(studio.rosa, studio.winter_sale, terms => { terms.note = "For my readers." })
    wait(5s)
    expect office.is_visible("This has changed since you opened it.")
    expect office.texts(css(".changed p")) == ["Rosa Linden edited it", "The note was changed."]
    expect office.is_disabled("Approve")
  })
}

test "an edit that's undone, or a change to the book, also stops both decisions until it's opened" {
  play(() => {
    studio = open_studio()
    office = studio.mara.open_tab("/discounts/{studio.winter_sale}")
    if each(true, false) {
      reprice_discount(studio.rosa, studio.winter_sale, 0)
      reprice_discount(studio.rosa, studio.winter_sale, 1.99)
    } else {
      edit_book(studio.rosa, studio.winter, book => book.not_sold_in.clear())
    }

    wait(5m)
    expect office.is_disabled("Approve") and office.is_disabled("Decline")
    office.click("Open the new version")
    (button, status) = each(("Approve", Status.approved), ("Decline", Status.declined))
    office.click(button)
    expect winter_status(studio) == status
  })
}

test "an edit that's made while the manager looks at the book's chart has to be opened too" {
  play(() => {
    studio = open_studio()
    office = studio.mara.open_tab("/discounts/{studio.winter_sale}")
    office.click("A Winter of Letters")
    reprice_discount(studio.rosa, studio.winter_sale, 0)
    office.back()
    wait(5s)
    expect office.is_disabled("Approve")
    expect office.texts(css(".changed p")) == ["Rosa Linden edited it", "Price: $1.99 → Free"]
  })
}

// What the manager's tab does while the author is at work, and what she changes.
type Absence = stays | link_and_back | back_and_forward | link_and_link | reload | hidden | offline
type Work = nothing | discount | book
data Round { absence: Absence, work: Work, opens_new_version: Bool }

fn work_on_winter(studio: Studio, work: Work, round: Int) {
  match work {
    :nothing => {}
    :discount => reprice_discount(studio.rosa, studio.winter_sale, Price.units(round))
    :book => edit_book(studio.rosa, studio.winter, book => { book.series = "Book {round}" })
  }
}

fn while_away(office: BrowserTab, absence: Absence, meanwhile: fn()) {
  match absence {
    :stays | :reload => {}
    :link_and_back | :link_and_link => office.click("A Winter of Letters")
    :back_and_forward => office.back()
    :hidden => office.hide()
    :offline => office.set_network(:offline)
  }

  meanwhile()
  wait(2s)
  match absence {
    :stays => {}
    :link_and_back => office.back()
    :back_and_forward => office.forward()
    :link_and_link => office.click("Mar 18 – Mar 24")
    :reload => office.reload()
    :hidden => office.show()
    :offline => office.set_network(:ok)
  }

  wait(15s)
}

test "wherever the manager goes, they can decide on just the version that they last opened" (
  rounds: [Round; 4],
) {
  play(() => {
    studio = open_studio()
    office = studio.mara.open_tab("/discounts")
    office.click("A Winter of Letters")
    var has_read_it = true
    for number, round in rounds {
      while_away(office, round.absence, () => work_on_winter(studio, round.work, number))
      if round.work is not :nothing { has_read_it = false }
      expect office.is_enabled("Approve") == has_read_it
      expect office.is_enabled("Decline") == has_read_it

      if round.opens_new_version and not has_read_it {
        office.click("Open the new version")
        has_read_it = true
      }
    }

    if not has_read_it { office.click("Open the new version") }
    wait(1s)
    office.click("Approve")
    expect winter_status(studio) is :approved

    // Their own decision isn't news to them.
    office.click("A Winter of Letters")
    expect office.is_enabled("Take back approval")
  })
}

test "an edit that overtakes the manager's click stops the decision" {
  play(() => {
    studio = open_studio()
    office = studio.mara.open_tab("/discounts/{studio.winter_sale}")
    office.set_network(:late_request(2s))
    office.click(each("Approve", "Decline"))
    reprice_discount(studio.rosa, studio.winter_sale, 0)
    wait(10s)
    expect office.has_text(css("body"), "so nothing was decided")
    expect winter_status(studio) is :waiting
  })
}

test "a manager takes back an approval, and the author sends the same terms again" {
  play(() => {
    studio = open_studio()
    office = studio.mara.open_tab("/discounts/{studio.duke_sale}")
    expect not office.is_visible("Approve")
    office.click("Take back approval")

    desk = studio.rosa.open_tab("/discounts/{studio.duke_sale}")
    expect desk.texts(css(".when .badge")) == ["Declined"]
    desk.click("Edit")
    desk.click("Send for approval")
    expect desk.texts(css(".when .badge")) == ["Waiting"]
    desk.click("Withdraw")
    desk.click("Withdraw it")
    expect desk.texts(css(".when .badge")) == ["Withdrawn"]
  })
}

test "as the days pass, a discount can be ended early, and a proposal can be missed" {
  play(() => {
    studio = open_studio()
    wait(216h)
    desk = studio.rosa.open_tab("/discounts/{studio.duke_sale}")
    expect not desk.is_visible("Edit") and not desk.is_visible("Withdraw")
    desk.click("End early")
    desk.click("End it today")
    expect desk.texts(css(".when")) == ["Running Mar 8 – Mar 10 · regular price $4.99"]
    expect desk.texts(css(".stats dd")).last() == "3 days" and desk.count(css("[role=tab]")) == 0
    expect not desk.is_visible("End early")
    desk.close()

    wait(216h)
    office = studio.mara.open_tab("/discounts/{studio.winter_sale}")
    expect office.texts(css(".when .badge")) == ["Missed"]
    expect office.is_visible("Decline") and not office.is_visible("Approve")
  })
}

test "a manager ends the running discount of an author who has left" {
  play(() => {
    studio = open_studio()
    wait(48h)
    studio.mara.send(Server.people.set_disabled(id_of(studio.mara, "rosa"), true))
    office = studio.mara.open_tab("/discounts")
    office.click("Harbor Lights")
    sale = studio.mara.send(Server.discounts.one(office.address().cut_last('/').1 else ""))
    expect signed_in("june").send(Server.discounts.end_early(Seen.of(sale))) fails e
      and e.kind is :not_found

    expect office.is_visible("End early")
    expect not office.is_visible("Edit") and not office.is_visible("Withdraw")
    office.click("End early")
    office.click("End it today")
    expect office.texts(css(".history p"))[0] == "Mara Quill ended it early"
    for (day, royalty) in [(3, "$1.39"), (4, "$2.79")] {
      office.visit("/books/{sale.book_id}?day=2027-03-0{day}")
      expect royalties(office)[3] == royalty  // Kestrel's
    }

    office.visit("/discounts/{studio.duke_sale}")
    expect not office.is_visible("End early")
    not_begun = Seen.of(studio.mara.send(Server.discounts.one(studio.duke_sale)))
    expect studio.mara.send(Server.discounts.end_early(not_begun)) fails e
      and e.message == "That discount isn't running."
  })
}
