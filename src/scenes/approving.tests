// Approving the ticked discounts from a manager's list.
import test_tabs { css }
import server/scenarios { move_clock, wait }
import ../helpers/discount_list {
  approve_buttons, boxed_titles, cowboy_box, heading_box, messages, scandals_box, search,
  ticked_titles, toggle_filter, winter_box,
}
import ../helpers/requests { book_titled, reprice_discount, withdraw }
import ../helpers/screens { royalties }
import ../helpers/studio { open_studio }
import ../main { play }

with scenarios, test_tabs

test "a manager approves two of three from the list, and stays there" {
  play(() => {
    studio = open_studio()
    tab = studio.mara.open_tab("/discounts")
    expect approve_buttons(tab) == []
    tab.click(cowboy_box)
    expect approve_buttons(tab) == ["Approve 1 discount"]
    tab.click(winter_box)
    tab.click("Approve 2 discounts")
    expect messages(tab) == ["2 discounts were approved."] and tab.address() == "/discounts"
    expect studio.proposal_statuses() == [(:approved, 2), (:approved, 2), (:waiting, 1)]
    expect tab.texts(css(".count")) == ["1"]
      and ticked_titles(tab) == []
      and approve_buttons(tab) == []

    for title in ["Kiss of the Cowboy", "A Winter of Letters"] {
      tab.visit("/discounts/{studio.first_discount_of(title)}")
      expect tab.texts(css(".history p"))[0] == "Mara Quill approved it"
      expect tab.count(css(".history li")) == 2 and tab.count(css(".history blockquote")) == 0
    }

    tab.visit("/books/{book_titled(studio.mara, "Kiss of the Cowboy")}?day=2027-03-10")
    expect royalties(tab) == ["$2.79", "$0.51", "$0.34", "$0.44", "$0.39"]
  })
}

test "a double click approves once, even a tick that's out of sight, and leaves the list as it was" {
  play(() => {
    studio = open_studio()
    tab = studio.mara.open_tab("/discounts")
    tab.click(cowboy_box)
    toggle_filter(tab, "Author", "Rosa Linden 6")
    tab.click(css("th button", text: "Price"))
    search(tab, "Rosa")
    tab.click(scandals_box)
    tab.double_click("Approve 2 discounts")
    wait(2s)
    expect messages(tab) == ["2 discounts were approved."] and tab.address() == "/discounts"
    expect studio.proposal_statuses() == [(:approved, 2), (:waiting, 1), (:approved, 2)]
    expect tab.value(css("input[type=search]")) == "Rosa"
    search(tab, "")
    expect tab.texts(css("tbody td:nth-child(4)"))
      == ["Free", "$0.99", "$1.99", "$1.99", "$2.99", "$9.99"]
    expect tab.texts(css("tbody td:nth-child(2)")).all(author => author == "Rosa Linden")
  })
}

test "a withdrawal that the list has shown takes its row out of the count" {
  play(() => {
    studio = open_studio()
    tab = studio.mara.open_tab("/discounts")
    tab.click(heading_box)
    expect approve_buttons(tab) == ["Approve 3 discounts"]
    withdraw(studio.rosa, studio.winter_sale)
    wait(5s)
    expect boxed_titles(tab) == ["Kiss of the Cowboy", "Scandals Complete"]
    tab.click("Approve 2 discounts")
    expect messages(tab) == ["2 discounts were approved."]
    expect studio.proposal_statuses() == [(:approved, 2), (:withdrawn, 2), (:approved, 2)]
  })
}

test "one that was withdrawn a moment before doesn't stop the others, and is named until that's dismissed" {
  play(() => {
    studio = open_studio()
    tab = studio.mara.open_tab("/discounts")
    tab.click(heading_box)
    tab.set_network(:late_request(1s))
    tab.click("Approve 3 discounts")
    withdraw(studio.rosa, studio.winter_sale)
    wait(10m)
    expect studio.proposal_statuses() == [(:approved, 2), (:withdrawn, 2), (:approved, 2)]
    expect ticked_titles(tab) == [] and approve_buttons(tab) == []

    tab.click("A Winter of Letters")
    expect messages(tab) == [
      "2 discounts were approved. A Winter of Letters, Mar 18 – Mar 24, was not approved. That discount has been withdrawn.",
    ]

    tab.click("Dismiss")
    wait(1s)
    expect messages(tab) == []
  })
}

test "one that's approved from the list on its first day is running" {
  play(() => {
    studio = open_studio()
    move_clock(24h * 9)
    tab = studio.mara.open_tab("/discounts")
    tab.click(cowboy_box)
    tab.click("Approve 1 discount")
    expect messages(tab) == ["1 discount was approved."]
    search(tab, "Cowboy")
    expect tab.texts(css("tbody .badge")) == ["Running"]
  })
}

test "the button approves the ticks of every page" {
  play(() => {
    studio = open_studio()
    studio.fill_april()
    tab = studio.mara.open_tab("/discounts")
    tab.click(heading_box)
    expect approve_buttons(tab) == ["Approve 25 discounts"]
    tab.click("Next page")
    tab.click(heading_box)
    tab.click("Approve 33 discounts")
    wait(1s)
    expect messages(tab) == ["33 discounts were approved."]
    expect tab.is_visible("Nothing is waiting for a decision.")
    search(tab, "Duke Riverbend")
    expect tab.texts(css("tbody tr"))
      == ["The Duke's Last Waltz Rosa Linden Mar 27 – Mar 31 Free Riverbend Declined"]
  })
}

test "on a phone the button is in reach, and leaving the screen approves nothing" {
  play(() => {
    studio = open_studio()
    tab = studio.mara.open_tab("/discounts")
    tab.resize(390, 800)
    second_box = tab.bounding_box(winter_box)
    tab.click(cowboy_box)
    expect tab.bounding_box(winter_box) == second_box
    tab.click(winter_box)
    button = tab.bounding_box("Approve 2 discounts")
    expect 0 < button.y and button.y + button.height < tab.bounding_box(css("header nav")).y
    expect not tab.overflows_horizontally(css("html"))

    tab.click("Calendar")
    tab.back()
    expect ticked_titles(tab) == [] and approve_buttons(tab) == []
    expect studio.proposal_statuses() == [(:waiting, 1), (:waiting, 1), (:waiting, 1)]
  })
}

test "on a phone, a message that names many discounts hides neither the nav nor the button" {
  play(() => {
    studio = open_studio()
    studio.fill_april()
    tab = studio.mara.open_tab("/discounts")
    tab.resize(390, 800)
    tab.click(heading_box)
    tab.set_network(:offline)
    tab.click("Approve 25 discounts")
    wait(40s)
    tab.set_network(:ok)
    wait(10s)
    expect messages(tab)[0]
        .split_text(" was not approved. The server can't be reached.")
        .list().size
      == 26

    tab.click(cowboy_box)
    message = tab.bounding_box(css(".messages [data-kind]"))
    expect 0 < message.y and message.y + message.height < tab.bounding_box("Approve 1 discount").y
    tab.click("Approve 1 discount")
    tab.click("Calendar")
    expect tab.address() == "/" and studio.proposal_statuses()[0] == (:approved, 2)
  })
}

test "one that has changed since it was opened isn't approved from the list until it's opened again" {
  play(() => {
    studio = open_studio()
    tab = studio.mara.open_tab("/discounts")
    tab.click("A Winter of Letters")
    tab.back()
    reprice_discount(studio.rosa, studio.winter_sale, 0)
    wait(5s)
    tab.click(heading_box)
    tab.click("Approve 3 discounts")
    expect studio.proposal_statuses() == [(:approved, 2), (:waiting, 2), (:approved, 2)]
    expect messages(tab) == [
      "2 discounts were approved. A Winter of Letters, Mar 18 – Mar 24, was not approved. It has changed since you opened it, so open the new version first.",
    ]

    tab.click("A Winter of Letters")
    tab.click("Open the new version")
    tab.back()
    tab.click(winter_box)
    tab.click("Approve 1 discount")
    expect studio.proposal_statuses()[1] == (:approved, 3)

    // Their own decision isn't news to them.
    tab.click("A Winter of Letters")
    expect tab.is_enabled("Take back approval")
  })
}
