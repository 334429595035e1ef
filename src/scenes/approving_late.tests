// Approving from the list while other people act, or while the network fails.
import calls { Seen }
import test_server
import test_tabs { css }
import server/scenarios { becomes_true, wait }
import ../../share/discount { Status }
import ../books
import ../helpers/accounts { id_of, invited, signed_in }
import ../helpers/discount_list {
  approve_buttons, cowboy_box, heading_box, messages, scandals_box, ticked_titles, winter_box,
}
import ../helpers/requests { edit_discount, reprice_book, reprice_discount, withdraw }
import ../helpers/studio { open_studio }
import ../main { play }
import ../people

with scenarios, test_tabs

type Work = edit_terms | edit_and_undo | edit_book

test "one that changes after it's ticked isn't approved until it's ticked again" {
  (work, is_shown) = (each(Work.edit_terms, Work.edit_and_undo, Work.edit_book), each(true, false))
  play(() => {
    studio = open_studio()
    tab = studio.mara.open_tab("/discounts")
    tab.click(winter_box)
    if not is_shown {
      tab.click(heading_box)
      tab.set_network(:late_request(1s))
      tab.click("Approve 3 discounts")
    }

    if work is :edit_book {
      reprice_book(studio.rosa, studio.winter, 9.99)
    } else {
      reprice_discount(studio.rosa, studio.winter_sale, 0)
      if work is :edit_and_undo { reprice_discount(studio.rosa, studio.winter_sale, 1.99) }
    }

    wait(5s)
    if is_shown {
      tab.click(heading_box)  // This ticks the others, and doesn't renew the first tick.
      tab.click("Approve 3 discounts")
    }

    expect studio.proposal_statuses().map(it => it.0) == [:approved, :waiting, :approved]
    expect messages(tab) == [
      "2 discounts were approved. A Winter of Letters, Mar 18 – Mar 24, was not approved. It or its book has changed since you ticked it.",
    ]

    wait(1s)
    tab.click(winter_box)
    tab.click("Approve 1 discount")
    expect studio.proposal_statuses()[1].0 is :approved
  })
}

test "a manager's own discounts are refused, each with the reason" {
  play(() => {
    studio = open_studio()
    studio.mara.send(Server.people.set_role(id_of(studio.mara, "rosa"), :manager))
    tab = studio.rosa.open_tab("/discounts")
    tab.click(heading_box)
    tab.click("Approve 3 discounts")
    expect studio.proposal_statuses() == [(:approved, 2), (:waiting, 1), (:waiting, 1)]
    why = "was not approved. Another manager has to decide on your own book."
    expect messages(tab) == [
      "1 discount was approved. A Winter of Letters, Mar 18 – Mar 24, {why} Scandals Complete, Mar 25 – Mar 31, {why}",
    ]
  })
}

test "one whose book is removed while the button's calls are on their way is still named" {
  play(() => {
    studio = open_studio()
    tab = studio.mara.open_tab("/discounts")
    tab.click(heading_box)
    tab.set_network(:late_request(1s))
    tab.click("Approve 3 discounts")
    withdraw(studio.rosa, studio.winter_sale)
    book = studio.rosa.send(Server.books.one(studio.winter)).details
    studio.rosa.send(Server.books.remove(studio.winter, Seen.of(book)))
    wait(5s)
    expect messages(tab) == [
      "2 discounts were approved. A Winter of Letters, Mar 18 – Mar 24, was not approved. That discount isn't here. Its book may have been removed.",
    ]
  })
}

test "however often the button is pressed on a bad network, each discount gets one entry" {
  play(() => {
    studio = open_studio()
    tab = studio.mara.open_tab("/discounts")
    tab.click(cowboy_box)
    tab.click(scandals_box)
    tab.set_network(each(:lost_reply(2), :lost_request(2), :late_reply(5s), :late_request(5s)))
    for _ in 0..2 {
      tab.click("Approve 2 discounts")
      expect tab.is_disabled(winter_box) and tab.is_disabled(heading_box)
      wait(700ms)
    }

    expect becomes_true(1m, () => messages(tab) == ["2 discounts were approved."])
    wait(1m)
    expect studio.proposal_statuses() == [(:approved, 2), (:waiting, 1), (:approved, 2)]
    expect approve_buttons(tab) == [] and tab.is_enabled(winter_box)
  })
}

test "one whose reply never comes isn't called approved, or not approved" {
  play(() => {
    studio = open_studio()
    tab = studio.mara.open_tab("/discounts")
    tab.click(winter_box)
    tab.set_network(:lost_reply(test_server.every_time))
    tab.click("Approve 1 discount")
    wait(2m)
    expect messages(tab) == [
      "0 discounts were approved. A Winter of Letters, Mar 18 – Mar 24, may or may not have been approved. Check its status.",
    ]
  })
}

test "a manager who leaves the screen before the answers come is still told" {
  play(() => {
    studio = open_studio()
    tab = studio.mara.open_tab("/discounts")
    tab.click(heading_box)
    tab.set_network(:late_request(1s))
    tab.click("Approve 3 discounts")
    withdraw(studio.rosa, studio.winter_sale)
    tab.click("Calendar")
    wait(10s)
    expect tab.address() == "/"
    expect studio.proposal_statuses() == [(:approved, 2), (:withdrawn, 2), (:approved, 2)]
    expect messages(tab)[0].starts_with("2 discounts were approved. A Winter of Letters")
  })
}

test "of two managers who press at once, only one approves each discount" {
  play(() => {
    (studio, (max, _)) = (open_studio(), invited("max", :manager))
    tabs = [studio.mara.open_tab("/discounts"), max.open_tab("/discounts")]
    for tab in tabs { tab.click(heading_box) }
    for tab in tabs {
      tab.set_network(:late_request(each(500ms, 1s)))
      tab.click("Approve 3 discounts")
    }

    wait(3s)
    expect studio.proposal_statuses() == [(:approved, 2), (:approved, 2), (:approved, 2)]
    expect tabs.sum(tab => messages(tab)[0].cut(' ').0.to_int() else panic("there's no count")) == 3
  })
}

// The three that begin by waiting, in the list's order.
type Row = Int where 0 <= it <= 2
type Step = toggle(Row) | heading | withdraw(Row) | edit_note(Row) | press

// `ticked_at` is how many entries its history had when it was ticked.
data ModelRow { status: Status = :waiting, entries: Int = 1, ticked_at: Int? = none }

fn ModelRow.set(edit self, status: Status) {
  @status = status
  @entries += 1
  if status is not :waiting { @ticked_at = none }
}

test "the button approves just what a plain model has ticked and unchanged" (steps: [Step; 14]) {
  set_time_limit(2m)
  play(() => {
    studio = open_studio()
    tab = studio.mara.open_tab("/discounts")
    boxes: [Str] = [cowboy_box, winter_box, scandals_box]
    ids = ["Kiss of the Cowboy", "A Winter of Letters", "Scandals Complete"].map(
      title => studio.first_discount_of(title)
    )
    authors = [signed_in("june"), copy studio.rosa, copy studio.rosa]
    var rows = [ModelRow {}, ModelRow {}, ModelRow {}]
    for number, step in steps {
      match step {
        :toggle(at) if rows[at].status is :waiting => {
          tab.click(boxes[at])
          rows[at].ticked_at = if rows[at].ticked_at is none { rows[at].entries } else { none }
        }
        :heading if rows.any(row => row.status is :waiting) => {
          tab.click(heading_box)
          is_ticking = rows.any(row => row.status is :waiting and row.ticked_at is none)
          for edit row in rows {
            row.ticked_at = if is_ticking and row.status is :waiting {
              row.ticked_at else row.entries
            } else {
              none
            }
          }
        }
        :withdraw(at) if rows[at].status is not :withdrawn => {
          withdraw(authors[at], ids[at])
          rows[at].set(:withdrawn)
        }
        :edit_note(at) => {
          edit_discount(authors[at], ids[at], terms => { terms.note = "Step {number}" })
          rows[at].set(:waiting)
        }
        :press if rows.any(row => row.ticked_at is not none) => {
          tab.click(css(".approve-bar button"))
          for edit row in rows {
            if row.ticked_at == row.entries { row.set(:approved) }
            row.ticked_at = none
          }
        }
        else => continue
      }

      wait(3s)
      expect studio.proposal_statuses() == rows.map(row => (row.status, row.entries))
      ticks = rows.count(row => row.ticked_at is not none)
      expect ticked_titles(tab).size == ticks
      expect approve_buttons(tab).first()
        == if ticks > 0 { some("Approve {ticks.with_noun("discount", "discounts")}") } else { none }
    }
  })
}
