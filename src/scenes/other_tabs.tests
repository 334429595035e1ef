// Approving from the list a discount that the manager has opened in another tab.
import json
import test_tabs { BrowserTab, css }
import server/scenarios { wait }
import ../../share/discount { Status }
import ../../share/money { Price }
import ../discounts
import ../helpers/accounts { invited, sign_in_by_form }
import ../helpers/discount_list { heading_box, messages, winter_box }
import ../helpers/requests { edit_book, opened, reprice_book, reprice_discount }
import ../helpers/studio { open_studio, Studio }
import ../main { play }
import ../reviews

with scenarios, test_tabs

const winter_refused = "A Winter of Letters, Mar 18 – Mar 24, was not approved."

const since_opened =
  "{winter_refused} It has changed since you opened it, so open the new version first."

fn open_winter(studio: Studio) -> BrowserTab {
  studio.mara.open_tab("/discounts/{studio.winter_sale}")
}

// Presses the button, and returns what the list says of it.
fn press(list: BrowserTab, button: Str = "Approve 1 discount") -> Text {
  list.click(button)
  wait(1s)
  [message] = messages(list) else panic("there should be one message")
  list.click("Dismiss")
  wait(1s)
  message
}

fn approve_winter(list: BrowserTab) -> Text {
  wait(5s)
  list.click(winter_box)
  press(list)
}

test "the list refuses one that has changed since it was opened in another tab, until it's opened again" {
  play(() => {
    studio = open_studio()
    (list, second) = (studio.mara.open_tab("/discounts"), open_winter(studio))
    reprice_discount(studio.rosa, studio.winter_sale, 0)
    wait(5s)
    list.click(heading_box)
    expect press(list, "Approve 3 discounts") == "2 discounts were approved. {since_opened}"
    expect studio.proposal_statuses() == [(:approved, 2), (:waiting, 2), (:approved, 2)]
    expect approve_winter(list) == "0 discounts were approved. {since_opened}"

    second.click("Open the new version")
    expect approve_winter(list) == "1 discount was approved."
    expect studio.proposal_statuses()[1] == (:approved, 3)
  })
}

test "an approved discount that a pricing edit sends back has to be opened again too" {
  play(() => {
    studio = open_studio()
    list = studio.mara.open_tab("/discounts")
    second = studio.mara.open_tab("/discounts/{studio.duke_sale}")
    reprice_book(studio.rosa, studio.duke, 5.99)
    wait(5s)
    expect second.is_visible("This has changed since you opened it.")
    expect second.texts(css(".changed p")) == [
      "Rosa Linden changed the book, so it needs approval again",
      "The book's details have been edited. Check its regular price and its stores.",
    ]

    list.click(heading_box)
    expect press(list, "Approve 5 discounts")
      == "4 discounts were approved. The Duke's Last Waltz, Mar 8 – Mar 14, was not approved. It has changed since you opened it, so open the new version first."

    second.click("Open the new version")
    second.click("Approve")
    review = studio.mara.send(Server.reviews.one(studio.duke_sale))
    expect review.discount.status is :approved and review.history.size == 4
  })
}

type Change = nothing | made_free | made_free_and_back | put_back

test "the list goes by what was opened in a tab that has been closed" {
  change = each(Change.nothing, Change.made_free, Change.made_free_and_back, Change.put_back)
  play(() => {
    studio = open_studio()
    list = studio.mara.open_tab("/discounts")
    open_winter(studio).close()
    if change is :made_free | :made_free_and_back {
      reprice_discount(studio.rosa, studio.winter_sale, 0)
    }

    if change is :made_free_and_back { reprice_discount(studio.rosa, studio.winter_sale, 1.99) }
    if change is :put_back {
      edit_book(studio.rosa, studio.winter, book => book.not_sold_in.clear())
    }

    expect approve_winter(list)
      == if change is :nothing {
        "1 discount was approved."
      } else {
        "0 discounts were approved. {since_opened}"
      }
  })
}

test "a decision in one tab ends what was opened, even in the list's own tab" {
  play(() => {
    studio = open_studio()
    list = studio.mara.open_tab("/discounts")
    if each(false, true) {
      list.click("A Winter of Letters")
      list.back()
    }

    open_winter(studio).click("Decline")
    reprice_discount(studio.rosa, studio.winter_sale, 2.99)
    expect approve_winter(list) == "1 discount was approved."
  })
}

test "signing out ends what was opened, for the same manager and for the next" {
  next = each("max", "manager")
  play(() => {
    (studio, _) = (open_studio(), invited("max", :manager))
    list = studio.mara.open_tab("/discounts")
    list.click("A Winter of Letters")
    list.back()
    second = open_winter(studio)
    second.click("Sign out")
    reprice_discount(studio.rosa, studio.winter_sale, 0)
    second.visit("/discounts")
    sign_in_by_form(second, next, "a-password")
    list.reload()
    expect approve_winter(list) == "1 discount was approved."
  })
}

test "a tab that has the old version still asks, and going back to it doesn't undo a newer opening" {
  (is_book, way) = (each(false, true), each("reload", "back"))
  play(() => {
    studio = open_studio()
    (list, old_tab) = (studio.mara.open_tab("/discounts"), open_winter(studio))
    if way == "back" { old_tab.click("A Winter of Letters") }
    if is_book {
      edit_book(studio.rosa, studio.winter, book => book.not_sold_in.clear())
    } else {
      reprice_discount(studio.rosa, studio.winter_sale, 0)
    }

    open_winter(studio).close()
    if way == "back" { old_tab.back() } else { old_tab.reload() }
    wait(5s)
    expect old_tab.is_disabled("Approve") and old_tab.is_visible("Open the new version")
    expect approve_winter(list) == "1 discount was approved."
  })
}

test "a book that's changed back is opened again by coming back to the discount's screen" {
  play(() => {
    studio = open_studio()
    list = studio.mara.open_tab("/discounts")
    list.click("A Winter of Letters")
    list.back()
    edit_book(studio.rosa, studio.winter, book => { book.series = "Letters" })
    open_winter(studio).close()
    edit_book(studio.rosa, studio.winter, book => { book.series = "" })
    expect approve_winter(list) == "0 discounts were approved. {since_opened}"
    list.click("A Winter of Letters")
    list.back()
    expect approve_winter(list) == "1 discount was approved."
  })
}

test "one that's seen waiting again after a decision in another tab counts as opened" {
  play(() => {
    studio = open_studio()
    (list, old_tab) = (studio.mara.open_tab("/discounts"), open_winter(studio))
    open_winter(studio).click("Decline")
    reprice_discount(studio.rosa, studio.winter_sale, 2.99)
    old_tab.reload()
    reprice_discount(studio.rosa, studio.winter_sale, 0)
    expect approve_winter(list) == "0 discounts were approved. {since_opened}"
  })
}

test "a decision's late answer doesn't end what was opened after it" {
  play(() => {
    studio = open_studio()
    (list, slow_tab) = (studio.mara.open_tab("/discounts"), open_winter(studio))
    slow_tab.set_network(:late_reply(3s))
    slow_tab.click("Decline")
    reprice_discount(studio.rosa, studio.winter_sale, 2.99)
    open_winter(studio).close()
    wait(20s)
    expect slow_tab.address() == "/discounts"
    reprice_discount(studio.rosa, studio.winter_sale, 0)
    expect approve_winter(list) == "0 discounts were approved. {since_opened}"
  })
}

test "if she has opened the new version since ticking the old, it's the tick that's blamed" {
  (is_book, has_list_heard) = each((true, true), (false, true), (false, false))
  play(() => {
    studio = open_studio()
    list = studio.mara.open_tab("/discounts")
    list.click(winter_box)
    if is_book {
      edit_book(studio.rosa, studio.winter, book => book.not_sold_in.clear())
    } else {
      reprice_discount(studio.rosa, studio.winter_sale, 0)
    }

    open_winter(studio).close()
    if has_list_heard { wait(5s) }
    expect list.has_text(css("tbody tr:nth-child(2)"), "Free") == (has_list_heard and not is_book)
    expect press(list)
      == "0 discounts were approved. {winter_refused} It or its book has changed since you ticked it."
  })
}

test "a version that only the list's own tab has kept still counts" {
  play(() => {
    studio = open_studio()
    list = studio.mara.open_tab("/discounts")
    list.click("A Winter of Letters")
    list.back()
    list.store(:local, "opened-{studio.winter_sale}", none)
    reprice_discount(studio.rosa, studio.winter_sale, 0)
    expect approve_winter(list) == "0 discounts were approved. {since_opened}"
  })
}

test "the list goes by what an earlier release left in the browser" {
  is_decided = each(false, true)
  play(() => {
    studio = open_studio()
    (list, key) = (studio.mara.open_tab("/discounts"), "opened-{studio.winter_sale}")
    version = json.encode(opened(studio.mara, studio.winter_sale).value)
    list.store(:session, key, version)
    list.store(:local, key, if is_decided { "decided" } else { version })
    reprice_discount(studio.rosa, studio.winter_sale, 0)
    expect approve_winter(list)
      == if is_decided {
        "1 discount was approved."
      } else {
        "0 discounts were approved. {since_opened}"
      }
  })
}

// What the manager does in one of two tabs, what the author does next, and whether the manager then
// tries to approve it from the list in the other tab.
type TabNumber = Int where 0 <= it <= 1
type Move = look | open_new_version | decline | look_in_new_tab
type Work = nothing | edit_terms | edit_book
data Round { tab: TabNumber, move: Move, work: Work, tries_the_list: Bool }

// The book has one of two series, so a second edit changes it back.
data Version { revision: Int = 1, is_in_series: Bool = false }

data Model {
  status: Status = :waiting,
  now: Version = Version {},
  in_tabs: List<Version?> = [none, none],
  last_opened: Version? = none,
}

fn Model.open(edit self, tab: TabNumber) {
  @in_tabs[tab] = @now
  @last_opened = @now
}

// A tab that has an older version open goes on asking. She has still seen what's waiting there.
fn Model.look(edit self, tab: TabNumber) {
  if (@in_tabs[tab] else @now) == @now { @open(tab) }
  if @status is :waiting and @last_opened is none { @last_opened = @now }
}

fn Model.set(edit self, status: Status) {
  @status = status
  @now.revision += 1
}

fn Model.decide(edit self, tab: TabNumber, status: Status) {
  @set(status)
  @in_tabs[tab] = none
  @last_opened = none
}

test "whichever tabs she uses, the list approves just what's unchanged since she last opened it" (
  rounds: [Round; 5],
) {
  set_time_limit(2m)
  play(() => {
    studio = open_studio()
    var tabs = [studio.mara.open_tab("/discounts"), studio.mara.open_tab("/discounts")]
    var model = Model {}
    for number, round in rounds {
      if round.move is :look_in_new_tab {
        tabs[round.tab].close()
        tabs[round.tab] = studio.mara.open_tab("/discounts")
        model.in_tabs[round.tab] = none
      }

      tab = tabs[round.tab]
      tab.click("A Winter of Letters")
      model.look(round.tab)
      is_behind = model.in_tabs[round.tab] != model.now
      expect tab.is_visible("Open the new version") == (is_behind and model.status is not :declined)
      if round.move is :open_new_version and is_behind and model.status is not :declined {
        tab.click("Open the new version")
        model.open(round.tab)
      } else if round.move is :decline and not is_behind and model.status is :waiting {
        tab.click("Decline")
        tab.click("Dismiss")
        model.decide(round.tab, :declined)
      }

      tab.click(css(`nav a[href="/discounts"]`))

      match round.work {
        :nothing => {}
        :edit_terms => {
          reprice_discount(studio.rosa, studio.winter_sale, Price.units(number))
          model.set(:waiting)
        }
        :edit_book => {
          model.now.is_in_series = not model.now.is_in_series
          series = if model.now.is_in_series { "Letters" } else { "" }
          edit_book(studio.rosa, studio.winter, book => { book.series = series })
        }
      }

      if round.tries_the_list and model.status is :waiting {
        list_tab = 1 - round.tab
        if (model.last_opened else model.now) == model.now {
          expect approve_winter(tabs[list_tab]) == "1 discount was approved."
          model.decide(list_tab, :approved)
        } else {
          expect approve_winter(tabs[list_tab]) == "0 discounts were approved. {since_opened}"
        }
      }

      wait(3s)
      saved = studio.mara.send(Server.discounts.one(studio.winter_sale))
      expect saved.status == model.status and saved.revision == model.now.revision
    }
  })
}
