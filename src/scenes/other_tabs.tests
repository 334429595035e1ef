// Approving from the list a discount that the manager has opened in another tab.
import test_tabs { BrowserTab }
import server/scenarios { wait }
import ../account { sign_in_by_form }
import ../main { play }
import ../people { invited }
import ./approving { messages, standing }
import ./deciding { edit_winter_book, reprice_winter }
import ./studio { open_studio, Studio }
import ./ticking { heading_box, winter_box }

with scenarios, test_tabs

const winter_refused = "A Winter of Letters, Mar 18 – Mar 24, was not approved."

const since_opened =
  "{winter_refused} It has changed since you opened it, so open the new version first."

fn open_winter(studio: Studio) -> BrowserTab {
  studio.mara.open_tab("/discounts/{studio.winter_sale}")
}

// Presses the button, and returns what the list says of it.
fn press(list: BrowserTab, button: Str = "Approve 1 discount") -> Text {
  list.click(button)
  wait(1s)
  [message] = messages(list) else panic("there should be one message")
  list.click("Dismiss")
  wait(1s)
  message
}

fn approve_winter(list: BrowserTab) -> Text {
  wait(5s)
  list.click(winter_box)
  press(list)
}

test "the list refuses one that has changed since it was opened in another tab, until it's opened again" {
  play(() => {
    studio = open_studio()
    (list, second) = (studio.mara.open_tab("/discounts"), open_winter(studio))
    reprice_winter(studio, 0)
    wait(5s)
    list.click(heading_box)
    expect press(list, "Approve 3 discounts") == "2 discounts were approved. {since_opened}"
    expect standing(studio) == [(:approved, 2), (:waiting, 2), (:approved, 2)]
    expect approve_winter(list) == "0 discounts were approved. {since_opened}"

    second.click("Open the new version")
    expect approve_winter(list) == "1 discount was approved."
    expect standing(studio)[1] == (:approved, 3)
  })
}

type Change = nothing | made_free | made_free_and_back | put_back

test "the list goes by what was opened in a tab that has been closed" {
  change = each(Change.nothing, Change.made_free, Change.made_free_and_back, Change.put_back)
  play(() => {
    studio = open_studio()
    list = studio.mara.open_tab("/discounts")
    open_winter(studio).close()
    if change is :made_free | :made_free_and_back { reprice_winter(studio, 0) }
    if change is :made_free_and_back { reprice_winter(studio, 1.99) }
    if change is :put_back { edit_winter_book(studio, book => book.not_sold_in.clear()) }
    expect approve_winter(list)
      == if change is :nothing {
        "1 discount was approved."
      } else {
        "0 discounts were approved. {since_opened}"
      }
  })
}

test "a decision in one tab ends what was opened, even in the list's own tab" {
  play(() => {
    studio = open_studio()
    list = studio.mara.open_tab("/discounts")
    if each(false, true) {
      list.click("A Winter of Letters")
      list.back()
    }

    open_winter(studio).click("Decline")
    reprice_winter(studio, 2.99)
    expect approve_winter(list) == "1 discount was approved."
  })
}

test "signing out ends what was opened, for the same manager and for the next" {
  next = each("max", "manager")
  play(() => {
    (studio, _) = (open_studio(), invited("max", :manager))
    list = studio.mara.open_tab("/discounts")
    list.click("A Winter of Letters")
    list.back()
    second = open_winter(studio)
    second.click("Sign out")
    reprice_winter(studio, 0)
    second.visit("/discounts")
    sign_in_by_form(second, next, "a-password")
    list.reload()
    expect approve_winter(list) == "1 discount was approved."
  })
}
