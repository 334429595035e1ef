// Reading and working the list on the Discounts screen.
import test_tabs { BrowserTab, css }
import server/scenarios { wait }

// The boxes of the studio's three waiting discounts, and the one in the table's heading.
pub const cowboy_box = "Tick Kiss of the Cowboy, Mar 10 – Mar 12"
pub const winter_box = "Tick A Winter of Letters, Mar 18 – Mar 24"
pub const scandals_box = "Tick Scandals Complete, Mar 25 – Mar 31"
pub const heading_box = "Tick the waiting discounts on this page"

pub fn boxed_titles(tab: BrowserTab) -> List<Text> {
  tab.texts(css("tbody tr:has(input) .row-link"))
}

pub fn ticked_titles(tab: BrowserTab) -> List<Text> {
  tab.texts(css("tbody tr:has(input:checked) .row-link"))
}

pub fn search(tab: BrowserTab, words: Str) {
  tab.type(css("input[type=search]"), words)
  wait(1s)
}

pub fn open_filter(tab: BrowserTab, filter: Str) {
  tab.click(css("button[popovertarget]", text: filter))
}

pub fn toggle_filter(tab: BrowserTab, filter: Str, choice: Str) {
  open_filter(tab, filter)
  tab.click(css("label", text: choice))
  tab.press("escape")
}

pub fn messages(tab: BrowserTab) -> List<Text> {
  tab.texts(css(".messages [data-kind] > :not(button)"))
}

pub fn approve_buttons(tab: BrowserTab) -> List<Text> { tab.texts(css(".approve-bar button")) }
