// What the page tests do and read, where more than one file needs it. Their shops are in
// trial.tests.
import json
import test_tabs { BrowserTab, css, open_tab, wait }
import ./rules/shop { Shop }
import ./trial { small_shop }

pub fn open_shop(shop: Shop = small_shop()) -> BrowserTab {
  tab = open_tab("/")
  tab.store(:unsent, "shop", json.encode(shop))
  tab.reload()
  tab
}

// The page reads the clock every five seconds, so this one notices each minute three seconds late.
pub fn open_lagging(shop: Shop = small_shop()) -> BrowserTab {
  tab = open_shop(shop)
  wait(3s)
  tab.reload()
  tab
}

pub fn saved_in(tab: BrowserTab) -> Shop {
  Shop.read(tab.stored(:unsent, "shop") else "") else panic("the shop was saved")
}

// The text of whatever matches `selector` in one of the board's columns.
pub fn in_lane(tab: BrowserTab, lane: Str, selector: Str = "h3") -> List<Text> {
  tab.texts(css(".lane[aria-label='{lane}'] {selector}"))
}

// Changes one field of a form, from the screen that has its button.
pub fn set_field(tab: BrowserTab, of: Str, field: Str, value: Str) {
  tab.click("Edit {of}")
  tab.type(field, value)
  tab.click("Save")
}

pub fn open_special_days(tab: BrowserTab) {
  for step in ["Shop", "Special days…"] { tab.click(step) }
}

// Enters a day in March in the open dialog. With no times, it's closed.
pub fn enter_day(tab: BrowserTab, day: Int, opens: Str = "", closes: Str = "") {
  tab.type("Date", "2027-03-{day.zero_pad(2)}")
  if tab.is_checked("Closed all day") != opens.is_empty() { tab.click("Closed all day") }
  if not opens.is_empty() {
    tab.type("Opens", opens)
    tab.type("Closes", closes)
  }

  tab.click("Add day")
}

pub fn set_special_day(tab: BrowserTab, day: Int, opens: Str = "", closes: Str = "") {
  open_special_days(tab)
  enter_day(tab, day, opens: opens, closes: closes)
  tab.click("Close")
}

// The special days as their dialog lists them.
pub fn special_days_in(tab: BrowserTab) -> List<Text> {
  open_special_days(tab)
  rows = tab.texts(css(".special-days tbody tr:has(button)"))
  tab.click("Close")
  rows
}

pub fn finishes_on(tab: BrowserTab, lane: Str) -> List<Text> {
  in_lane(tab, lane, ".finish strong")
}

pub fn stay_shown(tab: BrowserTab) -> List<Text> {
  tab.texts(css("[aria-label='Offer: Stay late'] :is(li, p)"))
}
