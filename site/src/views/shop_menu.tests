import test_tabs { BrowserTab, css, open_tab }
import ../page_steps { open_hours, open_save, open_shop, set_special_day, special_days_in }
import ../trial { probe_shop }

with test_tabs

test "a first visit shows the example, which is only cleared once that's confirmed" {
  tab = open_tab("/")
  for step in ["Start my own shop", "Cancel"] { tab.click(step) }
  expect tab.count(css(".job")) == 15

  for step in ["Start my own shop", "Replace", "Tool plan"] { tab.click(step) }
  expect tab.is_visible("There are no machines yet. Add one on the board.")
  tab.reload()
  expect tab.count(css(".job")) == 0 and tab.is_visible("Add your first machine")

  for step in ["Shop", "Load the example…", "Replace"] { tab.click(step) }
  expect tab.count(css(".job")) == 15
  tab.click("Undo")
  expect tab.count(css(".job")) == 0
}

fn hours_and_rate(tab: BrowserTab) -> List<Text> {
  open_hours(tab)
  shown = ["Opens", "Closes", "Dollars per machine hour"].map(field => tab.value(field))
  tab.click("Cancel")
  shown
}

test "the example replaces the hours, the rate and the special days too, in one step of Undo" {
  tab = open_shop(probe_shop())
  set_special_day(tab, 2)
  for step in ["Shop", "Load the example…", "Replace"] { tab.click(step) }
  expect hours_and_rate(tab) == ["06:00", "14:30", "95"] and special_days_in(tab).is_empty()
  tab.click("Undo")
  expect hours_and_rate(tab) == ["07:00", "15:00", "120"]
  expect special_days_in(tab) == ["Tue Mar 2 Closed"]
}

test "the page says so if what's saved can't be read" {
  tab = open_save("scribbles")
  expect tab.has_text(css(".notice"), "The saved shop couldn't be read")
}
