// A form that has several faults names one at a time, from the top.
import test_tabs { BrowserTab, css }
import ./page_steps { open_hours, open_shop, saved_in }
import ./trial { probe_shop }

with test_tabs

// Presses Save, which mustn't save anything, and returns what the form says.
fn refusal(tab: BrowserTab) -> List<Text> {
  tab.click("Save")
  expect saved_in(tab) == probe_shop()
  tab.texts(css("form .alert"))
}

test "a machine needs a name, and then a time for a swap" {
  tab = open_shop(probe_shop())
  tab.click("Edit Mill")
  tab.type("Name", "  ")
  tab.type("Minutes per swap", "")
  expect refusal(tab) == ["Give the machine a name."]
  tab.type("Name", "Mill")
  expect refusal(tab) == ["Say how long a swap takes."]
}

test "a tool needs a number, and then a name" {
  tab = open_shop(probe_shop())
  for step in ["Tool crib", "Add tool"] { tab.click(step) }
  tab.type("Number", "")
  expect refusal(tab) == ["Give the tool a number."]
  tab.type("Number", "8")
  expect refusal(tab) == ["Give the tool a name."]
}

test "the hours need an opening time, and then a rate" {
  tab = open_shop(probe_shop())
  open_hours(tab)
  tab.type("Opens", "")
  tab.type("Dollars per machine hour", "")
  expect refusal(tab) == ["Say when the shop opens."]
  tab.type("Opens", "07:00")
  expect refusal(tab) == ["Say what an hour of machine time is worth."]
}
