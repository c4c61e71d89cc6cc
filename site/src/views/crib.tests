import test_tabs { css, open_tab, wait }
import ../page_steps { enter_tool, in_lane, open_shop }

with test_tabs

test "the crib says where each tool is, and counts waiting jobs among those that need it" {
  tab = open_shop()
  tab.click("Tool crib")
  expect tab.texts(css(".crib tbody tr")) == [
    "T1 Face mill Mill 2",
    "T2 End mill Mill 2",
    "T3 Spot drill 1",
    "T4 Drill 1",
    "T5 Tap 2",
    "T6 Reamer 1",
    "T7 Ball mill 0",
  ]
}

test "a tool can be given a free number, and its jobs follow" {
  tab = open_shop()
  for step in ["Tool crib", "Edit T6"] { tab.click(step) }
  tab.type("Number", "5")
  tab.click("Save")
  expect tab.is_visible("T5 is already the Tap.")
  tab.type("Number", "60")
  for step in ["Save", "Board"] { tab.click(step) }
  expect in_lane(tab, "Waiting", ".tool") == ["T5", "T60"]
}

test "only an unused tool can be deleted, and a new one takes its number" {
  tab = open_shop()
  for step in ["Tool crib", "Edit T6", "Delete"] { tab.click(step) }
  expect tab.is_visible("T6 · Reamer can't be deleted while a job or a machine has it.")
  for step in ["Cancel", "Edit T7", "Delete", "Add tool"] { tab.click(step) }
  tab.type("Name", "Saw")
  tab.click("Save")
  expect tab.texts(css(".crib tbody tr")).last() == "T7 Saw 0"
}

test "a job isn't saved with a tool that another tab has just deleted" {
  tab = open_shop()
  tab.click("Edit Dowel")
  enter_tool(tab, "T7")
  other = open_tab("/")
  for step in ["Tool crib", "Edit T7", "Delete"] { other.click(step) }
  tab.click("Save")
  expect tab.is_visible("One of these tools is no longer in the crib.")
}

test "a tool can be found by its T number" {
  tab = open_shop()
  tab.click("Tool crib")
  tab.type(css(".crib input"), "t5")
  wait(1s)
  expect tab.texts(css(".crib tbody tr")) == ["T5 Tap 2"]
}

test "a tool can't be saved into a shop that another tab has started afresh" {
  tab = open_shop()
  for step in ["Tool crib", "Edit T7"] { tab.click(step) }
  other = open_tab("/")
  for step in ["Shop", "Start an empty shop…", "Replace"] { other.click(step) }
  tab.click("Save")
  expect tab.is_visible("This tool has been deleted since you opened it.")
}
