import test_tabs { css, open_tab, role }
import ../page_steps { in_lane, open_shop, set_field }

with test_tabs

test "more pockets and quicker swaps change the plan" {
  tab = open_shop()
  tab.click("Edit Mill")
  tab.type("Pockets", "12")
  tab.type("Minutes per swap", "4")
  tab.type("Pocket 12", "T5 · Tap")
  tab.click("Save")
  expect in_lane(tab, "Mill", ".setup")
    == ["Setup 15m · 0 swaps", "Setup 8m · 2 swaps", "Setup 0m · 0 swaps"]
  expect tab.is_visible(role(:img, "3 of 12 pockets filled"))
}

test "a machine can't be made too small for its queue, or hold a tool twice" {
  tab = open_shop()
  set_field(tab, "Mill", "Pockets", "2")
  expect tab.is_visible("Base needs 3 tools at once, and this machine holds only 2.")
  tab.type("Pockets", "")
  tab.click("Save")
  expect tab.is_visible("Say how many pockets it has.")
  tab.type("Pockets", "3")
  tab.type("Pocket 3", "T1 · Face mill")
  tab.click("Save")
  expect tab.is_visible("A tool can only be in one pocket.")
}

test "a running job's tools can't be taken out" {
  tab = open_shop()
  tab.click("Start Arm")
  set_field(tab, "Mill", "Pocket 1", "Empty")
  expect tab.is_visible("Arm is running, so its tools have to stay in.")
}

test "a form that was left open doesn't undo swaps that were made in another tab" {
  tab = open_shop()
  tab.click("Edit Mill")
  other = open_tab("/")
  for step in ["Start Arm", "Done with Arm", "Start Base", "Done with Base"] { other.click(step) }
  tab.click("Save")
  expect tab.is_visible("This machine has changed in another tab. Cancel, and open it again.")
}

test "a machine can be added, and a deleted one's jobs wait for another" {
  tab = open_shop()
  tab.click("Add machine")
  tab.type("Name", "Router")
  tab.click("Save")
  tab.click("Edit Mill")
  tab.click("Delete")
  expect tab.texts(css(".lane h2")) == ["Lathe", "Router", "Waiting"]
  expect in_lane(tab, "Waiting") == ["Dowel", "Arm", "Base", "Clamp"]
}

test "a tool that another tab has deleted can't be put in a pocket" {
  tab = open_shop()
  tab.click("Edit Mill")
  tab.type("Pocket 3", "T7 · Ball mill")
  other = open_tab("/")
  for step in ["Tool crib", "Edit T7", "Delete"] { other.click(step) }
  tab.click("Save")
  expect tab.is_visible("One of these tools is no longer in the crib.")
  tab.type("Pocket 3", "T6 · Reamer")
  tab.click("Save")
  expect tab.is_visible(role(:img, "3 of 3 pockets filled"))
}

test "a machine can be renamed, and may have just one pocket" {
  tab = open_shop()
  tab.click("Edit Lathe")
  tab.type("Name", "Drill press")
  tab.type("Pockets", "1")
  tab.click("Save")
  expect in_lane(tab, "Drill press", "hgroup p") == ["1 pocket · 0 swaps"]
}
