import test_tabs { css, role }
import ../page_steps { open_shop }

with test_tabs

test "each sheet lists what to remove and load, pocket by pocket" {
  tab = open_shop()
  tab.click(role(:tab, "Setup sheets"))
  expect tab.texts(css("[aria-label=Arm] .steps"))
    == ["Nothing to load or remove. Already loaded: T1 in pocket 1, T2 in pocket 2."]
  expect tab.texts(css("[aria-label=Base] li")) == [
    "Pocket 1 Remove and keep out for Clamp T1 Face mill Load T4 Drill",
    "Pocket 2 Remove and keep out for Clamp T2 End mill Load T5 Tap",
    "Pocket 3 Empty Load T3 Spot drill",
  ]
  expect tab.texts(css("[aria-label=Clamp] li")) == [
    "Pocket 1 Remove and return to the crib T4 Drill Load T1 Face mill",
    "Pocket 2 Remove and return to the crib T5 Tap Load T2 End mill",
  ]
  expect tab.texts(css("[aria-label=Base] dd"))
    == ["Mon Mar 1, 10:15 AM", "30m", "2h", "Mon Mar 1, 12:45 PM", "Tue Mar 2"]
}

test "a sheet's carousel shows the machine once the swaps are made" {
  tab = open_shop()
  tab.click(role(:tab, "Setup sheets"))
  expect tab.texts(css("[aria-label=Base] .code")) == ["T4", "T5", "T3"]
  expect tab.texts(css("[aria-label=Clamp] [data-use=loaded] .code")) == ["T1", "T2"]
  expect tab.texts(css("[aria-label=Clamp] [data-use=idle] .code")) == ["T3"]
}

test "a job that's been started keeps its sheet" {
  tab = open_shop()
  for step in ["Start Arm", "Done with Arm", "Start Base", "Setup sheets"] { tab.click(step) }
  expect tab.texts(css("[aria-label=Base] .load .tool-name"))
    == ["T4 Drill", "T5 Tap", "T3 Spot drill"]
}

test "a printout has the chosen sheet and none of the controls" {
  tab = open_shop()
  tab.click(role(:tab, "Setup sheets"))
  tab.type("Sheets to show", "Base")
  tab.click("Print")
  tab.set_printing(true)
  expect tab.texts(css(".setup-sheet hgroup")) == ["Base Mill, after Arm"]
  expect tab.texts(css("button")).is_empty()
}

test "a machine with no jobs says so" {
  tab = open_shop()
  tab.click(role(:tab, "Setup sheets"))
  tab.click(role(:tab, "Lathe"))
  expect tab.is_visible("Lathe has no jobs. Queue one on the board.")
}

test "a sheet calls a tool already loaded only if the job needs it and it's in" {
  tab = open_shop()
  for step in ["See what it would cost", "After Base", "Put it there", "Setup sheets"] {
    tab.click(step)
  }

  expect tab.texts(css("[aria-label=Dowel] .load .tool-name")) == ["T6 Reamer"]
  expect tab.texts(css("[aria-label=Dowel] .kept")) == ["Already loaded: T5 in pocket 2."]
  expect tab.count(css("[aria-label=Base] .kept")) == 0
}
