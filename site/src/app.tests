import test_tabs { css, open_blank_tab, open_tab }
import ./page_steps { in_lane, open_shop }

with test_tabs

test "keys undo a change and open the job form, but not from inside a dialog" {
  tab = open_shop()
  tab.click("Start Arm")
  tab.press("ctrl+z")
  expect in_lane(tab, "Mill") == ["Arm", "Base", "Clamp"]

  tab.press("r")
  expect tab.is_checked("Rush") and tab.value("Part") == ""
  tab.press_in("Cancel", "ctrl+shift+z")
  tab.press("escape")
  expect in_lane(tab, "Mill") == ["Arm", "Base", "Clamp"]
}

test "plans go by the clock in Wisconsin, where it's 3:00 and the shop isn't open yet" {
  tab = open_blank_tab()
  tab.set_time_zone("America/Chicago")
  tab.visit("/")
  tab.click("Setup sheets")
  expect tab.texts(css(".setup-sheet dd"))[0] == "Mon Mar 1, 6:00 AM"
}

test "every screen fits a phone" {
  tab = open_tab("/")
  tab.resize(390, 800)
  for title in ["Board", "Tool plan", "Setup sheets", "Tool crib"] {
    tab.click(title)
    expect not tab.overflows_horizontally(css("html"))
  }
}

test "clicking about at random breaks nothing" {
  set_time_limit(120s)
  open_shop().run_random_steps(120)
}
