import test_tabs { css, open_tab }
import time { Date }
import ../page_steps {
  back_up, enter_day, finishes_on, in_lane, miss, open_shop, open_special_days, restore, saved_in,
  set_special_day, special_days_in,
}
import ../rules/shift { WallTime }
import ../trial { march, small_shop }

with test_tabs

test "a closed day is left out of the card, the sheet and the timeline" {
  tab = open_shop()
  set_special_day(tab, 2)
  expect finishes_on(tab, "Mill")[2] == "Wed Mar 3, 8:05 AM"
  expect tab.texts(css(".days span")) == ["Mon Mar 1", "Wed Mar 3", "Thu Mar 4"]
  expect in_lane(tab, "Mill", ".due")[1] == "Due Tue Mar 2"
  tab.click("Setup sheets")
  expect tab.texts(css(".setup-sheet[aria-label=Clamp] dd"))[3] == "Wed Mar 3, 8:05 AM"
}

test "entering a date again replaces it, unless its hours are refused" {
  tab = open_shop()
  open_special_days(tab)
  tab.click("Add day")
  expect tab.is_visible("Say which date it is.")
  enter_day(tab, 2)
  enter_day(tab, 2, opens: "10:00", closes: "10:30")
  expect tab.is_visible("The shop has to close by midnight, and at least an hour after it opens.")
  expect tab.texts(css(".special-days tbody tr")) == ["Tue Mar 2 Closed"]

  enter_day(tab, 2, opens: "10:00", closes: "14:00")
  expect tab.count(css("form .alert")) == 0
  expect finishes_on(tab, "Mill")[2] == "Tue Mar 2, 11:05 AM"
  tab.reload()
  expect finishes_on(tab, "Mill")[2] == "Tue Mar 2, 11:05 AM"
  expect special_days_in(tab) == ["Tue Mar 2 10:00 AM to 2:00 PM"]
}

test "a special day may open a weekend, and adding or removing one is a step of Undo" {
  set_time_limit(120s)
  tab = open_shop()
  open_special_days(tab)
  for day in 2..=5 { enter_day(tab, day) }
  enter_day(tab, 6, opens: "08:00", closes: "12:00")
  expect finishes_on(tab, "Mill")[2] == "Sat Mar 6, 9:05 AM"
  tab.click("Remove Sat Mar 6")
  expect finishes_on(tab, "Mill")[2] == "Mon Mar 8, 8:05 AM"

  for step in ["Close", "Undo"] { tab.click(step) }
  expect finishes_on(tab, "Mill")[2] == "Sat Mar 6, 9:05 AM"
  for step in ["Undo", "Undo"] { tab.click(step) }
  expect finishes_on(tab, "Mill")[2] == "Fri Mar 5, 8:05 AM"
}

fn february(day: Int) -> Date { Date.of(2027, 2, day) else panic("February has that day") }

test "a past day still counts for a running job, and is listed after the coming ones" {
  var shop = small_shop()
  shop.start_next(1, WallTime.of(february(26), 14 * 60 + 30))
  shop.shift.special_days[february(20).day_number()] = none
  shop.shift.special_days[february(26).day_number()] = none
  tab = open_shop(shop)
  set_special_day(tab, 9)
  set_special_day(tab, 1, opens: "08:30", closes: "00:00")

  // None of Arm's 75 minutes were worked on Friday.
  expect in_lane(tab, "Mill", ".outlook") == ["Finishes Mon Mar 1, 9:45 AM"]
  expect special_days_in(tab) == [
    "Mon Mar 1 8:30 AM to midnight",
    "Tue Mar 9 Closed",
    "Fri Feb 26 Closed",
    "Sat Feb 20 Closed",
  ]
}

test "a backup has the special days, and an empty shop keeps them" {
  tab = open_shop()
  set_special_day(tab, 2)
  set_special_day(tab, 6, opens: "08:00", closes: "12:00")
  other = open_tab("/", browser: "office")
  restore(other, back_up(tab))
  expect saved_in(other).shift == saved_in(tab).shift
  for step in ["Shop", "Start an empty shop…", "Replace"] { other.click(step) }
  expect special_days_in(other) == ["Tue Mar 2 Closed", "Sat Mar 6 8:00 AM to 12:00 PM"]
}

test "a day isn't replaced or removed unseen, if another tab has changed it" {
  tab = open_shop()
  open_special_days(tab)
  enter_day(tab, 2, opens: "10:00", closes: "14:00")
  theirs = miss(tab, shop => shop.shift.special_days[march(2).day_number()] = none)
  tab.click(each("Add day", "Remove Tue Mar 2"))
  expect saved_in(tab) == theirs and tab.has_text(css("body"), "so nothing was done")
}

test "a double click removes one day" {
  tab = open_shop()
  open_special_days(tab)
  for day in 2..=4 { enter_day(tab, day) }
  tab.double_click("Remove Tue Mar 2")
  expect tab.texts(css(".special-days tbody tr")) == ["Wed Mar 3 Closed", "Thu Mar 4 Closed"]
}
