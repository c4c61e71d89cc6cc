import test_tabs { BrowserTab, css, open_tab, wait }
import ../page_steps {
  finishes_on, in_lane, open_hours, open_shop, open_special_days, saved_in, set_hours,
  set_special_day, special_days_in,
}
import ../rules/shop { Shop }
import ../trial { part, probe_shop }

with test_tabs

test "staying open until midnight gets the late job out, at the new rate" {
  tab = open_shop()
  set_hours(tab, "Closes", "07:30")
  expect tab.is_visible("The shop has to close by midnight, and at least an hour after it opens.")

  tab.type("Closes", "00:00")
  tab.type("Dollars per machine hour", "100")
  tab.click("Save")
  expect finishes_on(tab, "Mill")[2] == "Mon Mar 1, 4:05 PM"
  expect tab.texts(css(".totals dd")) == ["5", "1h 5m", "0 of 3", "$108"]
}

test "the shortest day is an hour" {
  tab = open_shop()
  set_hours(tab, "Closes", "07:59")
  expect tab.is_visible("The shop has to close by midnight, and at least an hour after it opens.")
  tab.type("Closes", "08:00")
  tab.click("Save")
  expect finishes_on(tab, "Mill")[0] == "Wed Mar 3, 7:15 AM"
}

test "the latest stay is six at first, and an empty shop keeps a new one" {
  tab = open_shop()
  open_hours(tab)
  expect tab.value("Latest I'll stay") == "18:00"
  tab.type("Latest I'll stay", "")
  tab.click("Save")
  expect tab.is_visible("Say how late you'll stay.")

  tab.type("Latest I'll stay", "00:00")
  for step in ["Save", "Shop", "Start an empty shop…", "Replace"] { tab.click(step) }
  expect saved_in(tab).latest_stay == 24 * 60
}

// The mill's only job needs 50 hours, and is due on Monday, March 8.
fn shop_with_long_job() -> Shop {
  var shop = probe_shop()
  for id in [12, 13] { shop.remove_job(id) }
  shop.save_job(part(11, "Arm", [1], 50, 8), 1)
  shop
}

// The page is closed for the wait, so that it needn't look at the clock every five seconds.
fn start_and_wait_a_week(and_then: Duration = 0s) -> BrowserTab {
  first = open_shop(shop_with_long_job())
  first.click("Start Arm")
  first.close()
  wait(24h * 7 + and_then)
  open_tab("/")
}

fn outlook(tab: BrowserTab) -> Text {
  in_lane(tab, "Mill", ".running :is(.flag, .outlook)").join(". ")
}

test "adding Saturdays doesn't give a running job last Saturday" {
  tab = start_and_wait_a_week()
  expect outlook(tab) == "Late. Finishes Tue Mar 9, 11:00 AM"
  set_hours(tab, "Days", "Monday to Saturday")
  expect outlook(tab) == "Late. Finishes Tue Mar 9, 11:00 AM"
  expect special_days_in(tab) == ["Sat Mar 6 Closed"]

  open_special_days(tab)
  for step in ["Remove Sat Mar 6", "Close"] { tab.click(step) }
  expect outlook(tab) == "Finishes Mon Mar 8, 11:00 AM"
}

test "closing later keeps the days that a running job has had, in one step of Undo" {
  tab = start_and_wait_a_week()
  before = saved_in(tab)
  kept = ["Fri Mar 5", "Thu Mar 4", "Wed Mar 3", "Tue Mar 2", "Mon Mar 1"].map(
    date => "{date} 7:00 AM to 3:00 PM"
  )
  set_hours(tab, "Closes", "17:00")
  expect special_days_in(tab) == kept and outlook(tab) == "Late. Finishes Tue Mar 9, 9:00 AM"
  tab.click("Undo")
  expect saved_in(tab) == before

  set_special_day(tab, 5)
  set_hours(tab, "Closes", "17:00")
  expect special_days_in(tab) == [Text("Fri Mar 5 Closed")] + kept[1..]
  expect outlook(tab) == "Late. Finishes Tue Mar 9, 5:00 PM"
}

test "new hours keep every day since the earliest of two running jobs began" {
  var shop = shop_with_long_job()
  shop.save_machine(2, "Lathe", 5, [none, none])
  shop.save_job(part(15, "Pin", [], 40, 8), 2)
  open_shop(shop).close()
  for (job, pause) in [("Pin", 48h), ("Arm", 24h)] {
    earlier = open_tab("/")
    earlier.click("Start {job}")
    earlier.close()
    wait(pause)
  }

  tab = open_tab("/")
  set_hours(tab, "Closes", "17:00")
  expect special_days_in(tab)
    == ["Wed Mar 3", "Tue Mar 2", "Mon Mar 1"].map(date => "{date} 7:00 AM to 3:00 PM")
  expect in_lane(tab, "Lathe", ".outlook") == ["Finishes Fri Mar 5, 3:00 PM"]
  expect in_lane(tab, "Mill", ".outlook") == ["Finishes Wed Mar 10, 11:00 AM"]
}

test "new hours add no special days if nothing is running, or only a job that began today" {
  open_shop(shop_with_long_job()).close()
  wait(24h * 7)
  tab = open_tab("/")
  if each(true, false) { tab.click("Start Arm") }
  set_hours(tab, "Closes", "17:00")
  expect special_days_in(tab).is_empty() and saved_in(tab).shift.closes == 17 * 60
}

// It's a minute to midnight on March 8. Closing at five, and then another change, have been undone.
fn open_undone() -> BrowserTab {
  tab = start_and_wait_a_week(and_then: 14h + 59m)
  set_hours(tab, "Closes", "17:00")
  set_hours(tab, "Dollars per machine hour", "100")
  for _ in 0..2 { tab.click("Undo") }
  tab
}

test "new hours that are redone on the same day are just as they were saved" {
  tab = open_undone()
  for _ in 0..2 { tab.click("Redo") }
  expect special_days_in(tab).size == 5 and saved_in(tab).hourly_rate == 100
  expect outlook(tab) == "Late. Finishes Tue Mar 9, 9:00 AM"
}

test "new hours that are redone on a later day count from the start of that day" {
  tab = open_undone()
  before = saved_in(tab)
  wait(2m)
  tab.click("Redo")
  expect special_days_in(tab)[0] == "Mon Mar 8 7:00 AM to 3:00 PM"
  expect outlook(tab) == "Late. Finishes Tue Mar 9, 11:00 AM"
  expect saved_in(tab).shift.closes == 17 * 60 and tab.is_disabled("Redo")
  tab.click("Undo")
  expect saved_in(tab) == before and tab.is_disabled("Undo")
}
