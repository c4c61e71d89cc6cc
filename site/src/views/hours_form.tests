import test_tabs { css }
import ../trial { in_lane, open_shop, saved_in }

with test_tabs

test "staying open until midnight gets the late job out, at the new rate" {
  tab = open_shop()
  for step in ["Shop", "Hours and rate…"] { tab.click(step) }
  tab.type("Closes", "07:30")
  tab.click("Save")
  expect tab.is_visible("The shop has to close by midnight, and at least an hour after it opens.")

  tab.type("Closes", "00:00")
  tab.type("Dollars per machine hour", "100")
  tab.click("Save")
  expect in_lane(tab, "Mill", ".finish strong")[2] == "Mon Mar 1, 4:05 PM"
  expect tab.texts(css(".totals dd")) == ["5", "1h 5m", "0 of 3", "$108"]
}

test "the shortest day is an hour" {
  tab = open_shop()
  for step in ["Shop", "Hours and rate…"] { tab.click(step) }
  tab.type("Closes", "07:59")
  tab.click("Save")
  expect tab.is_visible("The shop has to close by midnight, and at least an hour after it opens.")
  tab.type("Closes", "08:00")
  tab.click("Save")
  expect in_lane(tab, "Mill", ".finish strong")[0] == "Wed Mar 3, 7:15 AM"
}

test "the latest stay is six at first, and an empty shop keeps a new one" {
  tab = open_shop()
  for step in ["Shop", "Hours and rate…"] { tab.click(step) }
  expect tab.value("Latest I'll stay") == "18:00"
  tab.type("Latest I'll stay", "")
  tab.click("Save")
  expect tab.is_visible("Say how late you'll stay.")

  tab.type("Latest I'll stay", "00:00")
  for step in ["Save", "Shop", "Start an empty shop…", "Replace"] { tab.click(step) }
  expect saved_in(tab).latest_stay == 24 * 60
}
