import test_tabs { BrowserTab, css, open_tab }
import ../page_steps { finishes_on, open_shop, set_field, set_special_day }
import ../rules/samples { hours }
import ../trial { march, part, probe_shop, small_shop }

with test_tabs

test "the totals cover every machine's queue, and leave out the waiting jobs" {
  tab = open_shop()
  expect tab.texts(css(".totals dd")) == ["5", "1h 5m", "1 of 3", "$130"]
  tab.drag(css(".job", showing: "Dowel"), css("[aria-label='Lathe queue']"))
  expect tab.texts(css(".totals dd")) == ["7", "1h 15m", "1 of 4", "$150"]
}

// Where each match begins and ends, in minutes along an axis of 24 working hours.
fn drawn_minutes(tab: BrowserTab, selector: Str) -> List<(F64, F64)> {
  days = tab.bounding_box(css(".days"))
  scale = 1440.0 / days.width
  tab.bounding_boxes(css(selector)).map(box => {
    left = box.x - days.x
    ((left * scale).round(), ((left + box.width) * scale).round())
  })
}

test "the timeline draws each job's fixture and run at their times" {
  tab = open_shop()
  expect tab.texts(css(".days span")) == ["Mon Mar 1", "Tue Mar 2", "Wed Mar 3"]
  expect drawn_minutes(tab, ".bar") == [(120.0, 195.0), (195.0, 345.0), (345.0, 545.0)]
  expect drawn_minutes(tab, ".bar .cutting") == [(135.0, 195.0), (225.0, 345.0), (365.0, 545.0)]
  expect drawn_minutes(tab, ".bar .fixturing")[0] == (120.0, 135.0)
  expect tab.attribute(css(".bar.is-late"), "data-tip")
    == "Clamp: Mon Mar 1, 12:45 PM to Tue Mar 2, 8:05 AM"
}

test "a running job's setup is no longer ahead, but it still counts as a job" {
  tab = open_shop()
  tab.click("Start Arm")
  expect tab.texts(css(".totals dd")) == ["5", "50m", "1 of 3", "$100"]
}

test "the timeline reaches the last finish, and skips the weekend" {
  tab = open_shop()
  set_field(tab, "Clamp", "Run hours", "35")
  expect tab.texts(css(".days span"))[4..] == ["Fri Mar 5", "Mon Mar 8"]
}

test "the timeline ends after 60 working days, and the cards go on" {
  var shop = probe_shop()
  shop.save_job(part(11, "Arm", [1], 500, 2), 1)
  shop.remove_job(13)
  tab = open_shop(shop)
  days = tab.texts(css(".days span"))
  expect days.size == 60 and days.last() == "Fri May 21"
  expect tab.texts(css(".bar")) == ["Arm"]
  expect finishes_on(tab, "Mill") == ["Wed May 26, 1:00 PM", "Wed May 26, 3:00 PM"]
}

test "the timeline leaves out a closed day, and draws and marks a short one" {
  var shop = small_shop()
  shop.shift.special_days[march(2).day_number()] = none
  shop.shift.special_days[march(1).day_number()] = hours(8, 12)
  shop.shift.special_days[march(3).day_number()] = hours(6, 18)
  tab = open_shop(shop)
  expect tab.texts(css(".days span"))
    == ["Mon Mar 1 8:00 AM to 12:00 PM", "Wed Mar 3 6:00 AM to 6:00 PM", "Thu Mar 4"]
  expect drawn_minutes(tab, ".days span") == [(0.0, 240.0), (240.0, 960.0), (960.0, 1440.0)]
  expect drawn_minutes(tab, ".day.special")[..2] == [(0.0, 240.0), (240.0, 960.0)]
  expect drawn_minutes(tab, ".bar") == [(60.0, 135.0), (135.0, 285.0), (285.0, 485.0)]
}

test "with a one-hour day, the example's whole timeline still fits the window" {
  tab = open_tab("/")
  tab.resize(1280, 800)
  set_special_day(tab, 2, opens: "10:00", closes: "11:00")
  expect tab.texts(css(".days .special")) == ["Tue Mar 2 10:00 AM to 11:00 AM"]
  expect tab.attribute(css(".days .special"), "data-tip") == "Tue Mar 2, 10:00 AM to 11:00 AM"

  frame = tab.bounding_box(css(".timeline"))
  bars = tab.bounding_boxes(css(".bar"))
  expect bars.size == 13 and frame.x + frame.width <= 1280.0
  expect bars.all(bar => bar.x >= frame.x and bar.x + bar.width <= frame.x + frame.width)
}

fn day_widths(tab: BrowserTab) -> List<F64> {
  tab.bounding_boxes(css(".days span")).map(box => box.width.round())
}

test "on a timeline that scrolls, a short day leaves the others as wide as they were" {
  var shop = small_shop()
  shop.save_job(part(13, "Clamp", [1, 2], 100, 1), 1)
  tab = open_shop(shop)
  usual = day_widths(tab)[0]
  set_special_day(tab, 2, opens: "10:00", closes: "14:00")
  expect day_widths(tab)[..3] == [usual, usual / 2.0, usual]

  height = tab.bounding_box(css(".days")).height
  set_special_day(tab, 2, opens: "10:00", closes: "11:00")
  expect day_widths(tab)[..3] == [usual, usual / 8.0, usual]
  expect tab.bounding_box(css(".days")).height == height
}
