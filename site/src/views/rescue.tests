import test_tabs { BrowserTab, css, open_tab, role, wait }
import ../page_steps {
  finishes_on, in_lane, miss, move_shown, open_lagging, open_shop, saved_in, set_field, set_hours,
  set_special_day, special_days_in, stale_cards, stay_shown,
}
import ../rules/job { Job }
import ../trial { part, probe_shop, small_shop, tool_id }

with test_tabs

const neither = "Neither a move nor staying late gets Clamp out on time."
const changed = "That offer has changed, so nothing was done. This is how it stands now."

const clamps_stay: List<Text> = [
  "Mon Mar 1 until 4:15 PM",
  "That's 1h 15m of overtime, for $75 extra.",
  "Clamp finishes Mon Mar 1, 4:05 PM.",
]

fn open_offers(tab: BrowserTab, job: Str = "Clamp") { tab.click("Get it out on time: {job}") }

test "a late job is offered a move and overtime, and either is one step of Undo" {
  tab = open_shop()
  expect tab.texts(css(".job:has(.rescue) h3")) == ["Clamp"]
  open_offers(tab)
  expect move_shown(tab)
    == ["Place: After Arm", "Saves 2 swaps. Delays Base.", "Clamp finishes Mon Mar 1, 1:15 PM."]
  expect stay_shown(tab) == clamps_stay

  tab.click("Stay late")
  expect in_lane(tab, "Mill") == ["Arm", "Base", "Clamp"] and tab.count(css(".rescue")) == 0
  expect finishes_on(tab, "Mill")[2] == "Mon Mar 1, 4:05 PM"
  expect special_days_in(tab) == ["Mon Mar 1 7:00 AM to 4:15 PM"]
  tab.click("Undo")
  expect special_days_in(tab).is_empty()

  open_offers(tab)
  tab.click("Move it")
  expect in_lane(tab, "Mill") == ["Arm", "Clamp", "Base"]
  expect finishes_on(tab, "Mill")[1..] == ["Mon Mar 1, 1:15 PM", "Tue Mar 2, 7:45 AM"]
  tab.click("Undo")
  expect saved_in(tab) == small_shop()
}

test "no move delays a rush job or makes one late, and no day goes past the latest stay" {
  tab = open_shop()
  tab.click("Edit Base")
  if each(true, false) { tab.click("Rush") } else { tab.type("Due", "2027-03-01") }
  tab.click("Save")
  open_offers(tab)
  expect move_shown(tab).is_empty() and stay_shown(tab) == clamps_stay
  expect not tab.is_visible(neither)

  tab.click("Close")
  set_hours(tab, "Latest I'll stay", "16:10")
  open_offers(tab)
  expect tab.is_visible(neither) and tab.count(css(".offer")) == 0
}

test "overtime fills the earliest day first, in quarter hours from each day's own closing" {
  var shop = small_shop()
  shop.save_job(part(13, "Clamp", [1, 2], 14, 2), 1)
  tab = open_shop(shop)
  open_offers(tab)
  expect move_shown(tab).is_empty()
  expect stay_shown(tab) == [
    "Mon Mar 1 until 6:00 PM",
    "Tue Mar 2 until 4:15 PM",
    "That's 4h 15m of overtime, for $255 extra.",
    "Clamp finishes Tue Mar 2, 4:05 PM.",
  ]

  tab.click("Close")
  set_special_day(tab, 1, opens: "07:00", closes: "17:20")
  open_offers(tab)
  expect stay_shown(tab) == [
    "Mon Mar 1 until 5:50 PM",
    "Tue Mar 2 until 4:15 PM",
    "That's 1h 45m of overtime, for $105 extra.",
    "Clamp finishes Tue Mar 2, 4:15 PM.",
  ]

  tab.click("Close")
  set_special_day(tab, 2)
  open_offers(tab)
  expect tab.is_visible(neither)
}

test "a latest stay of midnight allows the whole evening, and one after midnight allows none" {
  tab = open_shop(probe_shop())
  set_field(tab, "Clamp", "Run hours", "6")
  set_hours(tab, "Latest I'll stay", "00:00")
  open_offers(tab)
  expect stay_shown(tab)[..2]
    == ["Mon Mar 1 until 7:00 PM", "That's 4h of overtime, for $240 extra."]

  tab.click("Close")
  set_hours(tab, "Latest I'll stay", "00:30")
  open_offers(tab)
  expect tab.is_visible(neither)
}

test "a Stay late keeps its closing time, though the usual one later passes it" {
  tab = open_shop(probe_shop())
  for step in ["Edit Mill", "Pocket 4 Locked", "Save"] { tab.click(step) }
  open_offers(tab)
  tab.click("Stay late")
  set_hours(tab, "Closes", "17:00")
  expect special_days_in(tab) == ["Mon Mar 1 7:00 AM to 3:15 PM"]
  expect finishes_on(tab, "Mill")[2] == "Mon Mar 1, 3:10 PM"
}

fn start_long_dowel() -> BrowserTab {
  var shop = small_shop()
  shop.save_job(part(14, "Dowel", [5, 6], 15, 2), 2)
  tab = open_shop(shop)
  tab.click("Start Dowel")
  expect in_lane(tab, "Lathe", ".outlook") == ["Finishes Wed Mar 3, 8:10 AM"]
  tab
}

test "a running job can stay late, which counts on every machine and still does next day" {
  set_time_limit(120s)
  tab = start_long_dowel()
  open_offers(tab, job: "Dowel")
  expect move_shown(tab).is_empty()
  expect stay_shown(tab) == [
    "Mon Mar 1 until 4:15 PM",
    "That's 1h 15m of overtime, for $75 extra.",
    "Dowel finishes Tue Mar 2, 2:55 PM.",
  ]

  tab.click("Stay late")
  expect in_lane(tab, "Lathe", ".outlook") == ["Finishes Tue Mar 2, 2:55 PM"]
  expect tab.count(css(".flag.late")) == 0
  tab.close()
  wait(23h)
  expect in_lane(open_tab("/"), "Lathe", ".outlook") == ["Finishes Tue Mar 2, 2:55 PM"]
}

test "a day that has closed isn't offered" {
  start_long_dowel().close()
  wait(6h + 30m)
  tab = open_tab("/")
  open_offers(tab, job: "Dowel")
  expect stay_shown(tab) == [
    "Tue Mar 2 until 4:15 PM",
    "That's 1h 15m of overtime, for $75 extra.",
    "Dowel finishes Tue Mar 2, 4:10 PM.",
  ]
}

test "a move may go any distance and add swaps, and makes stale only the sheets that it changes" {
  var shop = small_shop()
  shop.save_machine(3, "Saw", 10, [tool_id(1)])
  for at, name in ["A", "B", "C", "D"] { shop.save_job(part(20 + at, name, [1], 2, 5), 3) }
  shop.save_job(part(24, "E", [2], 5, 1), 3)
  tab = open_shop(shop)
  for step in ["Setup sheets", role(:tab, "Saw"), "Print", "Board"] { tab.click(step) }
  open_offers(tab, job: "E")
  expect stay_shown(tab).is_empty()
  expect move_shown(tab)
    == ["Place: Next", "Adds 1 swap. Delays A, B, C, and D.", "E finishes Mon Mar 1, 2:10 PM."]

  tab.click("Move it")
  expect finishes_on(tab, "Saw")[4] == "Tue Mar 2, 2:20 PM"
  expect stale_cards(tab) == ["A"]
}

test "offers that are left open follow the clock" {
  tab = open_shop()
  open_offers(tab)
  wait(30m + 5s)
  expect stay_shown(tab) == [
    "Mon Mar 1 until 4:45 PM",
    "That's 1h 45m of overtime, for $105 extra.",
    "Clamp finishes Mon Mar 1, 4:35 PM.",
  ]

  tab.click("Stay late")
  expect special_days_in(tab) == ["Mon Mar 1 7:00 AM to 4:45 PM"]
}

test "an offer that the clock has changed since it was drawn isn't taken, even by a double click" {
  set_time_limit(120s)
  button = each("Stay late", "Move it")
  tab = open_lagging()
  open_offers(tab)
  wait(11m - 3s)
  expect stay_shown(tab)[0] == "Mon Mar 1 until 4:15 PM"
  tab.double_click(button)
  expect saved_in(tab) == small_shop() and tab.is_visible(changed)
  expect stay_shown(tab)[0] == "Mon Mar 1 until 4:30 PM"
  expect move_shown(tab)[2] == "Clamp finishes Mon Mar 1, 1:26 PM."
}

test "an offer that another tab has changed unseen isn't taken" {
  tab = open_shop()
  open_offers(tab)
  theirs = miss(tab, shop => {
    shop.hourly_rate = 200
    shop.save_job(Job { ..small_shop().machines[0].queue[0], fixture_minutes: 20 }, 1)
  })

  tab.click(each("Stay late", "Move it"))
  expect saved_in(tab) == theirs and tab.has_text(css("body"), "so nothing was done")
  expect stay_shown(tab)[1] == "That's 1h 15m of overtime, for $125 extra."
}

test "open offers go when another tab has dealt with the job" {
  tab = open_shop()
  open_offers(tab)
  other = open_tab("/")
  open_offers(other)
  other.click("Move it")
  expect tab.is_visible("Clamp is on time now.") and tab.count(css(".offer")) == 0
  for step in ["Edit Clamp", "Delete"] { other.click(step) }
  expect tab.is_visible("This job is no longer on a machine.")
}

test "a second Enter on the button takes no offer" {
  tab = open_shop()
  tab.press_in("Get it out on time: Clamp", "enter")
  tab.press("enter")
  expect saved_in(tab) == small_shop() and stay_shown(tab) == clamps_stay
}
