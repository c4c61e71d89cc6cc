import test_tabs { css, open_tab, wait }
import ../page_steps { finishes_on, in_lane, open_shop, set_field }
import ../rules/samples { job_with }
import ../rules/shift { Shift }
import ../trial { small_shop, two_pocket_shop }

with test_tabs

test "each card shows its swaps, its setup and when it finishes" {
  tab = open_shop()
  expect in_lane(tab, "Mill") == ["Arm", "Base", "Clamp"]
  expect in_lane(tab, "Mill", "hgroup p") == ["3 pockets · 5 swaps"]
  expect in_lane(tab, "Mill", ".tool") == ["T1", "T2", "+T3", "+T4", "+T5", "+T1", "+T2"]
  expect in_lane(tab, "Mill", ".setup")
    == ["Setup 15m · 0 swaps", "Setup 30m · 3 swaps", "Setup 20m · 2 swaps"]
  expect in_lane(tab, "Mill", ".run") == ["Run 1h", "Run 2h", "Run 3h"]
  expect in_lane(tab, "Mill", ".due") == ["Due Mon Mar 1", "Due Tue Mar 2", "Due Mon Mar 1"]
  expect finishes_on(tab, "Mill")
    == ["Mon Mar 1, 10:15 AM", "Mon Mar 1, 12:45 PM", "Tue Mar 2, 8:05 AM"]
  expect in_lane(tab, "Mill", ".is-late h3") == ["Clamp"]
}

test "a waiting job is marked Late once its due date has passed, but isn't in the totals" {
  set_time_limit(120s)
  tab = open_shop(two_pocket_shop())
  set_field(tab, "Clamp", "Due", "2027-02-26")
  expect in_lane(tab, "Waiting", ".is-late .flag") == ["Late"]
  expect tab.texts(css(".totals dd"))[2] == "0 of 1"

  set_field(tab, "Clamp", "Due", "2027-03-01")
  wait(7h + 10s)
  expect in_lane(tab, "Waiting", ":is(.is-late, .flag)").is_empty()
  wait(14h)
  expect in_lane(tab, "Waiting", ".is-late .flag") == ["Late"]
}

test "finishes slip while a machine stands idle" {
  tab = open_shop()
  wait(20m + 10s)
  expect finishes_on(tab, "Mill")[0] == "Mon Mar 1, 10:35 AM"
}

test "a dragged card is planned on its new machine, and is there after a reload" {
  tab = open_shop()
  tab.drag(css(".job", showing: "Dowel"), css("[aria-label='Lathe queue']"))
  wait(1s)
  tab.reload()
  expect finishes_on(tab, "Lathe") == ["Mon Mar 1, 10:10 AM"]
  expect tab.is_visible("No jobs are waiting for a machine.")
}

test "a machine turns away a job that has too many tools" {
  tab = open_shop()
  tab.drag(css(".job", showing: "Base"), css("[aria-label='Lathe queue']"))
  expect tab.is_visible("Base needs 3 tools at once, and this machine holds only 2.")
  expect in_lane(tab, "Mill") == ["Arm", "Base", "Clamp"] and tab.is_disabled("Undo")
}

test "a move can be undone and redone, until another tab changes the shop" {
  tab = open_shop()
  tab.press_in("Move Arm", "space")
  tab.press("down")
  tab.press("space")
  tab.click("Undo")
  expect in_lane(tab, "Mill") == ["Arm", "Base", "Clamp"]
  tab.click("Redo")
  expect in_lane(tab, "Mill") == ["Base", "Arm", "Clamp"]

  other = open_tab("/")
  other.press_in("Move Clamp", "space")
  other.press("up")
  other.press("space")
  expect in_lane(tab, "Mill") == ["Base", "Clamp", "Arm"] and tab.is_disabled("Undo")
}

test "a card in the air shows what the drop would cost, and Escape drops nothing" {
  tab = open_shop()
  tab.press_in("Move Arm", "space")
  tab.press("down")
  tab.press("down")
  expect tab.texts(css(".preview > *")) == [
    "+0 swaps, +0m setup",
    "Finishes Tue Mar 2, 8:05 AM (late)",
    "Makes Arm late",
    "Gets Clamp out on time",
  ]

  tab.press("escape")
  expect in_lane(tab, "Mill") == ["Arm", "Base", "Clamp"] and tab.count(css(".preview")) == 0

  tab.press_in("Move Clamp", "space")
  tab.press("up")
  expect tab.texts(css(".preview strong")) == ["−2 swaps, −20m setup"]
}

test "a card over a machine that's too small says so before it's dropped" {
  tab = open_shop()
  tab.press_in("Move Base", "space")
  tab.press("right")
  expect tab.texts(css(".preview"))
    == ["Base needs 3 tools at once, and this machine holds only 2."]
}

test "a job that would finish beyond the calendar's end says so" {
  // Each job takes 30,000 one-hour days, which is 115 years.
  var shop = small_shop()
  shop.shift = Shift { ..shop.shift, closes: 8 * 60 }
  shop.next_id = 1000
  shop.save_machine(2, "Lathe", 600_000, [none, none, none])
  for at in 0..70 {
    shop.save_job(job_with(100 + at, if at % 2 == 0 { [51, 52, 53] } else { [54, 55, 56] }), 2)
  }

  tab = open_shop(shop)
  expect in_lane(tab, "Lathe", "li:last-child .finish") == ["Finishes after the year 9999"]
}
