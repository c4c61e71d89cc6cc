import test_tabs { BrowserTab, css, role, wait }
import ../calendar_model { Time }
import ../offer_model { Stay, model_stay }
import ../page_steps {
  enter_tool, finishes_on, in_lane, open_lagging, open_shop, save_elsewhere, saved_in,
  special_days_in, stay_shown,
}
import ../plan_model { model_plan_with_rush }
import ../price_model { Price, best_rank, model_prices }
import ../rules/job { Job }
import ../rules/samples { job_with }
import ../rules/shop { Shop }
import ../scenes { Scene, busy_scene }
import ../trial { part, small_shop }
import ../words

with test_tabs

// Dowel needs T5 and T6. Run first, it pushes out one of Arm's tools, which has to go back in.
test "each place in the queue is priced" {
  tab = open_shop()
  tab.click("See what it would cost")
  expect tab.texts(css(".places tbody tr")) == [
    "Next Mon Mar 1, 10:20 AM 2 $160 Delays 3 jobs up to 1h 30m",
    "After Arm Mon Mar 1, 11:35 AM 1 $140 Delays 2 jobs up to 1h 10m",
    "After Base Best Mon Mar 1, 1:55 PM 1 $140 Delays 1 job up to 1h 10m",
    "After Clamp Tue Mar 2, 9:15 AM Late 1 $140 No delays",
  ]

  tab.click("After Arm")
  expect tab.texts(css(".breakdown figcaption"))
    == ["This 1h job takes 1h 10m of machine time, worth $140"]
  expect tab.texts(css(".breakdown li"))
    == ["+1h Run", "+20m 2 swaps for its own tools", "−10m 1 swap saved on later jobs"]

  tab.click("Put it there")
  expect in_lane(tab, "Mill") == ["Arm", "Dowel", "Base", "Clamp"]
  expect finishes_on(tab, "Mill")[1] == "Mon Mar 1, 11:35 AM"
}

test "a place that was picked on one machine isn't carried to another" {
  tab = open_shop()
  tab.click("See what it would cost")
  tab.click("After Clamp")
  tab.click(role(:tab, "Lathe"))
  tab.click("Put it there")
  expect in_lane(tab, "Lathe") == ["Dowel"]
}

test "a new rush job is priced at once, and its card goes on saying what it costs" {
  tab = open_shop()
  tab.click("Rush job")
  tab.type("Part", "Hub")
  tab.type("Run hours", "5")
  for code in ["T5", "T6", "T7"] { enter_tool(tab, code) }
  tab.type("Due", "2027-03-01")
  tab.click("Save and price it")
  expect tab.texts(css(".breakdown li"))
    == ["+5h Run", "+30m 3 swaps for its own tools", "+10m 1 swap added to later jobs"]
  tab.click(role(:tab, "Lathe"))
  expect tab.is_visible("Hub needs 3 tools at once, and this machine holds only 2.")

  tab.click(role(:tab, "Mill"))
  expect tab.texts(css(".places tr", showing: "Best"))
    == ["Next Best Mon Mar 1, 2:30 PM 4 $680 Makes Arm late. Delays 3 jobs up to 5h 50m"]
  tab.click("Put it there")
  expect in_lane(tab, "Mill", ".price") == ["Costs 4 swaps and $680 in all. Makes Arm late."]

  tab.click(css(".is-rush .price"))
  tab.click("After Base")
  tab.click("Put it there")
  expect in_lane(tab, "Mill") == ["Arm", "Base", "Hub", "Clamp"]
}

test "a waiting job opens at its best place, and a queued one where it is" {
  tab = open_shop()
  for step in ["Edit Dowel", "Rush", "Save", "See what it would cost"] { tab.click(step) }
  places = ["Next", "After Arm", "After Base", "After Clamp"]
  expect places.filter(place => tab.is_checked(place)) == ["After Base"]

  for step in ["After Clamp", "Put it there"] { tab.click(step) }
  tab.click(css(".is-rush .price"))
  expect places.filter(place => tab.is_checked(place)) == ["After Clamp"]
}

// The lathe's jobs need no tools and are late already, so Dowel's best place there is the last one
// that gets it out on Monday.
fn shop_with_long_queue(count: Int, minutes_each: Int) -> Shop {
  var shop = Shop { ..small_shop(), next_id: 1000 }
  for at in 0..count {
    shop.save_job(Job { ..job_with(100 + at, []), run_minutes: minutes_each }, 2)
  }

  shop
}

// The ticked place, if it can be seen without scrolling, and isn't under the table's header.
fn place_in_sight(tab: BrowserTab) -> Text? {
  wait(1s)
  ticked = css(".places label:has(:checked)")
  place = try tab.texts(ticked).first()
  (label, table) = (tab.bounding_box(ticked), tab.bounding_box(css(".places")))
  header = tab.bounding_box(css(".places thead"))
  top = if header.height > 0.0 { header.y + header.height } else { table.y }
  is_inside = label.y >= top and label.y + label.height <= table.y + table.height
  if is_inside { copy place } else { none }
}

test "the place that's priced can be seen, though it's the ninth" {
  tab = open_shop(shop_with_long_queue(8, 10))
  tab.click("See what it would cost")
  tab.click(role(:tab, "Lathe"))
  expect place_in_sight(tab) == "After Job 107"
}

test "the dialog opens with its place in sight, wherever that is in however long a queue" {
  set_time_limit(120s)
  (count, rank) = each((6, 6), (40, 0), (40, 20), (40, 40), (120, 70), (120, 120))
  var shop = shop_with_long_queue(count, 10)
  shop.place_job(Job { ..shop.waiting[0], is_rush: true }, 2, rank)
  tab = open_shop(shop)
  tab.resize(each(1280, 390), 800)
  tab.click(css(".is-rush .price"))
  expect place_in_sight(tab) == if rank == 0 { "Next" } else { "After Job {99 + rank}" }
}

test "the best place stays in sight when another tab moves it" {
  tab = open_shop(shop_with_long_queue(40, 10))
  tab.click("See what it would cost")
  tab.click(role(:tab, "Lathe"))
  expect place_in_sight(tab) == "After Job 128"
  save_elsewhere(tab, shop_with_long_queue(40, 100))
  expect place_in_sight(tab) == "After Job 101"
}

// The mill's queue is Arm, Clamp and Base, which are all on time. Dowel runs for two hours.
fn shop_with_longer_dowel() -> Shop {
  var shop = small_shop()
  shop.place_job(shop.machines[0].queue[2], 1, 1)
  shop.save_job(part(14, "Dowel", [5, 6], 2, 1), none)
  shop
}

test "a price shows the overtime that keeps the promises, and takes it in one step of Undo" {
  tab = open_shop(shop_with_longer_dowel())
  for step in ["See what it would cost", "After Base"] { tab.click(step) }
  expect tab.texts(css(".places tr:has(:checked)"))
    == ["After Base Tue Mar 2, 9:55 AM Late 1 $260 No delays"]
  expect stay_shown(tab) == [
    "Mon Mar 1 until 6:00 PM",
    "That's 3h of overtime, for $180 extra.",
    "Dowel finishes Mon Mar 1, 5:55 PM.",
  ]

  tab.click("After Arm")
  expect tab.texts(css(".places tr:has(:checked)"))
    == ["After Arm Best Mon Mar 1, 12:35 PM 2 $280 Makes Clamp late. Delays 2 jobs up to 2h 30m"]
  expect stay_shown(tab) == [
    "Mon Mar 1 until 3:45 PM",
    "That's 45m of overtime, for $45 extra.",
    "Dowel finishes Mon Mar 1, 12:35 PM.",
    "Clamp finishes Mon Mar 1, 3:45 PM.",
  ]

  tab.click("Put it there and stay late")
  expect finishes_on(tab, "Mill")[1..]
    == ["Mon Mar 1, 12:35 PM", "Mon Mar 1, 3:45 PM", "Tue Mar 2, 9:20 AM"]
  expect special_days_in(tab) == ["Mon Mar 1 7:00 AM to 3:45 PM"]
  tab.click("Undo")
  expect in_lane(tab, "Waiting") == ["Dowel"] and special_days_in(tab).is_empty()
}

test "a price says if no overtime is enough, and offers none for a job that was late already" {
  tab = open_shop(Shop { ..small_shop(), latest_stay: 17 * 60 })
  for step in ["See what it would cost", "After Clamp"] { tab.click(step) }
  expect tab.texts(css(".no-overtime")) == ["Staying late can't get Dowel out on time."]
  expect not tab.is_visible("Put it there and stay late")
  tab.click("After Base")
  expect tab.count(css(".no-overtime, .offer")) == 0
}

test "a job isn't placed if the clock has changed its overtime" {
  tab = open_lagging(shop_with_longer_dowel())
  tab.click("See what it would cost")
  wait(1m - 3s)
  tab.click("Put it there and stay late")
  expect saved_in(tab) == shop_with_longer_dowel()
  expect tab.is_visible("That offer has changed, so nothing was done. This is how it stands now.")
  expect stay_shown(tab)[0] == "Mon Mar 1 until 4:00 PM"
}

const nine_on_monday: Time = (0, 540)

// No scene has enough work to run past March.
fn written(at: Time) -> Text {
  (day, minute) = at
  date = "{["Mon", "Tue", "Wed", "Thu", "Fri", "Sat", "Sun"][day % 7]} Mar {day + 1}"
  if minute == 24 * 60 { return "{date}, midnight" }
  half = if minute < 12 * 60 { "AM" } else { "PM" }
  "{date}, {(minute / 60 + 11) % 12 + 1}:{(minute % 60).zero_pad(2)} {half}"
}

fn harm_of(price: Price) -> Text {
  match price.made_late {
    [] => ""
    [only] => " Makes {only} late."
    [first, second] => " Makes {first} and {second} late."
    else => {
      last = price.made_late.size - 1
      " Makes {price.made_late[..last].join(", ")}, and {price.made_late[last]} late."
    }
  }
}

fn row_of(price: Price, place: Str, is_best: Bool) -> Text {
  var row = "{place}{if is_best { " Best" } else { "" }} {written(price.finish)}"
  if price.is_late { row.add(" Late") }
  row.add(" {price.extra_swaps} {words.dollars(price.dollars)}{harm_of(price)}")
  longest = price.delays.max() else return "{row} No delays"
  "{row} Delays {words.jobs(price.delays.size)} up to {words.duration(longest)}"
}

fn lines_of(stay: Stay, rate: Int) -> List<Text> {
  dollars = words.dollars((stay.minutes * rate + 60) / 120)
  stay.closings.map(closing => written(closing).replace(", ", " until "))
    + ["That's {words.duration(stay.minutes)} of overtime, for {dollars} extra."]
    + stay.finishes.map(((name, at)) => "{name} finishes {written(at)}.")
}

test "the page shows the model's prices, and the best place turns out as it was priced" (
  scene: Scene,
) {
  set_time_limit(120s)
  compare_with_model(scene)
}

test "in busy shops, the page shows the model's prices" {
  set_time_limit(120s)
  compare_with_model(busy_scene(each(0..20)))
}

fn compare_with_model(scene: Scene) {
  prices = model_prices(scene, nine_on_monday)
  places = ["Next"] + scene.queue().map(job => "After {job.name}")
  chosen = best_rank(prices)
  tab = open_shop(scene.shop())
  tab.click("See what it would cost")
  expect tab.texts(css(".places tbody tr"))
    == List.filled_by(prices.size, at => row_of(prices[at], places[at], chosen == at))

  rank = chosen else {
    expect not tab.is_visible("Put it there")
    return
  }

  price = prices[rank]
  stay = model_stay(
    scene,
    scene.queue()[..rank] + [scene.rush_job()] + scene.queue()[rank..],
    ["Rush"] + price.made_late,
    18 * 60,
    nine_on_monday,
  )
  expect stay_shown(tab) == if stay is some(offer) { lines_of(offer, scene.rate) } else { [] }
  needs_overtime = price.is_late or not price.made_late.is_empty()
  expect (tab.count(css(".no-overtime")) == 1) == (needs_overtime and stay is none)

  tab.click("Put it there")
  planned = model_plan_with_rush(scene, rank, nine_on_monday)
  expect in_lane(tab, "Mill") == planned.map(it => it.name)
  expect finishes_on(tab, "Mill") == planned.map(it => written(it.finish))
  expect in_lane(tab, "Mill", ".is-late h3") == planned.filter(it => it.is_late).map(it => it.name)

  expect in_lane(tab, "Mill", ".price") == [
    "Costs {words.swaps(price.extra_swaps)} and {words.dollars(price.dollars)} in all.{harm_of(price)}",
  ]
}
