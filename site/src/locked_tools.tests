// The shop for these tests is trial.tests' probe_shop.
import test_tabs { BrowserTab, css, open_tab }
import ./page_steps {
  back_up, finishes_on, in_lane, move_shown, open_shop, print_sheets, restore, saved_in, set_field,
  sheets_of, stale_cards, stay_shown,
}
import ./trial { part, probe_shop, tool_id }

with test_tabs

fn box(pocket: Int) -> Text { "Pocket {pocket} Locked" }

// Ticks or unticks these pockets' boxes in the mill's form, and saves it.
fn toggle(tab: BrowserTab, pockets: [Int]) {
  tab.click("Edit Mill")
  for pocket in pockets { tab.click(box(pocket)) }
  tab.click("Save")
}

fn open_locked(pockets: [Int] = [4]) -> BrowserTab {
  tab = open_shop(probe_shop())
  toggle(tab, pockets)
  tab
}

fn locks_on(tab: BrowserTab, lane: Str) -> List<Text> { in_lane(tab, lane, ".locks") }

const with_probe_locked: List<Text> = [
  "Arm: Pocket 2 T2 T4 Already loaded: T1 in pocket 1.",
  "Base: Pocket 2 T4 T2 Already loaded: T3 in pocket 3.",
  "Clamp: Pocket 2 T2 T5 Already loaded: T1 in pocket 1.",
]

test "a locked probe is named, marked and never removed, and one Undo frees it" {
  tab = open_locked()
  expect locks_on(tab, "Mill") == ["Locked: T9"] and sheets_of(tab) == with_probe_locked
  expect finishes_on(tab, "Mill")[1..] == ["Mon Mar 1, 12:20 PM", "Tue Mar 2, 7:10 AM"]
  expect in_lane(tab, "Mill", ".is-late h3") == ["Clamp"]
  expect in_lane(tab, "Mill", ".tool") == ["T1", "+T4", "+T2", "T3", "T1", "+T5"]

  tab.click("Tool plan")
  expect tab.texts(css(".chart tr:has(.locked)")) == ["T9 Probe Locked"]
  expect tab.count(css(".chart tr:has(.locked) [data-stop=idle]")) == 3

  tab.click("Undo")
  expect tab.count(css(".locked")) == 0 and saved_in(tab) == probe_shop()
  expect sheets_of(tab) == [
    "Arm: Pocket 4 T9 T4 Already loaded: T1 in pocket 1.",
    "Base: Nothing to load or remove. Already loaded: T2 in pocket 2, T3 in pocket 3.",
    "Clamp: Pocket 2 T2 T5 Already loaded: T1 in pocket 1.",
  ]
  expect locks_on(tab, "Mill").is_empty()
  expect finishes_on(tab, "Mill")
    == ["Mon Mar 1, 10:10 AM", "Mon Mar 1, 12:10 PM", "Mon Mar 1, 3:00 PM"]
}

test "choosing another tool or Empty unticks a pocket's box, and an empty one can't be ticked" {
  (choice, removed) = each(("T6 · Reamer", "T6"), ("Empty", "Empty"))
  tab = open_locked()
  tab.click("Edit Mill")
  expect [1, 2, 3, 4].filter(pocket => tab.is_checked(box(pocket))) == [4]
  tab.type("Pocket 4", choice)
  expect not tab.is_checked(box(4)) and tab.is_disabled(box(4)) == (choice == "Empty")
  tab.click("Save")
  expect locks_on(tab, "Mill").is_empty()
  expect sheets_of(tab)[0] == "Arm: Pocket 4 {removed} T4 Already loaded: T1 in pocket 1."
}

test "a lock goes with its pocket, but outlasts a count of pockets that's only half typed" {
  tab = open_locked()
  tab.click("Edit Mill")
  for count in ["1", "12"] { tab.type("Pockets", count) }
  tab.click("Save")
  expect locks_on(tab, "Mill") == ["Locked: T9"]

  set_field(tab, "Mill", "Pockets", "3")
  expect locks_on(tab, "Mill").is_empty() and saved_in(tab).machines[0].pockets.size == 3
}

test "a new machine may have locks, which its column lists by T number" {
  tab = open_shop(probe_shop())
  tab.click("Add machine")
  tab.type("Name", "Router")
  for (pocket, tool) in [(1, "T9 · Probe"), (3, "T2 · End mill"), (4, "T9 · Probe")] {
    tab.type("Pocket {pocket}", tool)
    tab.click(box(pocket))
  }

  tab.click("Save")
  expect tab.is_visible("A tool can only be in one pocket.")
  tab.type("Pocket 4", "Empty")
  tab.click("Save")
  expect locks_on(tab, "Router") == ["Locked: T2, T9"]
}

test "locks that leave a queued job too few pockets are refused" {
  tab = open_locked([2, 3, 4])
  expect tab.is_visible("Arm needs 2 pockets besides the locked ones, and the locks leave 1.")
  expect saved_in(tab) == probe_shop() and tab.is_checked(box(3))
}

test "saving the form as it was opened changes nothing, whatever order the boxes were ticked in" {
  tab = open_locked([4, 2])
  toggle(tab, [2, 4, 2, 4])
  tab.click("Undo")
  expect saved_in(tab) == probe_shop()
}

test "suggestions and offers go by the lock" {
  tab = open_shop(probe_shop())
  expect tab.count(css(".suggestions")) == 0
  toggle(tab, [4])
  expect in_lane(tab, "Mill", ".suggestions .suggestion")[0]
    == "Save 1 swap, 10m Apply Run Base before Arm. Gets Clamp out on time."

  tab.click("Get it out on time: Clamp")
  expect move_shown(tab)
    == ["Place: After Arm", "Adds no swaps. Delays Base.", "Clamp finishes Mon Mar 1, 1:00 PM."]
  expect stay_shown(tab)[..2]
    == ["Mon Mar 1 until 3:15 PM", "That's 15m of overtime, for $15 extra."]

  for step in ["Close", "Apply: Run Base before Arm"] { tab.click(step) }
  expect in_lane(tab, "Mill") == ["Base", "Arm", "Clamp"]
  expect finishes_on(tab, "Mill")[2] == "Mon Mar 1, 3:00 PM"
}

// Dowel's row for the place after Clamp. It leaves the prices open.
fn last_price(tab: BrowserTab) -> Text {
  for step in ["See what it would cost", "After Clamp"] { tab.click(step) }
  tab.texts(css(".places tbody tr"))[3]
}

test "a job that lists a locked tool finds it loaded, in its price and on its sheet" {
  tab = open_shop(probe_shop())
  expect last_price(tab) == "After Clamp Best Tue Mar 2, 8:10 AM 1 $140 No delays"
  tab.click("Close")
  toggle(tab, [4])
  expect last_price(tab) == "After Clamp Best Tue Mar 2, 8:10 AM 0 $120 No delays"

  for step in ["Put it there", "Setup sheets"] { tab.click(step) }
  expect tab.texts(css("[aria-label=Dowel] .steps"))
    == ["Nothing to load or remove. Already loaded: T5 in pocket 2, T9 in pocket 4."]
  expect tab.texts(css("[aria-label=Arm] .kept")) == ["Already loaded: T1 in pocket 1."]
}

test "a lock makes a printed sheet stale only if that sheet changes" {
  tab = open_shop(probe_shop())
  print_sheets(tab)
  toggle(tab, [4])
  expect stale_cards(tab) == ["Arm", "Base"]
  toggle(tab, [4, 1])
  expect locks_on(tab, "Mill") == ["Locked: T1"] and tab.count(css(".stale")) == 0
}

test "two locks outlast every Start, a reload and a backup" {
  tab = open_locked([2, 4])
  expect locks_on(tab, "Mill") == ["Locked: T2, T9"]
  expect sheets_of(tab) == [
    "Arm: Pocket 3 T3 T4 Already loaded: T1 in pocket 1.",
    "Base: Pocket 3 T4 T3 Already loaded: T2 in pocket 2.",
    "Clamp: Pocket 3 T3 T5 Already loaded: T1 in pocket 1.",
  ]

  for job in ["Arm", "Base", "Clamp"] {
    for step in ["Start {job}", "Done with {job}"] { tab.click(step) }
  }

  tab.reload()
  expect saved_in(tab).machines[0].pockets == [1, 2, 5, 9].map(number => some(tool_id(number)))
  expect locks_on(tab, "Mill") == ["Locked: T2, T9"]

  other = open_tab("/", browser: "office")
  expect other.count(css(".locks")) == 0
  restore(other, back_up(tab))
  expect locks_on(other, "Mill") == ["Locked: T2, T9"]
}

test "another machine swaps its own copy of a locked tool" {
  var shop = probe_shop()
  shop.save_machine(2, "Lathe", 5, [tool_id(9), tool_id(2)])
  shop.save_job(part(15, "Pin", [2, 6], 1, 2), 2)
  tab = open_shop(shop)
  toggle(tab, [4])
  expect sheets_of(tab, machine: "Lathe") == ["Pin: Pocket 1 T9 T6 Already loaded: T2 in pocket 2."]
  expect locks_on(tab, "Lathe").is_empty() and sheets_of(tab) == with_probe_locked
}

test "a job that only fits without the lock is neither priced nor queued, and is told why" {
  var shop = probe_shop()
  shop.save_job(part(14, "Dowel", [1, 2, 3, 4], 1, 2), none)
  tab = open_shop(shop)
  toggle(tab, [4])
  reason = "Dowel needs 4 pockets besides the locked ones, and the locks leave 3."
  tab.click("See what it would cost")
  expect tab.is_visible(reason) and not tab.is_visible("Put it there")
  tab.click("Close")
  set_field(tab, "Dowel", "Machine", "Mill")
  expect tab.is_visible(reason) and in_lane(tab, "Waiting") == ["Dowel"]
}

test "the running job's sheet doesn't remove a probe that has since been put back and locked" {
  tab = open_shop(probe_shop())
  tab.click("Start Arm")
  expect sheets_of(tab)[0] == "Arm: Pocket 4 T9 T4 Already loaded: T1 in pocket 1."
  tab.click("Edit Mill")
  tab.type("Pocket 2", "T4 · Drill")
  tab.type("Pocket 4", "T9 · Probe")
  for step in [box(4), "Save"] { tab.click(step) }
  arm = "Arm: Nothing to load or remove. Already loaded: T1 in pocket 1, T4 in pocket 2."
  expect sheets_of(tab) == [Text(arm)] + with_probe_locked[1..]
  expect in_lane(tab, "Mill", ".outlook") == ["Finishes Mon Mar 1, 10:10 AM"]

  tab.click("Put back Arm")
  expect tab.has_text(css("body"), "Arm's tools still count as loaded.")
}
