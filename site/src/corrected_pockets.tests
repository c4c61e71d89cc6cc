// A machine's pockets may be corrected while a job runs, and its sheet has to follow.
import random
import test_tabs { BrowserTab, css }
import ./page_steps { in_lane, open_shop, save_elsewhere, saved_in, sheets_of }
import ./rules/shift { WallTime }
import ./rules/tooling { Pocket }
import ./trial { part, probe_shop, tool_id }

with test_tabs

// Gives the mill these T numbers in its form, and leaves that open.
fn enter_pockets(tab: BrowserTab, numbers: [Int]) {
  crib = saved_in(tab).tools
  tab.click("Edit Mill")
  tab.type("Pockets", "{numbers.size}")
  for at, number in numbers {
    tool = crib.first_where(it => it.number == number) else panic("it's in the crib")
    tab.type("Pocket {at + 1}", tool.label())
  }
}

// The running job's sheet, and then its finish.
fn running(tab: BrowserTab) -> Text { "{sheets_of(tab)[0]} {in_lane(tab, "Mill", ".outlook")[0]}" }

test "the running job's sheet keeps just the lines that the corrected pockets bear out" {
  var shop = probe_shop()
  shop.save_job(part(11, "Arm", [4, 5], 1, 2), 1)
  shop.save_job(part(12, "Base", [1, 3, 5], 2, 2), 1)
  shop.remove_job(13)
  finish = "Finishes Mon Mar 1, 10:20 AM"
  as_started = "Arm: Pocket 2 T2 T4 Pocket 4 T9 T5 {finish}"
  tab = open_shop(shop)
  tab.click("Start Arm")
  expect running(tab) == as_started

  enter_pockets(tab, [1, 5, 4, 9])
  for step in ["Pocket 4 Locked", "Save"] { tab.click(step) }
  expect running(tab)
    == "Arm: Nothing to load or remove. Already loaded: T4 in pocket 3, T5 in pocket 2. {finish}"
  tab.click("Undo")
  expect running(tab) == as_started

  enter_pockets(tab, [1, 4, 5, 9])
  tab.click("Save")
  expect running(tab) == "Arm: Pocket 2 T2 T4 Already loaded: T5 in pocket 3. {finish}"
}

test "a line goes if its tool has moved, its pocket has gone, or what it removes is back in" {
  (pockets, loaded): (List<Int>, Str) = each(
    ([4, 2, 3, 1], "T1 in pocket 4, T4 in pocket 1"),
    ([1, 2, 4], "T1 in pocket 1, T4 in pocket 3"),
    ([1, 9, 3, 4], "T1 in pocket 1, T4 in pocket 4"),
  )

  finish = "Finishes Mon Mar 1, 10:10 AM"
  tab = open_shop(probe_shop())
  tab.click("Start Arm")
  expect running(tab) == "Arm: Pocket 4 T9 T4 Already loaded: T1 in pocket 1. {finish}"
  enter_pockets(tab, pockets)
  tab.click("Save")
  corrected = "Arm: Nothing to load or remove. Already loaded: {loaded}. {finish}"
  expect running(tab) == corrected
  tab.reload()
  expect running(tab) == corrected
}

test "Tool plan doesn't count a line that has left the running job's sheet" {
  tab = open_shop(probe_shop())
  for step in ["Start Arm", "Tool plan"] { tab.click(step) }
  expect tab.texts(css(".verdict strong")) == ["2 swaps"]
  tab.click("Board")
  enter_pockets(tab, [4, 2, 3, 1])
  for step in ["Save", "Tool plan"] { tab.click(step) }
  expect tab.texts(css(".verdict strong")) == ["1 swap"]
}

// Where a job's sheet says that each tool is, by a line or under Already loaded.
fn places_on_sheet(tab: BrowserTab, job: Str) -> List<Text> {
  pockets = tab.texts(css("[aria-label={job}] li .pocket"))
  loaded = tab.texts(css("[aria-label={job}] .load .tool-name b"))
  var places = List.filled_by(pockets.size, at => "{loaded[at]} in {pockets[at].lower_ascii()}")
  for kept in tab.texts(css("[aria-label={job}] .kept")) {
    for place in kept.replace("Already loaded: ", "").replace(".", "").split_text(", ") {
      places.push(place)
    }
  }

  places
}

test "every sheet shows each of its job's tools once, in its pocket, however those are corrected" {
  set_time_limit(120s)
  var dice = random.new(1)
  tab = open_shop(probe_shop())
  tab.click("Setup sheets")
  for _ in 0..60 {
    var shop = probe_shop(), numbers: List<Int> = [1, 2, 3, 4, 5, 6, 7, 9]
    for (id, name) in [(12, "Base"), (13, "Clamp"), (11, "Arm")] {
      dice.shuffle(edit numbers)
      shop.save_job(part(id, name, numbers[..1 + dice.below(3)], 1, 2), 1)
    }

    shop.start_next(1, WallTime.of(shop.waiting[0].due, 0))

    // Arm's own tools have to stay in, and they're the first of `numbers`.
    needed = copy shop.machines[0].jobs()[0].tools.size
    var pockets: List<Pocket> = List.filled_by(3 + dice.below(3), at => {
      if at < needed or dice.below(4) > 0 { some(tool_id(numbers[at])) } else { none }
    })

    dice.shuffle(edit pockets)
    shop.save_machine(1, "Mill", 10, pockets)
    save_elsewhere(tab, shop)
    for turn in shop.plans(0)[0].turns() {
      places = turn.job.tools.map(id => {
        at = turn.pockets.find(id) else panic("a job's tools are loaded")
        "{shop.tool(id)?.code() else "?"} in pocket {at + 1}"
      })

      expect places_on_sheet(tab, turn.job.name).sorted() == places.sorted()
      held = tab.texts(css("[aria-label={turn.job.name}] .code"))
      removed = tab.texts(css("[aria-label={turn.job.name}] .remove .tool-name b"))
      expect not removed.any(code => held.has(code))
    }
  }
}
