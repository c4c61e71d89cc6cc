// A sheet that's been printed stays as it is, while the plan that it came from may change.
import json
import test_tabs { BrowserTab, css, open_tab, wait }
import ./page_steps {
  add_job, add_tool_to, back_up, in_lane, open_save, open_shop, print_sheets, restore, saved_in,
  set_field, sheets_of, stale_cards,
}
import ./rules/samples { on_january }
import ./rules/shop { Shop }
import ./trial { probe_shop, tool_id, two_pocket_shop }

with test_tabs

const warning = "Sheet changed. Print it again."

// The jobs whose cards have the warning, which have to be those whose sheets have it.
fn warned(tab: BrowserTab) -> List<Text> {
  tab.click("Setup sheets")
  on_sheets = tab.texts(css(".setup-sheet:has(.stale) h2"))
  tab.click("Board")
  expect stale_cards(tab) == on_sheets
  expect tab.texts(css(".stale")) == on_sheets.map(_ => Text(warning))
  on_sheets
}

test "a job is warned of while its sheet isn't the one that was printed" {
  tab = open_stale()
  expect warned(tab) == ["Base"]
  tab.reload()
  expect warned(tab) == ["Base"] and warned(open_tab("/")) == ["Base"]
  set_field(tab, "Clamp", "Machine", "None yet")
  expect warned(tab).is_empty()
}

// Base's printed sheet swaps T1 out, and its current one T2.
fn open_stale() -> BrowserTab {
  tab = open_shop(two_pocket_shop())
  print_sheets(tab)
  set_field(tab, "Clamp", "Machine", "Mill")
  tab
}

test "Start asks first, Cancel changes nothing, and Start anyway records what was listed" {
  tab = open_stale()
  before = saved_in(tab)
  tab.click("Start Base")
  expect tab.is_visible(
    "Base's sheet has changed since it was printed. Start with the pockets like this?"
  )
  expect tab.texts(css("dialog li")) == ["Pocket 1 T1 Face mill", "Pocket 2 T3 Drill"]
  if each(true, false) { tab.click("Cancel") } else { tab.press("escape") }
  expect saved_in(tab) == before and not tab.is_visible("Start anyway")

  for step in ["Start Base", "Start anyway"] { tab.click(step) }
  expect tab.is_visible("Running Base") and warned(tab).is_empty()
  expect saved_in(tab).machines[0].pockets == [51, 53]
}

test "Start asks nothing about a sheet that was never printed" {
  tab = open_shop(two_pocket_shop())
  set_field(tab, "Clamp", "Machine", "Mill")
  tab.click("Start Base")
  expect tab.is_visible("Running Base")
}

test "the question lists pockets that are idle or empty too" {
  tab = open_stale()
  set_field(tab, "Mill", "Pockets", "4")
  tab.click("Start Base")
  expect tab.texts(css("dialog li"))
    == ["Pocket 1 T1 Face mill", "Pocket 2 T2 End mill", "Pocket 3 T3 Drill", "Pocket 4 Empty"]
}

test "Start anyway does nothing if another tab has changed what it would record" {
  tab = open_stale()
  tab.click("Start Base")
  other = open_tab("/")
  match each("pockets", "job", "number", "started") {
    "pockets" => set_field(other, "Clamp", "Machine", "None yet")
    "job" => set_field(other, "Base", "Machine", "None yet")
    "number" => {
      other.click("Tool crib")
      set_field(other, "T3", "Number", "9")
    }
    else => for step in ["Start Base", "Start anyway", "Done with Base"] { other.click(step) }
  }

  theirs = saved_in(other)
  tab.click("Start anyway")
  expect saved_in(tab) == theirs and not tab.is_visible("Start anyway")
  expect tab.is_visible(
    "Another tab had changed the shop, so nothing was done. This is how it stands now."
  )
}

test "Start anyway still starts the job after a change that leaves the list as it was" {
  tab = open_stale()
  tab.click("Start Base")
  set_field(open_tab("/"), "Clamp", "Run hours", "2")
  tab.click("Start anyway")
  expect tab.is_visible("Running Base")
}

test "neither a second Enter nor the second click of a double click answers the question" {
  tab = open_stale()
  tab.resize(390, 600)
  start = tab.bounding_box("Start Base")
  tab.press_in("Start Base", "enter")
  tab.press("enter")
  anyway = tab.bounding_box("Start anyway")
  tab.click("Cancel")

  // On this phone, one button opens over the other.
  (x, y) = (max(start.x, anyway.x) + 4.0, max(start.y, anyway.y) + 4.0)
  expect x < anyway.x + anyway.width and y < anyway.y + anyway.height
  tab.point_at("Start Base", x - start.x, y - start.y)
  tab.double_click("Start Base")
  expect tab.is_visible("Start anyway") and not saved_in(tab).is_running(11)
}

test "the largest machine's question opens at its top, and has every pocket" {
  var shop = two_pocket_shop()
  shop.save_machine(1, "Mill", 10, List.filled_by(400, at => if at == 399 {
    some(51)
  } else {
    none
  }))

  tab = open_shop(shop)
  print_sheets(tab)
  tab.click("Tool crib")
  set_field(tab, "T3", "Number", "9")
  for step in ["Board", "Start Base"] { tab.click(step) }
  expect tab.bounding_box(css("dialog h2")).y >= 0.0
  expect tab.texts(css("dialog li"))[398..] == ["Pocket 399 Empty", "Pocket 400 T1 Face mill"]
  tab.click("Start anyway")
  expect tab.is_visible("Running Base")
}

// Both jobs are on the mill, and both sheets are printed.
fn open_printed() -> BrowserTab {
  tab = open_shop(two_pocket_shop())
  set_field(tab, "Clamp", "Machine", "Mill")
  print_sheets(tab)
  tab
}

test "neither Undo nor Redo changes what was printed, and the warning is never on paper" {
  tab = open_printed()
  tab.click("Undo")
  expect in_lane(tab, "Waiting") == ["Clamp"] and warned(tab) == ["Base"]
  tab.click("Redo")
  expect warned(tab).is_empty()

  tab.click("Undo")
  tab.set_printing(true)
  expect not tab.is_visible(warning)
  tab.set_printing(false)
  tab.click("Setup sheets")
  expect tab.is_visible(warning)
  tab.set_printing(true)
  expect not tab.is_visible(warning)
  tab.set_printing(false)
  print_sheets(tab)
  expect warned(tab).is_empty() and not tab.is_disabled("Redo")
  tab.click("Start Base")
  expect tab.is_visible("Running Base")
}

test "times and names don't make a sheet stale, but a T number does" {
  tab = open_printed()
  set_field(tab, "Base", "Run hours", "3")
  set_field(tab, "Mill", "Name", "Haas")
  tab.click("Tool crib")
  set_field(tab, "T3", "Name", "Jobber drill")
  wait(1h)
  expect warned(tab).is_empty()
  for step in ["Start Base", "Done with Base"] { tab.click(step) }
  expect warned(tab).is_empty()

  // Clamp doesn't use T3, which is only left in the machine.
  tab.click("Tool crib")
  set_field(tab, "T3", "Number", "8")
  expect warned(tab).is_empty()
  tab.click("Tool crib")
  set_field(tab, "T1", "Number", "9")
  expect warned(tab) == ["Clamp"]
}

test "a sheet is stale if it removes or loads another T number" {
  tab = open_printed()
  tab.click("Tool crib")
  set_field(tab, each("T2", "T3"), "Number", "9")
  expect warned(tab) == ["Base"]
}

test "where a removed tool is kept doesn't make a sheet stale" {
  tab = open_shop()
  print_sheets(tab)
  set_field(tab, "Clamp", "Machine", "None yet")
  tab.click("Setup sheets")
  expect tab.has_text(css("[aria-label=Base]"), "return to the crib") and warned(tab).is_empty()
}

test "only the sheets that are shown are remembered" {
  tab = open_printed()
  set_field(tab, "Mill", "Pocket 1", "Empty")
  expect warned(tab) == ["Base", "Clamp"]
  tab.click("Setup sheets")
  tab.type("Sheets to show", "Clamp")
  for step in ["Print", "Board"] { tab.click(step) }
  expect warned(tab) == ["Base"]
}

test "printing in another tab is heard, and leaves this one its Undo" {
  tab = open_shop(two_pocket_shop())
  set_field(tab, "Clamp", "Machine", "Mill")
  print_sheets(open_tab("/"))
  tab.click("Undo")
  expect in_lane(tab, "Waiting") == ["Clamp"] and warned(tab) == ["Base"]
}

test "a job that's done is forgotten at the next printing, and Undo still brings back its paper" {
  tab = open_printed()
  for step in ["Start Base", "Done with Base"] { tab.click(step) }
  print_sheets(tab)
  expect saved_in(tab).printed.keys() == [12]
  for _ in 0..3 { tab.click("Undo") }
  expect warned(tab) == ["Base"]
}

test "a new job doesn't get the paper of one that was undone" {
  tab = open_shop(two_pocket_shop())
  add_job(tab, "Hub", ["T2"])
  print_sheets(tab)
  tab.click("Undo")
  add_job(tab, "Shaft", ["T3"])
  expect in_lane(tab, "Mill") == ["Base", "Shaft"] and warned(tab).is_empty()
}

fn move_base_to_new(tab: BrowserTab, machine: Str) {
  tab.click("Add machine")
  tab.type("Name", machine)
  tab.click("Save")
  set_field(tab, "Base", "Machine", machine)
}

test "a new machine isn't taken for one that was undone, though its sheet is the same otherwise" {
  tab = open_shop(two_pocket_shop())
  move_base_to_new(tab, "Haas")
  for step in ["Setup sheets", "Haas", "Print", "Board", "Undo", "Undo"] { tab.click(step) }
  move_base_to_new(tab, "Okuma")
  expect stale_cards(tab) == ["Base"]
}

// The two-pocket shop with both jobs queued, as it was saved before printing was remembered.
const old_save =
  `{"tools":[{"id":51,"number":1,"name":"Face mill"},{"id":52,"number":2,"name":"End mill"},`
    + `{"id":53,"number":3,"name":"Drill"}],"machines":[{"id":1,"name":"Mill","swap_minutes":10,`
    + `"pockets":[51,52],"queue":[{"id":11,"name":"Base","run_minutes":60,"due":"2027-03-02",`
    + `"tools":[53]},{"id":12,"name":"Clamp","run_minutes":60,"due":"2027-03-02","tools":[51]}]}],`
    + `"waiting":[],"next_id":100,"is_example":false}`

test "an old save opens with nothing printed" {
  tab = open_save(old_save)
  expect in_lane(tab, "Mill") == ["Base", "Clamp"] and warned(tab).is_empty()
}

test "an old backup has nothing printed, and Undo brings back the paper of the shop that it replaced" {
  tab = open_stale()
  restore(tab, old_save)
  expect in_lane(tab, "Mill") == ["Base", "Clamp"] and warned(tab).is_empty()
  tab.click("Undo")
  expect warned(tab) == ["Base"]
  tab.click("Redo")
  expect warned(tab).is_empty()
}

test "a backup carries what was printed to another browser" {
  backup = back_up(open_printed())
  other = open_tab("/", browser: "office")
  restore(other, backup)
  set_field(other, "Clamp", "Machine", "None yet")
  expect warned(other) == ["Base"]
}

test "a sheet is stale if its T number has gone to another cutter, but not if that's renamed" {
  tab = open_shop(probe_shop())
  add_tool_to(tab, "Arm", "3/8 reamer")
  print_sheets(tab)
  tab.click("Undo")
  add_tool_to(tab, "Arm", each("5/8 reamer", "3/8 reamer"))
  expect warned(tab) == ["Arm", "Base"]
  tab.reload()
  expect warned(tab) == ["Arm", "Base"]
  for step in ["Start Arm", "Cancel"] { tab.click(step) }
  expect not saved_in(tab).is_running(11)

  print_sheets(tab)
  tab.click("Tool crib")
  set_field(tab, "T8", "Name", ".625 reamer")
  expect warned(tab).is_empty()
}

fn make_t4_a_saw(tab: BrowserTab) {
  for step in ["Edit Arm", "Remove: T4 · Drill", "Save", "Tool crib", "Edit T4", "Delete"] {
    tab.click(step)
  }

  add_tool_to(tab, "Arm", "T4 Saw")
}

test "a tool that's deleted and made anew is another, until Undo brings back the first" {
  tab = open_shop(probe_shop())
  print_sheets(tab)
  make_t4_a_saw(tab)
  expect warned(tab) == ["Arm"]
  for _ in 0..3 { tab.click("Undo") }
  expect warned(tab).is_empty()
}

// The probe shop's three sheets, as they were saved when only their numbers were remembered.
const old_printouts =
  `"printed":[[11,{"machine":1,"swaps":[{"pocket":3,"removed":9,"loaded":4}],"already_loaded":`
    + `[{"pocket":0,"tool":1}]}],[12,{"machine":1,"swaps":[],"already_loaded":[{"pocket":1,`
    + `"tool":2},{"pocket":2,"tool":3}]}],[13,{"machine":1,"swaps":[{"pocket":1,"removed":2,`
    + `"loaded":5}],"already_loaded":[{"pocket":0,"tool":1}]}]]`

test "the sheets of an old save or backup go by numbers alone until they're printed again" {
  saved = json.encode(probe_shop()).replace(`"printed":[]`, old_printouts)
  is_backup = each(true, false)
  tab = if is_backup { open_tab("/") } else { open_save(saved) }
  if is_backup { restore(tab, saved) }
  tab.reload()
  expect saved_in(tab).printed.size == 3 and warned(tab).is_empty()
  set_field(tab, "Mill", "Pocket 4", "Empty")
  expect warned(tab) == ["Arm"]
  tab.click("Undo")

  make_t4_a_saw(tab)
  expect warned(tab).is_empty()
  print_sheets(tab)
  for _ in 0..3 { tab.click("Undo") }
  expect warned(tab) == ["Arm"]
}

// The probe shop with T3, T2, T1 and T9 in the mill, as the page saved it once all its sheets were
// printed. It has each line both by number and by id.
const printed_save =
  `{"tools":[{"id":51,"number":1,"name":"Face mill"},{"id":52,"number":2,"name":"End mill"},`
    + `{"id":53,"number":3,"name":"Spot drill"},{"id":54,"number":4,"name":"Drill"},{"id":55,`
    + `"number":5,"name":"Tap"},{"id":56,"number":6,"name":"Reamer"},{"id":57,"number":7,`
    + `"name":"Ball mill"},{"id":59,"number":9,"name":"Probe"}],"machines":[{"id":1,"name":"Mill",`
    + `"swap_minutes":10,"pockets":[53,52,51,59],"locked":[],"queue":[{"id":11,"name":"Arm",`
    + `"customer":"","run_minutes":60,"fixture_minutes":0,"due":"2027-03-02","tools":[51,54],`
    + `"is_rush":false},{"id":12,"name":"Base","customer":"","run_minutes":120,"fixture_minutes":0,`
    + `"due":"2027-03-02","tools":[52,53],"is_rush":false},{"id":13,"name":"Clamp","customer":"",`
    + `"run_minutes":120,"fixture_minutes":40,"due":"2027-03-01","tools":[51,55],`
    + `"is_rush":false}]}],"waiting":[{"id":14,"name":"Dowel","customer":"","run_minutes":60,`
    + `"fixture_minutes":0,"due":"2027-03-02","tools":[55,59],"is_rush":false}],`
    + `"shift":{"opens":420,"closes":900,"week":"weekdays","special_days":[]},"hourly_rate":120,`
    + `"latest_stay":1080,"next_id":100,"is_example":false,"printed":[[11,{"machine":1,`
    + `"swaps":[{"pocket":3,"removed":9,"loaded":4}],"already_loaded":[{"pocket":2,"tool":1}],`
    + `"meant":{"swaps":[{"pocket":3,"removed":59,"loaded":54}],"already_loaded":[{"pocket":2,`
    + `"id":51}]}}],[12,{"machine":1,"swaps":[],"already_loaded":[{"pocket":0,"tool":3},`
    + `{"pocket":1,"tool":2}],"meant":{"swaps":[],"already_loaded":[{"pocket":0,"id":53},`
    + `{"pocket":1,"id":52}]}}],[13,{"machine":1,"swaps":[{"pocket":0,"removed":3,"loaded":5}],`
    + `"already_loaded":[{"pocket":2,"tool":1}],"meant":{"swaps":[{"pocket":0,"removed":53,`
    + `"loaded":55}],"already_loaded":[{"pocket":2,"id":51}]}}]],"edition":0}`

test "a save with printed sheets opens with none stale, and a new T number marks just its own" {
  var shop = probe_shop()
  shop.save_machine(1, "Mill", 10, [3, 2, 1, 9].map(number => some(tool_id(number))))
  first = open_shop(shop)
  expect sheets_of(first)[1]
    == "Base: Nothing to load or remove. Already loaded: T2 in pocket 2, T3 in pocket 1."
  print_sheets(first)
  expect saved_in(first) == Shop.read(printed_save)
  first.close()

  tab = open_save(printed_save)
  expect warned(tab).is_empty()
  tab.click("Tool crib")
  set_field(tab, "T3", "Number", "8")
  expect warned(tab) == ["Base", "Clamp"]
}

const refusal = "Arm's sheet has changed since it was printed. Print it again, or press Start."

test "Redo doesn't start a job whose sheet is stale, until that's printed again" {
  tab = open_shop(probe_shop())
  for step in ["Edit Mill", "Pocket 4 Locked", "Save", "Start Arm", "Undo", "Undo"] {
    tab.click(step)
  }

  print_sheets(tab)
  tab.click("Redo")
  expect warned(tab) == ["Arm", "Base"] and not tab.is_visible(refusal)
  before = saved_in(tab)
  if each(true, false) { tab.click("Redo") } else { tab.press("ctrl+shift+z") }
  expect saved_in(tab) == before and not before.is_running(11)
  expect tab.is_visible(refusal) and warned(tab) == ["Arm", "Base"]
  expect before.machines[0].pockets == [1, 2, 3, 9].map(number => some(tool_id(number)))
  expect before.machines[0].locked == [tool_id(9)]

  print_sheets(tab)
  tab.click("Redo")
  expect tab.is_visible("Running Arm") and saved_in(tab).machines[0].pockets[1] == tool_id(4)
  for step in ["Put back Arm", "Undo"] { tab.click(step) }
  expect tab.is_visible("Running Arm") and not tab.is_visible("Start anyway")
}

test "a Redo that's refused loses no step, ahead or behind, and an earlier yes doesn't count" {
  tab = open_stale()
  for step in ["Start Base", "Start anyway", "Done with Base", "Undo", "Undo", "Redo", "Redo"] {
    tab.click(step)
  }

  expect warned(tab) == ["Base"]
  tab.click("Undo")
  expect in_lane(tab, "Waiting") == ["Clamp"] and tab.is_disabled("Undo")
  tab.click("Redo")
  print_sheets(open_tab("/"))
  for _ in 0..2 { tab.click("Redo") }
  expect saved_in(tab).job(11) is none and tab.is_disabled("Redo")
}

test "Redo still brings back a backup in which a job with that id is running" {
  var backup = two_pocket_shop()
  backup.start_next(1, on_january(4, 7))
  tab = open_stale()
  restore(tab, json.encode(backup))
  for step in ["Undo", "Redo"] { tab.click(step) }
  expect tab.is_visible("Running Base")
}
