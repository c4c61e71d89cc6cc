// Typing a job's tools into its form, with Enter after each or with text left in the field.
import test_tabs { BrowserTab, css, open_tab, role }
import ../page_steps { add_job, fill_in_job, in_lane, open_shop, saved_in, set_field }
import ../rules/shop { Shop }
import ../tool_model { Session, outcome }
import ../trial { probe_shop, shop_with, tool_id }

with test_tabs

fn stocked_shop() -> Shop {
  shop_with(
    [(1, "Face mill"), (2, "End mill"), (3, "Spot drill"), (4, "Drill"), (50, "Tap")],
    loaded: [1, 2],
  )
}

// Opens the shop, with a new job called Hub filled in and not yet saved.
fn open_hub(shop: Shop, tools: [Text]) -> BrowserTab {
  tab = open_shop(shop)
  fill_in_job(tab, "Hub", tools)
  tab
}

fn save_job(shop: Shop, tools: [Text]) -> BrowserTab {
  tab = open_shop(shop)
  add_job(tab, "Hub", tools)
  tab
}

// Enters `tools`, and saves the job with `left` still in the field.
fn save_leaving(shop: Shop, tools: [Text], left: Str) -> BrowserTab {
  tab = open_hub(shop, tools)
  tab.type("Tools", left)
  tab.click("Save")
  tab
}

// The list's rows for this text. Enter would take the first.
fn rows_for(tab: BrowserTab, text: Str) -> List<Text> {
  tab.type("Tools", text)
  tab.texts(css("[role=option]"))
}

fn chips(tab: BrowserTab) -> List<Text> { tab.texts(css(".tool-picker .chip")) }

// The tools and the setup that the job's card shows.
fn card(tab: BrowserTab) -> List<Text> { in_lane(tab, "Mill", ":is(.tool, .setup)") }

// Each tool in the crib, with where it's loaded and how many jobs need it.
fn crib(tab: BrowserTab) -> List<Text> {
  tab.click("Tool crib")
  tab.texts(css(".crib tbody tr"))
}

test "a number alone makes an unnamed tool with that number" {
  tab = save_job(shop_with([]), ["T12", "T5", "T2"])
  expect card(tab) == ["+T2", "+T5", "+T12", "Setup 30m · 3 swaps"]
  expect crib(tab) == ["T2 Unnamed 1", "T5 Unnamed 1", "T12 Unnamed 1"]
  tab.click(role(:tab, "Setup sheets"))
  expect tab.texts(css("[aria-label=Hub] li")) == [
    "Pocket 1 Empty Load T12 Unnamed",
    "Pocket 2 Empty Load T5 Unnamed",
    "Pocket 3 Empty Load T2 Unnamed",
  ]
}

test "leading zeros and the T's case don't count" {
  tab = save_job(stocked_shop(), ["T01", "t02"])
  expect card(tab) == ["T1", "T2", "Setup 0m · 0 swaps"]
  expect crib(tab).size == 5
}

test "a number with its own name is the crib's tool" {
  tab = save_job(stocked_shop(), ["T1 face mill", "T01"])
  expect card(tab) == ["T1", "Setup 0m · 0 swaps"]
  expect crib(tab)
    == ["T1 Face mill Mill 1", "T2 End mill Mill 0", "T3 Spot drill 0", "T4 Drill 0", "T50 Tap 0"]
}

test "a tool with no number leaves alone the numbers that come later on the form" {
  tab = save_job(shop_with([]), ["Saw", "T1 Die", "T-slot cutter"])
  expect crib(tab) == ["T1 Die 1", "T2 Saw 1", "T3 T-slot cutter 1"]
}

test "a new tool that's entered twice is made once, with the name that it was given" {
  tab = save_job(shop_with([]), ["T7", "T07 Reamer"])
  expect card(tab) == ["+T7", "Setup 10m · 1 swap"]
  expect crib(tab) == ["T7 Reamer 1"]
}

test "a number that has another name or is out of range is refused, and nothing is saved" {
  (text, reason) = each(
    ("T1 Reamer", "T1 is already the Face mill."),
    ("T0 Probe", "A tool's number is from 1 to 99999."),
    ("T100000", "A tool's number is from 1 to 99999."),
    ("T18446744073709551617", "A tool's number is from 1 to 99999."),
  )
  tab = save_job(stocked_shop(), ["Saw", text])
  expect tab.texts(css("form .alert")) == [reason]
  tab.click("Cancel")
  expect in_lane(tab, "Mill").is_empty() and crib(tab).size == 5
}

test "Enter takes the number that was typed, and not one that begins the same way" {
  tab = save_job(shop_with([(12, "Tap")]), ["T1"])
  expect crib(tab) == ["T1 Unnamed 1", "T12 Tap 0"]
}

test "partial matches stay in the list, behind the tool that's meant" {
  tab = open_hub(stocked_shop(), [])
  expect rows_for(tab, "drill") == ["T4 · Drill", "T3 · Spot drill"]
  expect rows_for(tab, "mill") == ["T1 · Face mill", "T2 · End mill", "New: mill"]
  expect rows_for(tab, "T5") == ["New: T5", "T50 · Tap"]
  tab.press("enter")
  tab.click("Save")
  expect card(tab) == ["+T5", "Setup 10m · 1 swap"]
  expect crib(tab)[4..] == ["T5 Unnamed 1", "T50 Tap 0"]
}

test "Enter takes a whole name ahead of a partial match, and still finds part of a name" {
  tab = save_job(stocked_shop(), ["drill", "face"])
  expect card(tab) == ["T1", "+T4", "Setup 10m · 1 swap"]
  expect crib(tab).size == 5
}

fn sizes_shop() -> Shop {
  shop_with([(1, "1-1/2 end mill"), (2, `15/16" drill`), (3, "Drill #29"), (4, "Face mill")])
}

test "Enter doesn't take a cutter of another size" {
  tab = save_job(sizes_shop(), [`5/16" drill`, "1/2 end mill", "Drill #2"])
  expect card(tab) == ["+T5", "+T6", "+T7", "Setup 30m · 3 swaps"]
  expect crib(tab)[4..] == [`T5 5/16" drill 1`, "T6 1/2 end mill 1", "T7 Drill #2 1"]
}

test "Enter still takes a whole name, part of one that has no digit typed, or a number" {
  tab = save_job(sizes_shop(), ["drill #29", "face", "2"])
  expect card(tab) == ["+T2", "+T3", "+T4", "Setup 30m · 3 swaps"]
  expect crib(tab).size == 4
}

test "a near size is listed below the new tool, and can be chosen" {
  tab = open_hub(sizes_shop(), [])
  expect rows_for(tab, "15/16") == ["New: 15/16", `T2 · 15/16" drill`]
  tab.click(role(:option, `T2 · 15/16" drill`))
  expect rows_for(tab, "15/16") == ["New: 15/16", `T2 · 15/16" drill (already on the job)`]
  tab.type("Tools", "")
  tab.click("Save")
  expect card(tab) == ["+T2", "Setup 10m · 1 swap"]
}

test "digits alone are a whole name, or else a number in the crib, or else a new name" {
  tab = open_hub(shop_with([(1, "3"), (2, "Tap"), (3, "Drill #29")]), [])
  expect rows_for(tab, "3") == ["T1 · 3", "T3 · Drill #29"]
  expect rows_for(tab, "2") == ["T2 · Tap", "T3 · Drill #29", "New: 2"]
  expect rows_for(tab, "002") == ["T2 · Tap", "New: 002"]
  expect rows_for(tab, "29") == ["New: 29", "T3 · Drill #29"]
}

test "entering a tool again doesn't take the next one in the list" {
  texts: List<Text> =
    each(["T1", "T1"], ["T1", "drill"], ["drill", "Drill"], ["T01 Drill", "T1 · Drill"])
  tab = save_job(shop_with([(1, "Drill"), (12, "Spot drill")]), texts)
  expect card(tab) == ["+T1", "Setup 10m · 1 swap"]
}

test "a tool that's on the job is marked in the list, and its chip isn't doubled" {
  tab = open_hub(stocked_shop(), ["T7", "face", "Saw", "T07 Reamer", "T1", "reamer", "SAW", "face"])
  expect chips(tab) == ["New: T07 Reamer ×", "T1 · Face mill ×", "New: Saw ×"]
  expect rows_for(tab, "T1") == ["T1 · Face mill (already on the job)"]
  expect rows_for(tab, "face") == ["T1 · Face mill (already on the job)", "New: face"]
  expect rows_for(tab, "mill") == ["T2 · End mill", "New: mill"]
  expect rows_for(tab, "") == ["T2 · End mill", "T3 · Spot drill", "T4 · Drill", "T50 · Tap"]
}

test "a chip that's removed takes its tool off the job, however often it was entered" {
  tab = open_hub(stocked_shop(), ["T4", "T1", "drill", "T04 Drill"])
  tab.click("Remove: T4 · Drill")
  tab.click("Save")
  expect card(tab) == ["T1", "Setup 0m · 0 swaps"]
}

test "a pasted list gives the job each of its tools" {
  tab = open_hub(stocked_shop(), [])
  tab.paste("Tools", "T1, T2, T3")
  tab.press("enter")
  expect chips(tab) == ["T1 · Face mill ×", "T2 · End mill ×", "T3 · Spot drill ×"]
  tab.click("Save")
  expect card(tab) == ["T1", "T2", "+T3", "Setup 10m · 1 swap"]
  expect crib(tab).size == 5
}

test "a list is one row, which says what each of its numbers is" {
  tab = open_hub(stocked_shop(), ["T1"])
  expect rows_for(tab, "T4 T1 T9 t04")
    == ["T4 · Drill, T1 · Face mill (already on the job), New: T9"]
}

test "a long list's row fits a phone" {
  tab = open_hub(stocked_shop(), [])
  tab.resize(390, 800)
  tab.type("Tools", "T1, T2, T3, T4, T9, T50, T12, T13")
  box = tab.bounding_box(css("[role=option]"))
  expect box.x >= 0.0 and box.x + box.width <= 390.0
  expect not tab.overflows_horizontally(css("[role=option]"))
}

test "each tool of a list can be removed alone" {
  tab = open_hub(stocked_shop(), ["T1, T2, T3"])
  tab.click("Remove: T2 · End mill")
  expect chips(tab) == ["T1 · Face mill ×", "T3 · Spot drill ×"]
  tab.click("Remove: T3 · Spot drill")
  tab.click("Save")
  expect card(tab) == ["T1", "Setup 0m · 0 swaps"]
}

test "a list with only spaces in it isn't taken for a number and a name" {
  tab = save_job(shop_with([]), ["T12 T5 T2"])
  expect crib(tab) == ["T2 Unnamed 1", "T5 Unnamed 1", "T12 Unnamed 1"]
}

test "a list may repeat a number, make a tool and end in a comma" {
  tab = save_job(stocked_shop(), ["t04,T4, T9,"])
  expect card(tab) == ["+T4", "+T9", "Setup 20m · 2 swaps"]
  expect crib(tab)[3..] == ["T4 Drill 1", "T9 Unnamed 1", "T50 Tap 0"]
}

test "text that has more than T numbers in it is one tool" {
  tab = save_job(shop_with([]), ["T9 Torx T25", "T7, T8 Tap"])
  expect crib(tab) == ["T1 T7, T8 Tap 1", "T9 Torx T25 1"]
}

test "a number or a whole name that's left in the field is on the job" {
  tab = open_hub(stocked_shop(), ["T1"])
  tab.type("Tools", each("T4", "drill", " t04 DRILL ", "T4 · Drill"))
  tab.press("tab")
  tab.click("Save")
  expect card(tab) == ["T1", "+T4", "Setup 10m · 1 swap"]
}

test "a new tool that's left in the field is made, and one Undo removes it with the job" {
  tab = save_leaving(stocked_shop(), [], "T9 Torx T25")
  expect card(tab) == ["+T9", "Setup 10m · 1 swap"]
  expect crib(tab)[3..] == ["T4 Drill 0", "T9 Torx T25 1", "T50 Tap 0"]
  tab.click("Undo")
  expect crib(tab)[3..] == ["T4 Drill 0", "T50 Tap 0"]
  tab.click("Board")
  expect in_lane(tab, "Mill").is_empty()
}

test "a search that's left in the field is refused, and spaces aren't" {
  tab = save_leaving(stocked_shop(), ["Saw"], "mill")
  expect tab.texts(css("form .alert"))
    == [`"mill" is still in Tools. Choose a tool for it, or clear it.`]
  expect saved_in(tab) == stocked_shop()
  expect chips(tab) == ["New: Saw ×"] and tab.value("Tools") == "mill"

  tab.type("Tools", "  ")
  tab.click("Save")
  expect card(tab) == ["+T5", "Setup 10m · 1 swap"]
  expect crib(tab)[4..] == ["T5 Saw 1", "T50 Tap 0"]
}

test "nothing is guessed from a single match, a new name or a list with a name in it" {
  text = each("face", "Reamer", "rea", "T1, T2 End mill", ",", "2", "5/16 drill")
  tab = save_leaving(stocked_shop(), ["T7 Big reamer"], " {text} ")
  expect tab.texts(css("form .alert"))
    == ["\"{text}\" is still in Tools. Choose a tool for it, or clear it."]
}

test "text that's left in the field gets the usual refusals, and stays there" {
  (text, reason) = each(
    ("T1 Reamer", "T1 is already the Face mill."),
    ("T7, T0", "A tool's number is from 1 to 99999."),
    (
      "T1 T2 T3 T4 T5 T6 T7 T8 T9 T10 T11",
      "Hub needs 11 tools at once, and this machine holds only 10.",
    ),
  )
  tab = save_leaving(stocked_shop(), [], text)
  expect tab.texts(css("form .alert")) == [reason]
  expect saved_in(tab) == stocked_shop()
  expect chips(tab).is_empty() and tab.value("Tools") == text
}

test "a list that's left in the field is loaded in its order" {
  tab = save_leaving(shop_with([]), [], "T12 T5 T2")
  expect card(tab) == ["+T2", "+T5", "+T12", "Setup 30m · 3 swaps"]
  expect crib(tab) == ["T2 Unnamed 1", "T5 Unnamed 1", "T12 Unnamed 1"]
  tab.click(role(:tab, "Setup sheets"))
  expect tab.texts(css("[aria-label=Hub] li")) == [
    "Pocket 1 Empty Load T12 Unnamed",
    "Pocket 2 Empty Load T5 Unnamed",
    "Pocket 3 Empty Load T2 Unnamed",
  ]
}

test "text that's left in the field is one tool with the chip that it names" {
  (entered, left) = each(("T7 Reamer", "REAMER"), ("reamer", "T7 Reamer"), ("T7", "T7 Reamer"))
  tab = save_leaving(shop_with([]), [entered], left)
  expect crib(tab) == ["T7 Reamer 1"]
}

test "an Unnamed tool in the crib isn't renamed, whether its name is entered or left" {
  (entered, left) = each(("T7 Reamer", ""), ("T7", "T7 Reamer"))
  tab = save_leaving(shop_with([(7, "Unnamed")]), [entered], left)
  expect tab.texts(css("form .alert")) == ["T7 is already the Unnamed."]
}

test "text that's left in an edited job is dropped by Cancel, and kept by Save" {
  tab = save_leaving(stocked_shop(), ["T1"], "T4")
  tab.click("Edit Hub")
  tab.type("Tools", "T50")
  tab.click("Cancel")
  expect card(tab) == ["T1", "+T4", "Setup 10m · 1 swap"]

  tab.click("Edit Hub")
  expect chips(tab) == ["T1 · Face mill ×", "T4 · Drill ×"] and tab.value("Tools") == ""
  tab.type("Tools", "T50")
  tab.click("Save")
  expect card(tab) == ["T1", "+T4", "+T50", "Setup 20m · 2 swaps"]
}

test "text stays in the field when a chip is removed, and counts when Enter sends the form" {
  tab = open_hub(stocked_shop(), ["T1", "T2"])
  tab.type("Tools", "T4")
  tab.press("escape")
  tab.click("Remove: T2 · End mill")
  tab.press_in("Tools", "enter")
  expect card(tab) == ["T1", "+T4", "Setup 10m · 1 swap"]
}

test "a rush job is priced with the tools that are left in the field" {
  tab = open_hub(stocked_shop(), [])
  tab.type("Machine", "None yet")
  tab.click("Rush")
  tab.type("Tools", "T1, T3, T4")
  tab.click("Save and price it")
  expect tab.texts(css(".breakdown li")) == ["+1h Run", "+20m 2 swaps for its own tools"]
}

fn renumber_in_another_tab(from: Int, to: Int) {
  other = open_tab("/")
  other.click("Tool crib")
  set_field(other, "T{from}", "Number", "{to}")
}

test "a tool that was entered by its number isn't saved under one that another tab gave it" {
  texts: List<Text> =
    each(["T4"], ["4"], ["drill", "T04 Drill"], ["T4", "drill"], ["drill", "T1, T4"])
  tab = open_hub(stocked_shop(), texts)
  renumber_in_another_tab(4, 40)
  tab.click("Save")
  expect tab.texts(css("form .alert"))
    == ["T4 has become T40 since you entered it. Remove it, and enter the one you want."]
}

test "a tool that was entered by its name follows its new number" {
  tab = open_hub(stocked_shop(), ["drill"])
  renumber_in_another_tab(4, 40)
  tab.click("Save")
  expect card(tab) == ["+T40", "Setup 10m · 1 swap"]
}

test "tools that another tab has just made aren't made again" {
  tab = open_hub(stocked_shop(), ["saw", "T7"])
  other = open_tab("/")
  other.click("Tool crib")
  for (number, name) in [("7", "Reamer"), ("9", "Saw")] {
    other.click("Add tool")
    other.type("Number", number)
    other.type("Name", name)
    other.click("Save")
  }

  tab.click("Save")
  expect crib(tab)[4..] == ["T7 Reamer 1", "T9 Saw 1", "T50 Tap 0"]
}

test "a saved tool whose name looks like a number keeps both, and isn't taken for that number" {
  tab = save_job(shop_with([(1, "T12"), (2, "T5")]), ["T12", "T2"])
  expect crib(tab) == ["T1 T12 0", "T2 T5 1", "T12 Unnamed 1"]
}

fn edit_base() -> BrowserTab {
  tab = open_shop(probe_shop())
  for step in ["Edit Base", "Tools"] { tab.click(step) }
  tab
}

// Base's tools, once its form has been saved by Enter or by its button.
fn save_base(tab: BrowserTab) -> List<Int> {
  if tab.is_visible("Save") { tab.click("Save") }
  expect not tab.is_visible("Save")
  saved_in(tab).job(12)?.tools else panic("Base is still there")
}

test "Enter adds no tool while Tools has no text, or only spaces" {
  keys: List<Text> = each(
    [],
    ["space"],
    ["x", "backspace"],
    ["l", "down", "backspace"],
    ["escape", "space", "space"],
  )
  tab = edit_base()
  for key in keys { tab.press(key) }
  for _ in 0..2 {
    if tab.is_visible("Save") { tab.press("enter") }
  }

  expect save_base(tab) == [2, 3].map(tool_id)
}

test "with no text, a tool can still be chosen by the arrow keys or by a click" {
  tab = edit_base()
  if each(true, false) {
    for key in ["down", "down", "enter"] { tab.press(key) }
  } else {
    tab.click(role(:option, "T4 · Drill"))
  }

  tab.press("enter")
  expect save_base(tab) == [2, 3, 4].map(tool_id)
}

test "whatever is typed, the page gives the job the tools that the model does" (
  session: Session,
  is_last_entered: Bool,
) {
  set_time_limit(120s)
  var texts = session.entries.map(entry => entry.text())
  left: Text = if is_last_entered { "" } else { texts.pop() else "" }
  tab = open_hub(session.shop(), texts)
  if not left.is_empty() {
    tab.type("Tools", left)
    tab.press("tab")
  }

  tab.click("Save")
  search = if is_last_entered { none } else { session.last_search() }
  if search is none and session.searched().expected() is some(expected) {
    saved = saved_in(tab)
    found = outcome(saved, saved.jobs()[0].id) else panic("it has that job")
    expect found.crib == expected.crib and found.job.sorted() == expected.job.sorted()
  } else {
    reason = if search is some(text) { "\"{text}\" is still in Tools." } else { "is already the" }
    expect tab.has_text(css("form .alert"), reason) and tab.value("Tools") == left
    tab.click("Cancel")
    expect tab.is_disabled("Undo")
  }
}
