// Works a shop at random, and keeps each sheet that's printed as a person would, by reading it off
// the screen. It knows nothing of how the page plans, or of what the page saves.
import random
import test_tabs { BrowserTab, css, open_tab, role }
import ./page_steps { enter_tool, in_lane, open_shop, set_field, stale_cards, steps_on_sheet }
import ./rules/job { Job }
import ./rules/machine { Machine }
import ./rules/shop { Shop }
import ./trial { two_pocket_shop }

with test_tabs

const parts: List<Text> = ["Base", "Clamp", "Dowel"]

table Lane | title: Str {
  mill     | "Mill"
  twin     | "Twin"
}

type Step =
  | queue
  | unqueue
  | print_all
  | print_one
  | start
  | put_back
  | finish
  | renumber
  | retool
  | undo
  | redo

// A job that's done is gone, so that's drawn seldom.
const all_steps: List<Step> = [
  :queue, :queue, :queue, :queue, :unqueue, :print_all, :print_all, :print_one, :start, :start,
  :start, :put_back, :put_back, :finish, :renumber, :undo, :undo, :undo, :redo,
]

// These go back and forth over a few changes, and print in between.
const second_thoughts: List<Step> = [
  :retool, :retool, :retool, :print_all, :print_all, :start, :start, :put_back, :undo, :undo, :undo,
  :undo, :redo, :redo,
]

// Which machine a sheet is for, what it says about T numbers and pockets, and which tools had those
// numbers. No two tools here ever have one name, so a name tells which tool it is.
data Paper { lane: Lane, orders: Text, tools: List<Text> }

// Each T number's tool, as the tab that's left on the crib lists them.
fn read_crib(tab: BrowserTab) -> Map<Text, Text> {
  names = tab.texts(css(".crib tbody tr > :nth-child(2)"))
  var crib = Map<Text, Text>()
  for at, code in tab.texts(css(".crib tbody b")) { crib[code] = names[at] }
  crib
}

fn read_sheet(desk: BrowserTab, lane: Lane, part: Str, crib: Map<Text, Text>) -> Paper {
  orders = steps_on_sheet(desk, part)
  Paper { lane, orders, tools: orders.words().list().filter_map(word => copy crib.get(word)) }
}

fn open_sheets(desk: BrowserTab, lane: Lane) -> List<Text> {
  desk.click(role(:tab, lane.title))
  desk.texts(css(".setup-sheet h2"))
}

fn pockets_on_sheet(desk: BrowserTab, part: Str) -> List<Text> {
  desk.texts(css("[aria-label={part}] .code"))
}

// Returns the jobs whose paper is stale, once it has seen that the page warns of just those.
fn check_warnings(
  board: BrowserTab,
  desk: BrowserTab,
  papers: Map<Text, Paper>,
  crib: Map<Text, Text>,
) -> List<Text> {
  var stale = List<Text>()
  for lane in Lane.all {
    _ = open_sheets(desk, lane)
    here = in_lane(board, lane.title).filter(part => {
      papers.get(part) is some(paper) and paper != read_sheet(desk, lane, part, crib)
    })

    expect desk.texts(css(".setup-sheet:has(.stale) h2")) == here
    stale.append(here)
  }

  expect stale_cards(board) == stale and board.count(css(".stale")) == stale.size
  stale
}

fn print(
  desk: BrowserTab,
  lane: Lane,
  only: Str?,
  crib: Map<Text, Text>,
  edit papers: Map<Text, Paper>,
) {
  listed = open_sheets(desk, lane)
  if listed.is_empty() { return }
  if only is some(part) and listed.has(part) { desk.type("Sheets to show", part) }
  for part in desk.texts(css(".setup-sheet h2")) {
    papers[part] = read_sheet(desk, lane, part, crib)
  }

  desk.click("Print")
  desk.type("Sheets to show", "All jobs")
}

fn start(board: BrowserTab, desk: BrowserTab, lane: Lane, is_agreed: Bool, stale: [Text]) {
  if in_lane(board, lane.title, ".start").is_empty() { return }
  part = in_lane(board, lane.title)[0]
  _ = open_sheets(desk, lane)
  pockets = pockets_on_sheet(desk, part)
  board.click("Start {part}")
  expect board.is_visible("Start anyway") == stale.has(part)
  if stale.has(part) {
    expect in_lane(board, lane.title, ".running").is_empty()
    expect board.texts(css("dialog .tool-name b")) == pockets
    board.click(if is_agreed { "Start anyway" } else { "Cancel" })
  }

  expect board.is_visible("Running {part}") == (is_agreed or not stale.has(part))
  expect pockets_on_sheet(desk, part) == pockets
}

fn stop(board: BrowserTab, lane: Lane, how: Str) {
  for part in parts {
    if in_lane(board, lane.title, ".title strong") == ["Running {part}"] {
      board.click("{how} {part}")
    }
  }
}

fn renumber(board: BrowserTab, at: Int, number: Int) {
  board.click("Tool crib")
  set_field(board, board.texts(css(".crib tbody b"))[at], "Number", "{number}")
  board.click("Board")
}

// Changes the job's last tool for a new one, which gets the lowest free number.
fn retool(board: BrowserTab, part: Str, name: Str) {
  board.click("Edit {part}")
  board.press_in("Tools", "backspace")
  enter_tool(board, name)
  board.click("Save")
}

fn walk(take shop: Shop, steps: [Step], seed: Int) {
  var dice = random.new(seed)
  board = open_shop(shop)
  (desk, crib_tab) = (open_tab("/"), open_tab("/"))
  desk.click("Setup sheets")
  crib_tab.click("Tool crib")
  var papers = Map<Text, Paper>(), stale = List<Text>(), times_stale = 0
  for count in 0..60 {
    lane = if dice.below(4) == 0 { Lane.twin } else { Lane.mill }
    part = parts[dice.below(3)]
    step = steps[dice.below(steps.size)]
    match step {
      :queue | :unqueue => if board.is_visible("Edit {part}") {
        set_field(board, part, "Machine", if step == :queue { lane.title } else { "None yet" })
      }
      :print_all => print(desk, lane, none, read_crib(crib_tab), edit papers)
      :print_one => print(desk, lane, part, read_crib(crib_tab), edit papers)
      :start => start(board, desk, lane, dice.below(3) > 0, stale)
      :put_back => stop(board, lane, "Put back")
      :finish => stop(board, lane, "Done with")
      :renumber => renumber(board, dice.below(3), 10 + count)
      :retool => if board.is_visible("Edit {part}") { retool(board, part, "Saw {count}") }
      :undo => if not board.is_disabled("Undo") { board.click("Undo") }
      :redo => if not board.is_disabled("Redo") { board.click("Redo") }
    }

    // Start has its question, and Undo may bring a job back. Nothing else may start a stale one.
    if step != :start and step != :undo {
      expect stale.filter(job => board.is_visible("Running {job}")).is_empty()
    }

    stale = check_warnings(board, desk, papers, read_crib(crib_tab))
    times_stale += stale.size
  }

  expect times_stale > 0
}

fn twin_shop() -> Shop {
  var shop = two_pocket_shop()
  shop.machines.push(Machine(2, "Twin", 10, shop.machines[0].pockets))
  shop.waiting.push(Job { ..shop.waiting[0], id: 13, name: "Dowel", tools: [52, 53] })
  shop
}

// Moving a card takes a real browser, which is slow. So there are a few long walks, and not many
// short ones.
test "a queued job is warned of, and Start asks, just when its paper isn't its sheet" {
  set_time_limit(300s)
  walk(twin_shop(), all_steps, each(1, 2, 3, 4))
}

test "the same holds when tools are made, undone and made again" {
  set_time_limit(300s)
  var shop = twin_shop()
  for job in copy shop.waiting { shop.save_job(job, 1) }
  walk(shop, second_thoughts, each(1, 2))
}
