// Works out which tools are meant by what's entered in a job's Tools field.
import json { Json }
import text_search
import unicode
import ./shop { CribRefusal, Shop }
import ./tool { Tool, ToolNumber }
import ./tooling { ToolId }

pub type ToolChoice =
  // It keeps any number that it was entered by, since another tab may renumber the tool.
  | from_crib(id: ToolId, entered_as: Size?)
  // It's looked up when the job is saved, and joins the crib if it isn't there.
  | typed(Text)

pub ToolChoice is Json

// What's wrong with the field's own chips or text. The crib may refuse them too.
pub type ChoiceRefusal =
  | search_was_left(Text)
  | number_is_out_of_range
  | tool_was_renumbered(from: Int, now: Tool)

// What was typed, taken apart. The number may be out of range, and the name may be empty.
data Entry { number: Size?, name: Str }

fn Entry.read(text: Str) -> Entry {
  (code, rest) = unicode.split_prefix_where(text, c => not c.is_space())
  number = number_in(code) else return Entry { number: none, name: text }

  // The page's own lists put a dot between the two, as in "T14 · Reamer".
  name = unicode.trim(rest)
  Entry { number, name: name.strip_prefix("· ") else name }
}

fn number_in(code: Str) -> Size? {
  digits = code.strip_prefix("T") else try code.strip_prefix("t")
  digits.bytes.parse_size_clamped()
}

// Each number in a list such as "T1, T2 T3,". Any other text is one entry.
fn entries_in(text: Str) -> List<Str> {
  if text.is_empty() { return [] }
  parts = unicode.split_where(text, c => c == ',' or c.is_space())
  codes = parts.filter(part => not part.is_empty())
  is_list = not parts[0].is_empty() and codes.all(code => number_in(code) is not none)
  if is_list { codes } else { [text] }
}

// The T number that the tool was entered by, if it was.
pub fn ToolChoice.number(self) -> Size? {
  match self {
    :from_crib(_, entered_as) => entered_as
    :typed(text) => Entry.read(text).number
  }
}

// The list under the field. Its first row is what Enter takes, which is several tools for a list of
// T numbers, and none if there's no text. Each of the other rows is one tool.
pub data ToolList { first_row: List<ToolChoice>, other_rows: List<ToolChoice> }

pub fn ToolList.new(text: Str, chosen: [ToolChoice], crib: [Tool]) -> ToolList {
  claim every entry in entries_in(text) {
    number = Entry.read(entry).number
    if number is not none {
      any it in result.first_row { it.number() == number }
    }
  }

  // Text with a digit may be a size, and a cutter whose size is nearly the same would scrap the
  // part.
  claim if has_digit(text) {
    every choice in result.first_row {
      any entry in entries_in(text) { is_just(entry, choice, crib) }
    }
  }

  // Enter never adds a tool that wasn't asked for, by its number, its name or a part of those.
  claim every choice in result.first_row {
    not text.is_empty() and is_asked_for(choice, text, crib)
  }

  matches = crib
    .filter(tool => text_search.contains(tool.label(), text))
    .map(tool => ToolChoice.from_crib(tool.id, none))
  not_on_job = matches.filter(choice => not choice.is_among(chosen))
  if meant_by(text, chosen, crib) is some(meant) { return ToolList.led_by(meant, not_on_job) }

  prove entries_in(text) == [text]
  new_tool = ToolChoice.typed(text)

  // If every match is on the job, Enter takes one again and doesn't name a new tool after a search.
  rows = (if not_on_job.is_empty() { matches } else { not_on_job }) + [new_tool]
  first = if has_digit(text) { numbered(text, crib) else new_tool } else { rows[0] }
  prove is_asked_for(first, text, crib)
  ToolList.led_by([first], rows)
}

fn ToolList.led_by(first_row: [ToolChoice], rows: [ToolChoice]) -> ToolList {
  ToolList { first_row, other_rows: rows.filter(choice => not choice.is_among(first_row)) }
}

// The crib's tool with this number, if the text is digits alone.
fn numbered(text: Str, crib: [Tool]) -> ToolChoice? {
  number = try text.bytes.parse_size_clamped()
  tool = try crib.first_where(it => it.number == number)
  :from_crib(tool.id, number)
}

// Whether the choice is the entry as it was typed, or a tool whose number or whole name that is.
spec fn is_just(entry: Str, choice: ToolChoice, crib: [Tool]) -> Bool {
  choice == :typed(entry) or any tool in crib {
    choice is :from_crib(id, _)
      and tool.id == id
      and (fits(tool, :typed(entry)) or entry.bytes.parse_size_clamped() == tool.number)
  }
}

spec fn is_asked_for(choice: ToolChoice, text: Str, crib: [Tool]) -> Bool {
  (any entry in entries_in(text) { is_just(entry, choice, crib) })
    or choice == :typed(text)
    or any tool in crib {
      choice == :from_crib(tool.id, none) and text_search.contains(tool.label(), text)
    }
}

fn has_digit(text: Str) -> Bool { text.chars.any(c => unicode.is_digit(c)) }

// The tools that `text` gives by their numbers or a whole name, or none if it may be only a search.
fn meant_by(text: Str, chosen: [ToolChoice], crib: [Tool]) -> List<ToolChoice>? {
  meant = entries_in(text).map(entry => ToolChoice.look_up(entry, crib))
  if meant is [only] and only is :typed(_) and only.number() is none and not only.is_among(chosen) {
    return none
  }

  meant
}

fn ToolChoice.look_up(text: Str, crib: [Tool]) -> ToolChoice {
  claim result == :typed(text) or any tool in crib {
    result is :from_crib(id, _) and tool.id == id and fits(tool, :typed(text))
  }

  entry = Entry.read(text)
  if entry.find_in(crib) is some(tool) and entry.allows_name(tool.name) {
    return :from_crib(tool.id, entry.number)
  }

  :typed(text)
}

// Where a tool was entered twice, keeps the entry that says more, in the place of the first.
pub fn without_repeats(choices: [ToolChoice]) -> List<ToolChoice> {
  claim every choice in choices {
    choice.number() is none or any kept in result { kept.number() == choice.number() }
  }

  var kept = List<ToolChoice>()
  for choice in choices {
    if kept.any(earlier => earlier.covers(choice)) { continue }
    at = kept.find_where(earlier => choice.covers(earlier)) else kept.size
    kept = kept[..at] + [choice] + kept[at..].filter(earlier => not choice.covers(earlier))
  }

  kept
}

pub fn ToolChoice.is_among(self, chosen: [ToolChoice]) -> Bool {
  chosen.any(choice => choice.covers(self) or @covers(choice))
}

// Whether this says all that `other` does, as "T7 Reamer" does for "T07" and for "reamer".
fn ToolChoice.covers(self, other: ToolChoice) -> Bool {
  is_same_tool = match (self, other) {
    (:from_crib(id, _), :from_crib(other_id, _)) => id == other_id
    (:typed(text), :typed(other_text)) => Entry.read(other_text).allows_name(Entry.read(text).name)
    else => false
  }

  is_same_tool and (other.number() is none or other.number() == @number())
}

// Returns each tool that the field shows once, in the order that they were entered, and adds new
// ones to the crib. Text that's still in the field counts as entered, unless it may be a search.
pub fn resolve(chips: [ToolChoice], text: Str, edit shop: Shop) -> List<ToolId> {
  claim every tool in old shop.tools { shop.tools.has(tool) }
  claim if succeeds { has_all_shown(chips, text, result, shop.tools) }

  meant = meant_by(text, chips, shop.tools) else fail ChoiceRefusal.search_was_left(text)
  spec crib = shop.tools
  ids = resolve_each(chips + meant, edit shop)

  // What each entry was looked up as is on the job, and that fits the entry's own text.
  prove every entry in entries_in(text) {
    has_choice(ToolChoice.look_up(entry, crib), ids, shop.tools)
  }

  ids
}

fn resolve_each(choices: [ToolChoice], edit shop: Shop) -> List<ToolId> {
  claim every tool in old shop.tools { shop.tools.has(tool) }
  claim if succeeds {
    every choice in choices { has_choice(choice, result, shop.tools) }
  }

  // Tools that have both go first, so that a bare number finds its name and a bare name its number.
  // The other numbers go next, so that a new tool with no number can't be given one of them.
  for choice in choices {
    if choice is :typed(text) and Entry.read(text).is_complete() { _ = choice.resolve(edit shop) }
  }

  for choice in choices {
    if choice.number() is not none { _ = choice.resolve(edit shop) }
  }

  var ids = List<ToolId>()
  for at, choice in choices {
    invariant every done in choices[..at] { has_choice(done, ids, shop.tools) }

    id = choice.resolve(edit shop).id
    if not ids.has(id) { ids.push(id) }
  }

  ids
}

// Whether `ids` has every tool that the field shows, as a chip or in its text.
pub spec fn has_all_shown(chips: [ToolChoice], text: Str, ids: [ToolId], crib: [Tool]) -> Bool {
  (every chip in chips { has_choice(chip, ids, crib) })
    and every entry in entries_in(text) { has_choice(:typed(entry), ids, crib) }
}

spec fn has_choice(choice: ToolChoice, ids: [ToolId], crib: [Tool]) -> Bool {
  any tool in crib { ids.has(tool.id) and fits(tool, choice) }
}

// Whether the tool has any number and name that were typed, or is the one that was picked.
spec fn fits(tool: Tool, choice: ToolChoice) -> Bool {
  (choice.number() is none or choice.number() == tool.number) and match choice {
    :from_crib(id, _) => tool.id == id
    :typed(text) => {
      name = Entry.read(text).name
      name.is_empty() or name == tool.name or text_search.equals_no_case(name, tool.name)
    }
  }
}

fn Entry.is_complete(self) -> Bool { @number is not none and not @name.is_empty() }

// The tool with this number, or if there's no number, the lowest with this name.
fn Entry.find_in(self, crib: [Tool]) -> Tool? {
  if @number is some(number) { return crib.first_where(tool => tool.number == number) }
  crib.filter(tool => @allows_name(tool.name)).min_by(tool => tool.number)
}

fn Entry.allows_name(self, name: Str) -> Bool {
  @name.is_empty() or text_search.equals_no_case(@name, name)
}

fn ToolChoice.resolve(self, edit shop: Shop) -> Tool {
  claim every tool in old shop.tools { shop.tools.has(tool) }
  claim if succeeds { shop.tools.has(result) and fits(result, self) }

  match self {
    :from_crib(id, entered_as) => {
      tool = shop.tool(id) else fail CribRefusal.tool_is_gone
      if entered_as is some(number) and number != tool.number {
        fail ChoiceRefusal.tool_was_renumbered(number, tool)
      }

      tool
    }
    :typed(text) => Entry.read(text).resolve(edit shop)
  }
}

fn Entry.resolve(self, edit shop: Shop) -> Tool {
  if @find_in(shop.tools) is some(tool) {
    if not @allows_name(tool.name) { fail CribRefusal.number_is_taken(tool) }
    return tool
  }

  number = ToolNumber.of(@number else shop.free_tool_number())
    else fail ChoiceRefusal.number_is_out_of_range
  shop.add_tool(number, if @name.is_empty() { "Unnamed" } else { @name })
}
