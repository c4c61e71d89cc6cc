// Works out which tools are meant by what's entered in a job's Tools field.
import text_search
import unicode
import ./shop { CribRefusal, Shop }
import ./tool { Tool, ToolNumber }
import ./tooling { ToolId }

// A `typed` tool is looked up when the job is saved, and joins the crib if it isn't there.
pub type ToolChoice = from_crib(ToolId) | typed(Text)

// What was typed, taken apart. The number may be out of range, and the name may be empty.
data Entry { number: Size?, name: Str }

fn Entry.read(text: Str) -> Entry {
  (code, rest) = unicode.split_prefix_where(text, c => not c.is_space())
  number = number_in(code) else return Entry { number: none, name: text }

  // The page's own lists put a dot between the two, as in "T14 · Reamer".
  name = unicode.trim(rest)
  Entry { number, name: name.strip_prefix("· ") else name }
}

fn number_in(code: Str) -> Size? {
  digits = code.strip_prefix("T") else try code.strip_prefix("t")
  digits.bytes.parse_size_clamped()
}

// The T number that the tool was entered by, if it was.
pub fn ToolChoice.number(self) -> Size? {
  match self {
    :from_crib(_) => none
    :typed(text) => Entry.read(text).number
  }
}

// Returns each chosen tool once, in the order that they were entered, and adds new ones to the
// crib.
pub fn resolve(choices: [ToolChoice], edit shop: Shop) -> List<ToolId> {
  claim every tool in old shop.tools { shop.tools.has(tool) }
  claim if succeeds {
    every choice in choices { is_under_its_number(choice, result, shop.tools) }
  }

  // Tools that have both go first, so that a bare number finds its name and a bare name its number.
  // The other numbers go next, so that a new tool with no number can't be given one of them.
  for choice in choices {
    if choice is :typed(text) and Entry.read(text).is_complete() { _ = choice.resolve(edit shop) }
  }

  for choice in choices {
    if choice.number() is not none { _ = choice.resolve(edit shop) }
  }

  var ids = List<ToolId>()
  for choice in choices {
    id = choice.resolve(edit shop).id
    if not ids.has(id) { ids.push(id) }
  }

  ids
}

// If the tool was entered by a T number, then the crib's tool with that number is among `ids`.
pub spec fn is_under_its_number(choice: ToolChoice, ids: [ToolId], crib: [Tool]) -> Bool {
  number = choice.number() else return true
  any tool in crib { tool.number == number and ids.has(tool.id) }
}

fn Entry.is_complete(self) -> Bool { @number is not none and not @name.is_empty() }

// The tool with this number, or if there's no number, the lowest with this name.
fn Entry.find_in(self, crib: [Tool]) -> Tool? {
  if @number is some(number) { return crib.first_where(tool => tool.number == number) }
  crib.filter(tool => @allows_name(tool.name)).min_by(tool => tool.number)
}

fn Entry.allows_name(self, name: Str) -> Bool {
  @name.is_empty() or text_search.equals_no_case(@name, name)
}

fn ToolChoice.resolve(self, edit shop: Shop) -> Tool {
  match self {
    :from_crib(id) => shop.tool(id) else fail CribRefusal.tool_is_gone
    :typed(text) => Entry.read(text).resolve(edit shop)
  }
}

fn Entry.resolve(self, edit shop: Shop) -> Tool {
  if @find_in(shop.tools) is some(tool) {
    if not @allows_name(tool.name) { fail CribRefusal.number_is_taken(tool) }
    return tool
  }

  number =
    ToolNumber.of(@number else shop.free_tool_number()) else fail CribRefusal.number_is_out_of_range
  shop.add_tool(number, if @name.is_empty() { "Unnamed" } else { @name })
}
