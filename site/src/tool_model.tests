// A plain model of what the Tools field should do, for tests that draw what's typed into it. The
// text is built from an entry's parts, so the model never has to read any.
import unicode
import ./rules/job { JobId }
import ./rules/shop { Shop }
import ./rules/tool { ToolNumber }
import ./trial { shop_with }

// There are few of each, so that entries often meet. Some are part of others.
pub table Number | value: Int {
  one            | 1
  two            | 2
  three          | 3
  twelve         | 12
  last           | 99_999
}

pub table BadNumber | digits: Str {
  zero              | "0"
  next              | "100000"
  huge              | "18446744073709551617"
}

// `digits` is the number that a name of digits alone stands for.
pub table Name | words: Str      | has_digit: Bool | digits: Int? {
  drill        | "Drill"         | false           | none
  spot         | "Spot drill"    | false           | none
  slot         | "T-slot cutter" | false           | none
  cutter       | "T2x Fräser"    | true            | none
  small        | "5/16 drill"    | true            | none
  large        | "15/16 drill"   | true            | none
  one          | "1"             | true            | 1
  twelve       | "012"           | true            | 12
}

pub type Spelling = plain | lower | padded | shouted

pub table Gap | text: Str {
  comma       | ","
  space       | " "
  both        | ", "
  loose       | " ,,\u{a0}\t"
}

// Each number has a gap after it, though the last one's may be left off.
pub data Numbers { items: List<(Number, Spelling, Gap)>, has_last_gap: Bool }
  where 1 <= items.size <= 4

pub type Entry =
  | number(Number, Spelling)
  | name(Name, Spelling)
  | both(Number, Name, Spelling)
  | list(Numbers)

pub data Session { crib: List<(Number, Name)>, entries: List<Entry> } where entries.size <= 8

// The numbers of the job's tools, in the order that they were entered, and the whole crib.
pub data Outcome { job: List<Int>, crib: List<(Int, Text)> }

pub fn Spelling.code(self, digits: Str) -> Text {
  match self {
    :plain | :shouted => "T{digits}"
    :lower => "t{digits}"
    :padded => "T00{digits}"
  }
}

fn Spelling.words(self, name: Name) -> Text {
  match self {
    :plain | :padded => name.words
    :lower => unicode.lower(name.words)
    :shouted => unicode.upper(name.words)
  }
}

pub fn Entry.text(self) -> Text {
  match self {
    :number(number, spelling) => spelling.code("{number.value}")
    :name(name, spelling) => spelling.words(name)
    :both(number, name, spelling) => "{spelling.code("{number.value}")} {spelling.words(name)}"
    :list(numbers) => numbers.text()
  }
}

fn Numbers.text(self) -> Text {
  var text = ""
  for at, (number, spelling, gap) in @items {
    text.add(spelling.code("{number.value}"))
    if at < @items.size - 1 or @has_last_gap { text.add(gap.text) }
  }

  text
}

// The entries, with each list's numbers in its place.
pub fn Session.one_by_one(self) -> List<Entry> { @entries.flat_map(entry => entry.one_by_one()) }

fn Entry.one_by_one(self) -> List<Entry> {
  :list(numbers) = self else return [self]
  numbers.items.map(((number, spelling, _)) => Entry.number(number, spelling))
}

// Its crib is in no order, as a backup's may be.
pub fn Session.shop(self) -> Shop {
  shop_with(@stock().map((number, name) => (ToolNumber(number), name)))
}

fn Session.stock(self) -> Map<Int, Text> {
  Map.of(@crib, ((number, name)) => (number.value, Text(name.words)))
}

fn lowest_called(crib: Map<Int, Text>, name: Name) -> Int? {
  crib.filter((_, it) => unicode.lower(it) == unicode.lower(name.words)).keys().min()
}

// The same session, once Enter has turned each name that it finds in the crib into that tool's
// number. If no tool in the crib or on the form has the whole name, digits alone are a number, and
// text with no digit may be part of a name.
pub fn Session.searched(self) -> Session {
  crib = @stock()
  var entries = List<Entry>()
  for entry in @entries {
    var found: Int? = none
    if entry is :name(name, _) {
      found = lowest_called(crib, name)
      if found is none and not entries.any(earlier => earlier.given_name() == name) {
        partial =
          crib.filter((_, it) => unicode.lower(it).contains(unicode.lower(name.words))).keys()
        unused = partial.first_where(it => not entries.any(earlier => earlier.gives_number(it)))
        numbered = crib.keys().first_where(it => it == name.digits)
        found = if name.has_digit { numbered } else { unused else partial.first() }
      }
    }

    number = Number.all.first_where(it => it.value == found)
    entries.push(if number is some(it) { :number(it, :plain) } else { entry })
  }

  Session { ..self, entries }
}

// The last entry, if it's a name that's neither in the crib nor on the form. It can't be saved
// without Enter.
pub fn Session.last_search(self) -> Text? {
  last = try @entries.last()
  :name(name, _) = last else return none
  earlier = Session { ..self, entries: @entries[..@entries.size - 1] }.searched().entries
  is_on_form = earlier.any(entry => entry.given_name() == name)
  if is_on_form or lowest_called(@stock(), name) is not none { none } else { last.text() }
}

fn Entry.given_name(self) -> Name? {
  if self is :name(it, _) | :both(_, it, _) { it } else { none }
}

fn Entry.gives_number(self, number: Int) -> Bool {
  @one_by_one().any(entry => entry is :number(it, _) | :both(it, _, _) and it.value == number)
}

// This is none if the job should be refused.
pub fn Session.expected(self) -> Outcome? {
  entries = @one_by_one()
  var crib = @stock()
  for entry in entries {
    :both(number, name, spelling) = entry else continue
    known = crib.get_or_insert(number.value, spelling.words(name))
    if unicode.lower(known) != unicode.lower(name.words) { return none }
  }

  for entry in entries {
    if entry is :number(number, _) and not crib.has(number.value) { crib[number.value] = "Unnamed" }
  }

  var job = List<Int>()
  for entry in entries {
    number = match entry {
      :number(it, _) | :both(it, _, _) => it.value
      :name(name, spelling) => {
        var free = 1
        while crib.has(free) { free += 1 }
        found = lowest_called(crib, name) else free
        if found == free { crib[free] = spelling.words(name) }
        found
      }
      :list(_) => panic("lists have been taken apart")
    }

    if not job.has(number) { job.push(number) }
  }

  Outcome { job, crib: crib.map((number, name) => (number, name)).sorted() }
}

pub fn outcome(shop: Shop, id: JobId) -> Outcome? {
  job = try shop.job(id)
  Outcome {
    job: job.tools.map(tool => Int(shop.tool(tool)?.number else panic("it's in the crib"))),
    crib: shop.tools.map(tool => (Int(tool.number), tool.name)).sorted(),
  }
}
