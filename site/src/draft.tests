import ./rules/samples { january }
import ./tool_model { BadNumber, Name, Session, Spelling, outcome }

fn draft_with(texts: [Text]) -> JobDraft {
  tools = texts.map(text => ToolChoice.typed(text))
  JobDraft { name: "Hub", hours: 1, due: january(29), tools }
}

test "a job is saved with the tools that the model gives it" (session: Session) {
  var shop = session.shop()
  draft = draft_with(session.one_by_one().map(entry => entry.text()))
  if session.expected() is some(expected) {
    id = draft.save_in(edit shop)
    expect outcome(shop, id) == expected and shop.is_consistent()
  } else {
    expect draft.save_in(edit shop) fails Problem { .. }
  }
}

test "a number that's out of range is refused, however it's written" (
  number: BadNumber,
  spelling: Spelling,
  name: Name?,
) {
  var shop = Shop.empty()
  text = spelling.code(number.digits) + if name is some(it) { " {it.words}" } else { "" }
  expect draft_with(["Saw", text]).save_in(edit shop) fails Problem {
    message: "A tool's number is from 1 to 99999.",
  }
}
