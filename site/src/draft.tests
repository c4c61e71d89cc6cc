import ./rules/samples { january, job_with }
import ./tool_model { BadNumber, Name, Session, Spelling, outcome }
import ./trial { shop_with }

fn draft_with(texts: [Text]) -> JobDraft {
  tools = texts.map(text => ToolChoice.typed(text))
  JobDraft { name: "Hub", hours: 1, due: january(29), tools }
}

test "a job is saved with the tools that the model gives it" (session: Session) {
  var shop = session.shop()
  draft = draft_with(session.one_by_one().map(entry => entry.text()))
  if session.expected() is some(expected) {
    id = draft.save_in(edit shop)
    expect outcome(shop, id) == expected and shop.is_consistent()
  } else {
    expect draft.save_in(edit shop) fails Problem { .. }
  }
}

test "the last entry gives the same job if it's left in the field, unless it's a search" (
  session: Session,
) {
  var shop = session.shop()
  earlier = Session { ..session, entries: session.entries[..max(session.entries.size - 1, 0)] }
  draft = JobDraft {
    ..draft_with(earlier.searched().one_by_one().map(entry => entry.text())),
    tool_text: " {session.entries.last()?.text() else ""} ",
  }

  if session.last_search() is some(text) {
    expect draft.save_in(edit shop) fails Problem {
      message: "\"{text}\" is still in Tools. Choose a tool for it, or clear it.",
    }
  } else if session.searched().expected() is some(expected) {
    id = draft.save_in(edit shop)
    expect outcome(shop, id) == expected
  } else {
    expect draft.save_in(edit shop) fails Problem { .. }
  }
}

test "a bare name means the crib's tool, though a new one on the form has that name too" {
  var shop = shop_with([(1, "Drill")])
  id = draft_with(["T2 Drill", "drill"]).save_in(edit shop)
  expect outcome(shop, id)?.job == [2, 1]
}

test "a number that's out of range is refused, however it's written" (
  number: BadNumber,
  spelling: Spelling,
  name: Name?,
) {
  var shop = Shop.empty()
  text = spelling.code(number.digits) + if name is some(it) { " {it.words}" } else { "" }
  expect draft_with(["Saw", text]).save_in(edit shop) fails Problem {
    message: "A tool's number is from 1 to 99999.",
  }
}

test "a job's form saves it as it was, however short or long its run" {
  minutes: Minutes = each(1, 59, 60, 61, 600_000)
  saved = Job {
    ..job_with(7, [51]),
    customer: "Kohl",
    run_minutes: minutes,
    fixture_minutes: 5,
    is_rush: true,
  }

  var shop = shop_with([(1, "Drill")])
  shop.save_job(saved, 1)
  before = copy shop
  expect JobDraft.of(saved, 1).save_in(edit shop) == 7 and shop == before
}
