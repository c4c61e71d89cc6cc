test "a T number is T or t and digits, alone or followed by a space and a name" {
  expect Entry.read("T12") == Entry { number: 12, name: "" }
  expect Entry.read("T0000000000000000000000012") == Entry { number: 12, name: "" }
  for text in ["t14  Reamer", "T014 Reamer", "T14\tReamer", "T14\u{a0}Reamer", "T14 · Reamer"] {
    expect Entry.read(text) == Entry { number: 14, name: "Reamer" }
  }
}

test "anything else is a name" {
  text =
    each("T", "T 5", "T-slot cutter", "T-5 Die", "T+5 Die", "T5x", "T1.5 Die", "TT5", "5", "Tap T5")
  expect Entry.read(text) == Entry { number: none, name: text }
}

test "every number reads back as itself" (number: ToolNumber, name: Text) {
  for code in ["T{number}", "t{number}", "T{number.zero_pad(6)}"] {
    expect Entry.read(code).number == number and Entry.read("{code} {name}").number == number
  }
}

test "a list is T numbers with commas or spaces between or after them" {
  text = each("T1,t02", "T1 t02", "T1, t02,", "T1 , t02 ,,", "T1\t\u{a0}t02")
  expect entries_in(text) == ["T1", "t02"]
}

expect entries_in("T99999 ,,") == ["T99999"]
expect entries_in("").is_empty()

test "any other text is one entry" {
  text =
    each("T9 Torx T25", "T1, T2 Drill", "T1 · T2", "T1T2", "T1; T2", "T1, 2", "T1, T", ", T1", ",")
  expect entries_in(text) == [text]
}
