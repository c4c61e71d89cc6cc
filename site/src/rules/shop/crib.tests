import ../samples { mill_and_lathe, on_january }

test "a tool stays in the crib while a job needs it or a machine holds it" {
  var shop = mill_and_lathe()
  [_, needed, loaded, spare] = mill_and_lathe().tools else panic("there are four")
  expect shop.remove_tool(needed) fails :tool_is_in_use(_)
  expect shop.remove_tool(loaded) fails :tool_is_in_use(_)
  expect shop.save_tool(Tool { ..spare, number: 2 }) fails :number_is_taken(_)
  shop.remove_tool(spare)
  expect shop.tools.size == 3
}

test "a tool stays in the crib while the running job's sheet says to remove it" {
  var shop = mill_and_lathe()
  shop.remove_job(11)
  shop.start_next(100, on_january(4, 7))
  expect shop.machines[0].pockets == [1, 2]
  expect shop.remove_tool(mill_and_lathe().tools[2]) fails :tool_is_in_use(_)
  shop.remove_job(12)
  expect shop.remove_tool(mill_and_lathe().tools[2]) succeeds
}

test "the crib stays in order of T number, as cards and sheets list it" {
  var shop = mill_and_lathe()
  shop.save_tool(Tool { id: 1, number: 9, name: "Tap" })
  expect shop.tools.map(tool => tool.code()) == ["T2", "T3", "T4", "T9"]
  _ = shop.add_tool(1, "Die")
  expect shop.tools.map(tool => tool.code()) == ["T1", "T2", "T3", "T4", "T9"]
}
