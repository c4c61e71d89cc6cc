import ./samples { job_with, mill_with, on_january }

test "a job can use every pocket, and no more" {
  var mill = mill_with([none, none], [job_with(1, [1, 2])])
  expect mill.insert(0, job_with(2, [1, 2, 3])) fails :too_many_tools("Job 2", 3, 2)
  expect mill.set_pockets([1]) fails :too_many_tools("Job 1", 2, 1)
  expect mill.set_pockets([1, 1]) fails :tool_in_two_pockets
}

test "starting a job loads its tools, which stay in until it's done" {
  var mill = mill_with([1, 2], [job_with(1, [3]), job_with(2, [1])])
  mill.start_next(on_january(4, 7))
  expect mill.pockets == [1, 3]
  expect mill.set_pockets([1, 2]) fails :tool_is_cutting("Job 1")

  mill.start_next(on_january(4, 8))
  expect mill.queue.size == 1

  mill.remove(1)
  expect mill.running is none and mill.pockets == [1, 3]
}

test "a saved machine that breaks the rules isn't loaded" {
  saved = json.encode(mill_with([1, 2], [job_with(1, [3, 4])]))
  expect json.try_decode<Machine>(saved) is not none
  expect json.try_decode<Machine>(saved.replace("[1,2]", "[1,1]")) is none
  expect json.try_decode<Machine>(saved.replace("[3,4]", "[3,4,5]")) is none
}

test "a saved job that was started on an impossible day isn't loaded" {
  var mill = mill_with([1], [job_with(1, [1])])
  mill.start_next(WallTime { day: 20_822, minute: 0 })
  expect json.try_decode<Machine>(json.encode(mill)) == mill
  expect json.try_decode<Machine>(json.encode(mill).replace("20822", "20822000")) is none
}

test "a locked tool takes up a pocket, and only one if the job lists it too" {
  var mill = mill_with([1, 2, 9], [job_with(1, [3, 4, 9])], locked: [9])
  expect mill.insert(0, job_with(2, [3, 4, 5])) fails :too_few_unlocked("Job 2", 3, 2)
  expect mill.insert(0, job_with(2, [3, 4, 5, 9])) fails :too_many_tools("Job 2", 4, 3)
  expect mill.set_pockets([1, 2, 9], locked: [2, 9]) fails :too_few_unlocked("Job 1", 2, 1)
  expect mill.locked == [9]
}

test "with every pocket locked, only jobs that need no other tools fit" {
  mill = mill_with([1, 2], [], locked: [1, 2])
  expect mill.fits(job_with(1, [])) and mill.fits(job_with(1, [2, 1]))
  expect not mill.fits(job_with(1, [3]))
}

test "starting a job leaves a locked tool in its pocket, though nothing will ever need it" {
  var mill =
    mill_with([9, 1, 2], [job_with(1, [3]), job_with(2, [1]), job_with(3, [2])], locked: [9])
  mill.start_next(on_january(4, 7))
  expect mill.pockets == [9, 1, 3] and mill.locked == [9]
}

test "an old save has no locks, and one whose locks can't hold isn't loaded" {
  saved = json.encode(mill_with([1, 2], [job_with(1, [3])], locked: [2]))
  expect json.try_decode<Machine>(saved)?.locked == [2]
  expect json.try_decode<Machine>(saved.replace(`"locked":[2],`, ""))?.locked == []
  expect json.try_decode<Machine>(saved.replace("[2]", each("[3]", "[1,2]"))) is none
}
