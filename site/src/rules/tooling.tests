test "an empty pocket is filled before any tool comes out" {
  expect set_up([1, none, 2], [[3]]) == [1, 3, 2]
}

test "the tool that comes out is the one whose next use is furthest away" {
  expect set_up([1, 2, 3], [[4], [1], [3], [2], [1, 3]]) == [1, 4, 3]
}

test "a tool that's never needed again goes first, and a tie goes to the lowest pocket" {
  expect set_up([1, 2, 3], [[4], [1]]) == [1, 4, 3]
}

test "a job that needs every pocket keeps the tools that it already has" {
  expect set_up([1, 2, 3], [[5, 4, 2], [1, 3]]) == [5, 2, 4]
}

test "a job with no tools changes nothing" { expect set_up([1, none], [[], [2]]) == [1, none] }

test "the list names each pocket that changes" {
  expect swaps_between([1, 2, none], [5, 2, 4])
    == [Swap { pocket: 0, removed: 1, loaded: 5 }, Swap { pocket: 2, removed: none, loaded: 4 }]
}

expect has_no_repeats([none, 1, none, 2])
expect not has_no_repeats([1, none, 1])

// A set of up to six tools, with a bit for each.
type ToolBits = Int where 0 <= it < 64

fn tools_in(bits: Int) -> List<ToolId> {
  [0, 1, 2, 3, 4, 5].filter(tool => ((bits >> tool) & 1) == 1)
}

// Tries every set of tools that the machine could hold for every job.
fn fewest_loads(start: ToolBits, jobs: [ToolBits], capacity: Int) -> Int {
  var costs: List<(Int, Int)> = [(start, 0)]
  for job in jobs {
    var next = List<(Int, Int)>()
    for held in 0..64 {
      if (held & job) != job or held.count_ones() > capacity { continue }
      ways = costs.map(((earlier, cost)) => cost + (held & ~earlier).count_ones())
      next.push((held, ways.min() else panic("the last job had a way")))
    }

    costs = next
  }

  costs.map(((_, cost)) => cost).min() else panic("every job fits")
}

test "no other choice of tools gets through a queue with fewer swaps" (
  start: ToolBits,
  drawn: List<ToolBits>,
) {
  capacity = max(each(2, 3, 4), tools_in(start).size)
  jobs = drawn.first_items(12).filter(job => tools_in(job).size <= capacity)
  needs = jobs.map(job => tools_in(job))
  var pockets: List<Pocket> = tools_in(start).map(tool => some(tool))
  pockets.grow_to(capacity, none)

  var swaps = 0
  for at in 0..needs.size {
    after = set_up(pockets, needs[at..])
    swaps += swaps_between(pockets, after).size
    pockets = after
  }

  expect swaps == fewest_loads(start, jobs, capacity)
}
