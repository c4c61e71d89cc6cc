import ./samples { job_with, mill_with, on_january }

// Machine 100 has two pockets and machine 101 has one.
fn small_shop() -> Shop {
  Shop {
    tools: [1, 2, 3, 4].map(id => Tool { id, number: id, name: "Drill" }),
    machines: [
      mill_with([1, 3], [job_with(11, [1]), job_with(12, [1, 2])]),
      Machine(101, "Lathe", 5, [none]),
    ],
    waiting: [job_with(13, [2])],
    next_id: 200,
  }
}

fn layout(shop: Shop) -> List<List<JobId>> {
  (shop.machines.map(machine => machine.jobs()) + [shop.waiting]).map(jobs => jobs.map(it => it.id))
}

test "a job moves between queues, but stays put if it doesn't fit" {
  var shop = small_shop()
  shop.place_job(job_with(13, [2]), 100, 1)
  shop.place_job(job_with(11, [1]), 101, 0)
  expect shop.place_job(job_with(12, [1, 2]), 101, 0) fails :too_many_tools("Job 12", 2, 1)
  expect layout(shop) == [[13, 12], [11], []]
}

test "an edited job keeps its rank, and a new one goes last" {
  var shop = small_shop()
  shop.save_job(job_with(11, [2]), 100)
  shop.save_job(job_with(14, [2]), 100)
  expect layout(shop) == [[11, 12, 14], [], [13]]
  expect shop.job(11) == job_with(11, [2])
}

test "removing a machine keeps its jobs, even the one that's running" {
  var shop = small_shop()
  shop.start_next(100, on_january(4, 7))
  shop.remove_machine(100)
  expect layout(shop) == [[], [13, 11, 12]]
}

test "a tool stays in the crib while a job needs it or a machine holds it" {
  var shop = small_shop()
  [_, needed, loaded, spare] = small_shop().tools else panic("there are four")
  expect shop.remove_tool(needed) fails :tool_is_in_use(_)
  expect shop.remove_tool(loaded) fails :tool_is_in_use(_)
  expect shop.save_tool(Tool { ..spare, number: 2 }) fails :number_is_taken(_)
  shop.remove_tool(spare)
  expect shop.tools.size == 3
}

test "a saved shop reads back, unless it contradicts itself" {
  shop = small_shop()
  expect Shop.read(json.encode(shop)) == shop
  expect Shop.read(json.encode(Shop { ..shop, tools: [] })) is none
  expect Shop.read(json.encode(Shop { ..shop, next_id: 101 })) is none
  expect Shop.read(json.encode(Shop { ..shop, waiting: [job_with(11, [1])] })) is none
  expect Shop.read(`{}`) is none
}

type SomeJob = Int where 11 <= it <= 13
type SomeMachine = Int where 100 <= it <= 101
type Step = place(SomeJob, SomeMachine?, u8) | start(SomeMachine) | scrap(SomeMachine)

test "no job is ever lost or doubled" (steps: List<Step>) {
  var shop = small_shop()
  for step in steps {
    match step {
      :place(id, on, rank) => {
        job = shop.job(id) else panic("the job was lost")
        shop.place_job(job, on.map(it => Int(it)), rank) catch :too_many_tools(_, _, _) {}
      }
      :start(on) => shop.start_next(on, on_january(4, 7))
      :scrap(id) => shop.remove_machine(id)
    }

    expect layout(shop).flatten().sorted() == [11, 12, 13] and shop.is_consistent()
  }
}

test "machine time is priced to the nearest dollar" {
  shop = Shop { ..small_shop(), hourly_rate: 100 }
  expect [1, 2, 60].map(minutes => shop.dollars_for(minutes)) == [2, 3, 100]
}
