import ../samples { job_with, mill_and_lathe, on_january }

fn layout(shop: Shop) -> List<List<JobId>> {
  (shop.machines.map(machine => machine.jobs()) + [shop.waiting]).map(jobs => jobs.map(it => it.id))
}

test "a job moves between queues, but stays put if it doesn't fit" {
  var shop = mill_and_lathe()
  shop.place_job(job_with(13, [2]), 100, 1)
  shop.place_job(job_with(11, [1]), 101, 0)
  expect shop.place_job(job_with(12, [1, 2]), 101, 0) fails :too_many_tools("Job 12", 2, 1)
  expect layout(shop) == [[13, 12], [11], []]
}

test "an edited job keeps its rank, and a new one goes last" {
  var shop = mill_and_lathe()
  shop.save_job(job_with(11, [2]), 100)
  shop.save_job(job_with(14, [2]), 100)
  expect layout(shop) == [[11, 12, 14], [], [13]]
  expect shop.job(11) == job_with(11, [2])
}

test "removing a machine keeps its jobs, even the one that's running" {
  var shop = mill_and_lathe()
  shop.start_next(100, on_january(4, 7))
  shop.remove_machine(100)
  expect layout(shop) == [[], [13, 11, 12]]
}

type SomeJob = Int where 11 <= it <= 13
type SomeMachine = Int where 100 <= it <= 101
type Step = place(SomeJob, SomeMachine?, u8) | start(SomeMachine) | scrap(SomeMachine)

test "no job is ever lost or doubled" (steps: List<Step>) {
  var shop = mill_and_lathe()
  for step in steps {
    match step {
      :place(id, on, rank) => {
        job = shop.job(id) else panic("the job was lost")
        shop.place_job(job, on.map(it => Int(it)), rank) catch :too_many_tools(_, _, _) {}
      }
      :start(on) => shop.start_next(on, on_january(4, 7))
      :scrap(id) => shop.remove_machine(id)
    }

    expect layout(shop).flatten().sorted() == [11, 12, 13] and shop.is_consistent()
  }
}

// A shop as plain lists of ids. The last lane has the waiting jobs.
data Lane { machine: MachineId?, pockets: Int, running: JobId? = none, queue: List<JobId> = [] }

type ManyJobs = Int where 11 <= it <= 22
type ManyMachines = Int where 100 <= it <= 103
type Rank = Int where 0 <= it <= 6

type Change =
  | place(ManyJobs, ManyMachines?, Rank)
  | save(ManyJobs, ManyMachines?)
  | delete(ManyJobs)
  | start(ManyMachines)
  | scrap(ManyMachines)

// Every third job needs three tools, which machine 100 can't hold.
fn numbered_job(id: JobId) -> Job { job_with(id, [1, 2, 3][..id % 3 + 1]) }

fn take_out(edit lanes: List<Lane>, id: JobId) {
  for edit lane in lanes {
    lane.queue.retain(other => other != id)
    if lane.running == id { lane.running = none }
  }
}

fn lane_of(lanes: [Lane], on: ManyMachines?) -> Size {
  lanes.find_where(lane => lane.machine == on.map(it => Int(it))) else lanes.size - 1
}

// Returns whether the job fits.
fn put_in(edit lanes: List<Lane>, id: JobId, at: Size, rank: Int) -> Bool {
  if numbered_job(id).tools.size > lanes[at].pockets { return false }
  take_out(edit lanes, id)
  lanes[at].queue.insert(min(rank, lanes[at].queue.size), id)
  true
}

fn make_in_both(change: Change, edit shop: Shop, edit lanes: List<Lane>) {
  match change {
    :place(id, on, rank) => {
      fits = put_in(edit lanes, id, lane_of(lanes, on), rank)
      shop.place_job(numbered_job(id), on.map(it => Int(it)), rank) catch _ {
        expect not fits
        return
      }

      expect fits
    }
    :save(id, on) => {
      at = lane_of(lanes, on)
      fits = put_in(edit lanes, id, at, lanes[at].queue.find(id) else lanes[at].queue.size)
      shop.save_job(numbered_job(id), on.map(it => Int(it))) catch _ {
        expect not fits
        return
      }

      expect fits
    }
    :delete(id) => {
      take_out(edit lanes, id)
      shop.remove_job(id)
    }
    :start(on) => {
      edit lane = lanes[lane_of(lanes, on)]
      if lane.machine is not none and lane.running is none and not lane.queue.is_empty() {
        lane.running = lane.queue.remove(0)
      }

      shop.start_next(on, on_january(4, 7))
    }
    :scrap(id) => {
      if lanes.find_where(lane => lane.machine == id) is some(at) {
        gone = lanes.remove(at)
        edit waiting = lanes[lanes.size - 1].queue
        if gone.running is some(running) { waiting.push(running) }
        waiting.extend(gone.queue)
      }

      shop.remove_machine(id)
    }
  }
}

test "every job is where plain lists put it, after any changes" (changes: List<Change>) {
  var lanes: List<Lane> = [
    Lane { machine: 100, pockets: 2, queue: [12, 13, 15] },
    Lane { machine: 101, pockets: 3, queue: [11, 14, 16, 17] },
    Lane { machine: 102, pockets: 3 },
    Lane { machine: none, pockets: 99, queue: [18, 19, 20] },
  ]

  var shop = Shop { ..mill_and_lathe(), machines: [], waiting: [] }
  for lane in lanes {
    if lane.machine is some(id) {
      shop.save_machine(id, "Mill", 10, List.filled(lane.pockets, none))
    }

    for id in lane.queue { shop.save_job(numbered_job(id), lane.machine) }
  }

  for change in changes {
    make_in_both(change, edit shop, edit lanes)
    expect shop.machines.map(it => it.queue) + [shop.waiting]
      == lanes.map(it => it.queue.map(numbered_job))
    expect shop.machines.map(it => it.running?.job.id) + [none] == lanes.map(it => it.running)
    expect shop.is_consistent()
    for lane in lanes {
      for id in lane.queue {
        expect shop.home_of(id) == lane.machine and not shop.is_running(id)
      }

      if lane.running is some(id) {
        expect shop.home_of(id) == lane.machine and shop.is_running(id)
      }
    }
  }
}
