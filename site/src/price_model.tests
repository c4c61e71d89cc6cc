// A slow, plain model of what a job costs at each place in a queue, written from README.md. It
// plans with plan_model.tests, and works nothing out with the code in rules/.
import ./calendar_model { Time }
import ./plan_model { model_plan, model_plan_with_rush }
import ./scenes { Scene }

pub data Price {
  own_swaps: Int,
  extra_swaps: Int,
  machine_minutes: Int,
  dollars: Int,
  finish: Time,
  is_late: Bool,
  made_late: List<Text>,
  delays: List<Int>,
}

pub fn model_prices(scene: Scene, now: Time) -> List<Price> {
  job = scene.rush_job()
  if not scene.has_room_for(job) { return [] }
  before = model_plan(scene, scene.queue(), now)
  List.filled_by(before.size + 1, rank => {
    var others = model_plan_with_rush(scene, rank, now)
    own = others.remove(rank)
    extra_swaps = own.swaps + others.sum(it => it.swaps) - before.sum(it => it.swaps)
    machine_minutes = job.run_minutes + job.fixture_minutes + extra_swaps * scene.swap_time * 10
    var made_late = List<Text>(), delays = List<Int>()
    for at, other in others {
      if other.is_late and not before[at].is_late { made_late.push(other.name) }
      if other.elapsed > before[at].elapsed { delays.push(other.elapsed - before[at].elapsed) }
    }

    sixtieths = machine_minutes * scene.rate
    Price {
      own_swaps: own.swaps,
      extra_swaps,
      machine_minutes,
      dollars: sixtieths / 60 + (if sixtieths % 60 >= 30 { 1 } else { 0 }),
      finish: own.finish,
      is_late: own.is_late,
      made_late,
      delays,
    }
  })
}

// Narrows the places down by each of README.md's wishes in turn, and takes the last that's left.
pub fn best_rank(prices: [Price]) -> Int? {
  var left = List.filled_by(prices.size, rank => Int(rank))
  if prices.any(price => not price.is_late) {
    left.retain(rank => not prices[rank].is_late)
  } else {
    soonest = prices.map(price => price.finish).min()
    left.retain(rank => prices[rank].finish == soonest)
  }

  least_harm = left.map(rank => prices[rank].made_late.size).min()
  left.retain(rank => prices[rank].made_late.size == least_harm)
  fewest_swaps = left.map(rank => prices[rank].extra_swaps).min()
  left.last_where(rank => prices[rank].extra_swaps == fewest_swaps)
}
