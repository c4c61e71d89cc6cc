// A shop that's small enough to plan by hand, for the page tests. Their clock starts at 9:00 on
// Monday, March 1, 2027. The shop is open from 7:00 to 3:00, and an hour is worth $120.
//
// The mill has three pockets, which hold T1, T2 and nothing, and a swap takes 10 minutes.
//
//     Job      Tools   Swaps                    Setup   Run   Finishes    Due
//     Arm      1 2     none                     15m     1h    Mon 10:15   Mon
//     Base     3 4 5   1 to 4, 2 to 5, load 3   30m     2h    Mon 12:45   Tue
//     Clamp    1 2     4 to 1, 5 to 2           20m     3h    Tue 8:05    Mon, so it's late
//
// The lathe has two empty pockets and no jobs, and a swap takes 5 minutes. Dowel is waiting. It
// needs T5 and T6, runs for an hour and is due on Monday.
import time { Date }
import ./rules/job { Job }
import ./rules/machine { Machine }
import ./rules/samples { job_with, seven_to_three }
import ./rules/shift { WallTime }
import ./rules/shop { Shop }
import ./rules/tool { Tool, ToolNumber }

// A tool's id differs from its number, so that showing one for the other is noticed.
pub fn tool_id(number: Int) -> Int { number + 50 }

pub fn march(day: Int) -> Date { Date.of(2027, 3, day) else panic("March has that day") }

pub const monday_at_nine = WallTime.of(march(1), 9 * 60)

pub fn part(id: Int, name: Str, tools: [Int], hours: Int, due: Int) -> Job {
  Job { id, name, run_minutes: hours * 60, due: march(due), tools: tools.map(tool_id) }
}

pub fn small_shop() -> Shop {
  names = ["Face mill", "End mill", "Spot drill", "Drill", "Tap", "Reamer", "Ball mill"]
  var mill = Machine(1, "Mill", 10, [tool_id(1), tool_id(2), none])
  mill.insert(0, Job { ..part(11, "Arm", [1, 2], 1, 1), fixture_minutes: 15 })
  mill.insert(1, part(12, "Base", [3, 4, 5], 2, 2))
  mill.insert(2, part(13, "Clamp", [1, 2], 3, 1))
  Shop {
    tools: List.filled_by(7, at => Tool { id: tool_id(at + 1), number: at + 1, name: names[at] }),
    machines: [mill, Machine(2, "Lathe", 5, [none, none])],
    waiting: [part(14, "Dowel", [5, 6], 1, 1)],
    shift: seven_to_three,
    hourly_rate: 120,
    next_id: 100,
  }
}

// The lathe's six jobs alternate between two tools, and it has one pocket. All are late already.
pub fn shop_with_many_savings() -> Shop {
  var shop = small_shop()
  shop.save_machine(2, "Lathe", 5, [tool_id(1)])
  for at in 0..6 { shop.save_job(job_with(20 + at, [tool_id(1 + at % 2)]), 2) }
  shop
}

// The mill's two pockets hold T1 and T2. Base is queued, and needs T3. Clamp is waiting, and needs
// T1. Alone, Base swaps T1 for T3 in pocket 1. With Clamp behind it, it swaps T2 in pocket 2.
pub fn two_pocket_shop() -> Shop {
  var mill = Machine(1, "Mill", 10, [tool_id(1), tool_id(2)])
  mill.insert(0, part(11, "Base", [3], 1, 2))
  Shop {
    ..shop_with([(1, "Face mill"), (2, "End mill"), (3, "Drill")]),
    machines: [mill],
    waiting: [part(12, "Clamp", [1], 1, 2)],
    shift: seven_to_three,
  }
}

// The small shop with another mill, whose four pockets hold T1, T2, T3 and T9, the probe. With no
// locks, its queue is:
//
//     Job      Tools   Fixture   Run   Due   Swaps               Finishes
//     Arm      1 4     none      1h    Tue   pocket 4, 9 to 4    Mon 10:10
//     Base     2 3     none      2h    Tue   none                Mon 12:10
//     Clamp    1 5     40m       2h    Mon   pocket 2, 2 to 5    Mon 3:00
//
// Dowel is waiting. It needs T5 and T9, runs for an hour and is due on Tuesday.
pub fn probe_shop() -> Shop {
  var mill = Machine(1, "Mill", 10, [tool_id(1), tool_id(2), tool_id(3), tool_id(9)])
  mill.insert(0, part(11, "Arm", [1, 4], 1, 2))
  mill.insert(1, part(12, "Base", [2, 3], 2, 2))
  mill.insert(2, Job { ..part(13, "Clamp", [1, 5], 2, 1), fixture_minutes: 40 })
  Shop {
    ..small_shop(),
    tools: small_shop().tools + [Tool { id: tool_id(9), number: 9, name: "Probe" }],
    machines: [mill],
    waiting: [part(14, "Dowel", [5, 9], 1, 2)],
  }
}

// A shop with just these tools, and an idle mill whose ten pockets hold those in `loaded`.
pub fn shop_with(crib: [(ToolNumber, Text)], loaded: [Int] = []) -> Shop {
  pockets = List.filled_by(10, at => loaded.get(at).map(number => tool_id(number)))
  Shop {
    tools: crib.map(((number, name)) => Tool { id: tool_id(number), number, name }),
    machines: [Machine(1, "Mill", 10, pockets)],
    next_id: 200_000,
  }
}
