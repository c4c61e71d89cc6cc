// The shop that a first visit shows. Its due dates count from today, so that it never goes stale.
import ./job { Job }
import ./machine { Machine }
import ./shift { WallTime }
import ./shop { Shop }
import ./tool { Tool }
import ./tooling { ToolId }

// A tool's place in this list, counting from 1, is both its id and its number.
const tool_names: List<Text> = [
  `2" face mill`,
  `1/2" end mill`,
  `3/8" end mill`,
  `1/4" end mill`,
  `3/4" rougher`,
  `1/4" ball mill`,
  `1/8" ball mill`,
  "90° spot drill",
  "#7 drill",
  "1/4-20 tap",
  `5/16" drill`,
  "3/8-16 tap",
  `31/64" drill`,
  `1/2" reamer`,
  "45° chamfer mill",
  "Boring head",
  `1/8" keyseat cutter`,
  "60° engraver",
  "#21 drill",
  "10-32 tap",
  "CNMG rough turning",
  "VNMG finish turning",
  `1/8" cutoff blade`,
  "60° threading insert",
  `5/8" boring bar`,
  "Grooving insert",
  "Knurling tool",
  `3/4" drill`,
  "NPT thread mill",
  "60° dovetail cutter",
  `3" slitting saw`,
  "82° countersink",
]

type Home = haas | bridgeport | okuma | waiting

// `run` and `fixture` are minutes, and it's due on the day that's `hours` of work away.
table Order | home: Home  | part: Str            | customer: Str         | run: Int | fixture: Int | hours: Int {
  bracket   | :haas       | "Agitator bracket"   | "Monroe Dairy"        | 150      | 20           | 8
  cavity    | :haas       | "Lure mold cavity"   | "Hayward Tackle"      | 210      | 15           | 26
  plate     | :haas       | "Vat hinge plate"    | "Monroe Dairy"        | 135      | 20           | 20
  block     | :haas       | "Bearing block"      | "Fox Valley Paper"    | 240      | 30           | 16
  nameplate | :haas       | "Tap handle badge"   | "Potosi Hill Brewing" | 120      | 10           | 40
  manifold  | :bridgeport | "Hydraulic manifold" | "Wausau Loader"       | 330      | 30           | 10
  cover     | :bridgeport | "Gearcase cover"     | "Winnebago Marine"    | 270      | 25           | 32
  valve     | :bridgeport | "Valve body"         | "Wausau Loader"       | 300      | 30           | 12
  tine      | :bridgeport | "Harrow tine mount"  | "Tomah Cranberry"     | 180      | 15           | 22
  shaft     | :okuma      | "Idler shaft"        | "Fox Valley Paper"    | 200      | 15           | 8
  bushing   | :okuma      | "Pump bushing"       | "Tomah Cranberry"     | 160      | 15           | 18
  knob      | :okuma      | "Thumb screw"        | "Hayward Tackle"      | 190      | 10           | 30
  gland     | :okuma      | "Cylinder gland"     | "Wausau Loader"       | 260      | 20           | 34
  hub       | :waiting    | "Conveyor drive hub" | "Plymouth Cheese"     | 180      | 25           | 12
  spacer    | :waiting    | "Auger spacer"       | "Monroe Dairy"        | 90       | 10           | 70
}

table tools_for(order: Order) -> List<ToolId> {
  :bracket   => [1, 2, 8, 9, 10, 11, 12, 15]
  :cavity    => [1, 3, 4, 6, 7, 18, 19]
  :plate     => [1, 2, 8, 9, 10, 11, 12, 15]
  :block     => [1, 2, 5, 8, 11, 12, 16]
  :nameplate => [1, 4, 6, 7, 18]
  :manifold  => [1, 2, 5, 8, 11, 12, 13, 14, 15]
  :cover     => [1, 3, 4, 6, 8, 16, 17, 19, 20]
  :valve     => [1, 2, 5, 8, 11, 12, 13, 14, 15]
  :tine      => [1, 3, 4, 8, 17, 19, 20]
  :shaft     => [8, 9, 10, 21, 22, 23, 24]
  :bushing   => [21, 22, 23, 25, 26, 28]
  :knob      => [8, 9, 10, 21, 23, 24, 27]
  :gland     => [21, 22, 23, 24, 25, 26, 28]
  :hub       => [1, 5, 7, 17, 28, 29, 30, 31, 32]
  :spacer    => [21, 23, 28]
}

pub fn example_shop(now: WallTime) -> Shop {
  build(now) catch _ { panic("the example's jobs fit its machines") }
}

fn build(now: WallTime) -> Shop {
  var shop = Shop { ..Shop.empty(), is_example: true }
  for name in tool_names {
    id = shop.new_id()
    shop.tools.push(Tool { id, number: id, name })
  }

  shop.machines = [
    Machine(shop.new_id(), "Haas Mini Mill", 8, [1, 2, 3, 8, 9, 10, 15, 13, 14, none]),
    Machine(shop.new_id(), "Bridgeport VMC", 10, [1, 2, 5, 8, 9, 10, 11, 12, 15, 18, none, none]),
    Machine(shop.new_id(), "Okuma Lathe", 12, [21, 22, 23, 24, 8, 9, 25, none]),
  ]

  for order in Order.all {
    due = shop.shift.start_time(shop.shift.work_minute(now) + order.hours * 60)
    job = Job {
      id: shop.new_id(),
      name: order.part,
      customer: order.customer,
      run_minutes: order.run,
      fixture_minutes: order.fixture,
      due: due.date(),
      tools: tools_for(order),
      is_rush: order == :hub,
    }

    home = copy shop.machines.get(Int(order.home))?.id
    shop.save_job(job, home)
  }

  shop
}

test "the example is a shop that could have been saved" {
  expect example_shop(WallTime { day: 20_826, minute: 480 }).is_consistent()
}
