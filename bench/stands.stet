// Times questions about water that stands still for days, with a reading every second. It exits
// with 1 if any is too slow, and panics on a wrong answer.

import canals { Boat, Canal, JunctionId, Network, Planner, Reading, Scale, TideTable, Window }

const taxi = Boat { draft: 800, height: 1400, beam: 2300 }
const scale = Scale.new(-800, 1600)
const base = JunctionId(0)
const hotel = JunctionId(1)

fn canal(seconds: Int, depth: Int, bridge: i32?) -> Canal {
  Canal { from: base, to: hotel, seconds: u32(seconds), width: 4000, depth: i32(depth), bridge }
}

fn side_by_side(ways: [Canal]) -> Planner {
  var network = Network.new()
  for name in ["Base", "Hotel"] { _ = network.add_landing(name) }
  for way in ways { _ = network.add_canal(way) }
  Planner.new(network, taxi, scale, base)
}

fn is_long_stand_quick() -> Bool {
  planner = side_by_side([canal(600, 3000, 1500), canal(900, 800, 2100), canal(700, 200, none)])
  published: List<(Int, i32)> = [(0, -700), (6, 300), (6 + 11 * 24, 300), (12 + 11 * 24, 1500)]
  readings = published.map(((hour, height)) => Reading { time: Moment.epoch() + 1h * hour, height })
  tides = TideTable.new(readings).filled_in(1s)

  start = Clock.monotonic()
  windows = planner.departure_windows(hotel, tides)
  took = Clock.monotonic() - start
  if windows != [Window { first: tides.start(), last: tides.end() - 700s }] {
    panic("the boat can leave until 700 seconds before the end")
  }

  Console.print("The windows for a stand of eleven days took {took}")
  took < 1s
}

fn main() -> u8 { u8(not is_long_stand_quick()) }
