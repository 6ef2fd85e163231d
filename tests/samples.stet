// The sample data that the tests and the benchmarks share. It isn't a .tests file, since a
// benchmark couldn't import one.

import canals { Boat, Canal, JunctionId, Network, Planner, Reading, Scale, TideTable }

pub const taxi = Boat { draft: 800, height: 1400, beam: 2300 }

// It covers any made-up tide, with room for a surge.
pub const lagoon_scale = Scale.new(-800, 1600)

pub const base = JunctionId(0)
pub const hotel = JunctionId(1)
pub const museum = JunctionId(2)

// It takes ten minutes, and the taxi can use it at any tide.
pub const to_hotel = Canal {
  from: base,
  to: hotel,
  seconds: 600,
  width: 4000,
  depth: 3000,
  bridge: none,
}

// Returns a planner for the taxi at Base, where these canals join the three landings.
pub fn at_base(canals: [Canal], scale: Scale = Scale.new(0, 639)) -> Planner {
  var network = Network.new()
  for name in ["Base", "Hotel", "Museum"] { _ = network.add_landing(name) }
  for canal in canals { _ = network.add_canal(canal) }
  Planner.new(network, taxi, scale, base)
}

// Returns a time on the first day of 1970, or after it if there are more than 24 hours.
pub fn at(hour: Int, minute: Int = 0) -> Moment { Moment.epoch() + 1h * hour + 1m * minute }

// Each pair is a time and a height.
pub fn table_of(readings: [(Moment, i32)]) -> TideTable {
  TideTable.new(readings.map(((time, height)) => Reading { time, height }))
}

// Gives the heights evenly spaced times, from 06:00.
pub fn from_six(step: Duration, heights: [i32]) -> List<(Moment, i32)> {
  List.filled_by(heights.size, i => (at(6) + step * i, heights[i]))
}

// A berth that's 601 mm deep is too shallow for the taxi between 07:00 and 11:00.
pub const morning_ebb =
  table_of([(at(6), 400), (at(7), 400), (at(9), 0), (at(11), 400), (at(14), 400)])
