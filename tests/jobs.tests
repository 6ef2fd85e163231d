// Jobs among three landings. The Rio can't be used between 08:00 and 10:00.

import canals {
  Boat, Canal, CanalId, Job, JunctionId, Network, Planner, Reading, Scale, Stop, TideTable, Window,
}

const base = JunctionId(0)
const hotel = JunctionId(1)
const museum = JunctionId(2)

const lagoon = CanalId(2)

fn at(hour: Int, minute: Int) -> Moment { Moment.epoch() + 1h * hour + 1m * minute }

fn tide_up_to(high_water: i32) -> TideTable {
  heights: List<i32> = [100, 205, 390, high_water, 390, 205, 100, 205, 300]
  TideTable.new(List.filled_by(9, i => Reading { time: at(6 + i, 0), height: heights[i] }))
}

const tides = tide_up_to(500)

fn with_lagoon() -> Planner {
  var network = Network.new()
  for name in ["Base", "Hotel", "Museum"] { _ = network.add_landing(name) }
  wide = Canal { from: base, to: hotel, seconds: 600, width: 4000, depth: 3000, bridge: none }
  _ = network.add_canal(wide)
  _ = network.add_canal(Canal { ..wide, from: hotel, to: museum, bridge: 1800 })
  _ = network.add_canal(Canal { ..wide, from: hotel, to: museum, seconds: 3000 })
  Planner.new(network, Boat { draft: 800, height: 1400, beam: 2300 }, Scale.new(0, 639), base)
}

fn without_lagoon() -> Planner {
  var planner = with_lagoon()
  planner.close(lagoon)
  planner
}

fn job_of(take stops: List<Stop>) -> Job { Job { ready: at(6, 0), stops } }

fn outing(hotel_wait: Duration? = none, museum_wait: Duration? = none) -> Job {
  job_of([
    Stop { junction: hotel, stay: 5m, earliest: at(7, 30), longest_wait: hotel_wait },
    Stop { junction: museum, stay: 20m, longest_wait: museum_wait },
    Stop { junction: base },
  ])
}

fn early_outing() -> Job {
  var job = outing(hotel_wait: 0m, museum_wait: 30m)
  job.stops[0].latest = at(8, 0)
  job
}

fn museum_at_nine() -> Job {
  job_of([Stop { junction: museum, earliest: at(9, 0), latest: at(9, 0) }])
}

test "a job's windows are the first departures of all its plans" {
  expect without_lagoon().job_windows(outing(), tides)
    == [Window { first: at(6, 0), last: at(12, 55) }]
  expect without_lagoon().job_windows(early_outing(), tides).is_empty()
  expect with_lagoon().job_windows(early_outing(), tides)
    == [Window { first: at(6, 0), last: at(7, 50) }]
  expect without_lagoon().job_windows(museum_at_nine(), tides)
    == [Window { first: at(6, 0), last: at(7, 40) }]
}

test "a job's windows break while the only way is shut" {
  expect without_lagoon().job_windows(job_of([Stop { junction: museum }]), tides)
    == [Window { first: at(6, 0), last: at(7, 40) }, Window { first: at(10, 0), last: at(13, 40) }]
}
