// Filling in published tide tables. All times are on one day.

import canals { Canal, FillError, Job, Planner, Stop, TideTable, Window }
import ./samples { at, at_base, base, from_six, hotel, table_of, to_hotel }

fn filled(tides: TideTable, step: Duration) -> List<(Moment, i32)> {
  tides.filled_in(step).readings.map(reading => (reading.time, reading.height))
}

const whole_tide = table_of([(at(6), 0), (at(12), 600), (at(18), 0)])

// The taxi needs 1,400 mm between the water and the bridge.
fn under_a_bridge(bridge: i32 = 1800) -> Planner { at_base([Canal { ..to_hotel, bridge }]) }

test "a whole tide is filled in" {
  expect filled(whole_tide, 1h)
    == from_six(1h, [0, 50, 150, 300, 450, 550, 600, 550, 450, 300, 150, 50, 0])
}

test "a quick flood and a slow ebb each have their own sixths" {
  tides = table_of([(at(6), -100), (at(9), 500), (at(15), 260)])
  expect filled(tides, 90m) == from_six(90m, [-100, 200, 500, 460, 380, 300, 260])
}

test "the last step may be short" {
  tides = table_of([(at(6), 100), (at(12), 700)])
  expect filled(tides, 100m)
    == [(at(6), 100), (at(7, 40), 217), (at(9, 20), 450), (at(11), 650), (at(12), 700)]
  expect filled(tides, 7h) == [(at(6), 100), (at(12), 700)]
}

test "halves go to the higher water" {
  expect filled(table_of([(at(6), 0), (at(12), 6)]), 1h) == from_six(1h, [0, 1, 2, 3, 5, 6, 6])
  expect filled(table_of([(at(6), 0), (at(12), -6)]), 1h)
    == from_six(1h, [0, 0, -1, -3, -4, -5, -6])
}

test "a stand and two rises are all treated alike" {
  tides = table_of([(at(6), 250), (at(7), 250), (at(9), 370), (at(11), 610)])
  expect filled(tides, 30m)
    == from_six(30m, [250, 250, 250, 270, 310, 350, 370, 410, 490, 570, 610])
}

test "a table that starts in mid-tide is filled in as if the tide turned there" {
  mid_tide = table_of([(at(9), 300), (at(12), 600), (at(18), 0)])
  expect filled(mid_tide, 10m).has((at(10, 40), 475))
  expect filled(whole_tide, 10m).has((at(10, 40), 517))
}

test "a shorter step gives wider windows" {
  planner = under_a_bridge()
  expect planner.departure_windows(hotel, whole_tide).is_empty()
  expect planner.departure_windows(hotel, whole_tide.filled_in(1h))
    == [Window { first: at(6), last: at(8, 50) }, Window { first: at(15), last: at(17, 50) }]
  expect planner.departure_windows(hotel, whole_tide.filled_in(10m))
    == [Window { first: at(6), last: at(9, 20) }, Window { first: at(14, 30), last: at(17, 50) }]
}

test "a job is planned by a filled-in table" {
  job = Job {
    ready: at(8, 30),
    stops: [Stop { junction: hotel, stay: 1h }, Stop { junction: base }],
  }

  :plan(plan) = under_a_bridge().plan_job(job, whole_tide.filled_in(10m)) else panic("refused")
  expect plan.visits.map(visit => (visit.trip.departure, visit.trip.arrival))
    == [(at(8, 30), at(8, 40)), (at(14, 30), at(14, 40))]
}

test "a table of one reading comes back the same" {
  expect filled(table_of([(at(6), 250)]), each(1us, 10m, 1us * (1 << 60))) == [(at(6), 250)]
}

test "a step that isn't positive is refused" {
  step = each(0s, -10m)
  expect whole_tide.filled_in(step) fails FillError.step_not_positive
  expect table_of([(at(6), 250)]).filled_in(step) fails FillError.step_not_positive
}

test "a table may last a million steps, and no longer" {
  end = at(6) + 1s * 1_000_000
  expect table_of([(at(6), 0), (end, 600)]).filled_in(1s).readings.size == 1_000_001
  expect table_of([(at(6), 0), (end + 1us, 600)]).filled_in(1s) fails FillError.too_many_steps
}

test "a table may last from the first moment to the last" {
  (first, last) = (Moment.epoch() - 1us * (1 << 59), Moment.epoch() + 1us * (1 << 59))
  tides = table_of([(first, -600), (last, 600)])
  expect filled(tides, last - first) == [(first, -600), (last, 600)]
  expect filled(tides, last - first - 1us) == [(first, -600), (last - 1us, 600), (last, 600)]
  expect filled(tides, 1us * (3 << 58))
    == [(first, -600), (Moment.epoch() + 1us * (1 << 58), 400), (last, 600)]
  expect tides.filled_in(1us) fails FillError.too_many_steps
}

test "a boat isn't sent under a bridge at a high water that falls between two steps" {
  tides = whole_tide.filled_in(each(4h, 12h))
  expect under_a_bridge(1900).route(hotel, tides, at(11, 55)) is none
  expect under_a_bridge(2010).route(hotel, tides, at(11, 55)) is not none
}

test "a boat isn't left at a berth that dries between two steps" {
  tides = table_of([(at(6), 600), (at(12), 0), (at(18), 600)]).filled_in(4h)
  stop = Stop { junction: hotel, stay: 1h, earliest: at(11, 30), latest: at(11, 30) }
  for (berth_depth, floats) in [(800, false), (801, true)] {
    job = Job { ready: at(6), stops: [Stop { ..stop, berth_depth: i32(berth_depth) }] }
    expect (under_a_bridge(3000).plan_job(job, tides) is :plan(_)) == floats
  }
}

test "high and low waters between steps are kept" {
  expect filled(whole_tide, 4h)
    == [(at(6), 0), (at(10), 450), (at(12), 600), (at(14), 450), (at(18), 0)]

  tides = table_of(from_six(1h, [0, 300, 600, 50, 80, 100]))
  expect filled(tides, 5h) == [(at(6), 0), (at(8), 600), (at(9), 50), (at(11), 100)]

  expect filled(table_of(from_six(1h, [0, 600, 600, 0])), 3h)
    == [(at(6), 0), (at(7), 600), (at(8), 600), (at(9), 0)]

  for heights in [[0, 400, 200, 600], [0, 600, 0, 600]] {
    readings = from_six(1h, heights.map(h => i32(h)))
    expect filled(table_of(readings), 3h) == readings
  }

  expect filled(table_of([(at(6), 0), (at(11, 59), 60), (at(18), 0)]), 6h)
    == [(at(6), 0), (at(11, 59), 60), (at(12), 60), (at(18), 0)]
}

test "no other reading is kept between two steps" {
  expect filled(table_of(from_six(1h, [0, 10, 590, 600])), 3h) == [(at(6), 0), (at(9), 600)]
}

test "filling in a table twice keeps its high water" {
  tides = table_of(from_six(2h, [0, 400, 200, 600]))
  once = tides.filled_in(6h)
  expect under_a_bridge(1750).route(hotel, once.filled_in(1h), at(8)) is none
  expect once.readings == tides.readings
  expect filled(once, 1h) == from_six(1h, [0, 200, 400, 300, 200, 400, 600])
}

test "a stand at high or low water keeps its first and last readings" {
  tides = table_of(from_six(1h, [0, 400, 400, 400, 200]) + [(at(12), 600)])
  expect filled(tides, 6h) == [(at(6), 0), (at(7), 400), (at(9), 400), (at(10), 200), (at(12), 600)]
  expect filled(table_of([(at(6), 400), (at(7), 400), (at(12), 0)]), 6h)
    == [(at(6), 400), (at(7), 400), (at(12), 0)]
}

test "a stand is dropped if the water goes on rising" {
  expect filled(table_of([(at(6), 0), (at(8), 200), (at(9), 200), (at(12), 600)]), 6h)
    == [(at(6), 0), (at(12), 600)]
}
