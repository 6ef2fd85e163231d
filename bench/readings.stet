// Times each question on the same tide, read every minute and then every second. It exits with 1 if
// any time grows much faster than the table.

import canals { Canal, Job, JunctionId, Network, Planner, Reading, Stop, TideTable }
import random
import ../made_up
import ../tests/samples { lagoon_scale, taxi }

const noon = Moment.epoch() + 12h

// There are sixty times the readings. The rest is room for a busy machine.
const max_growth = 60 * 8

// Fills in two days of the made-up tide with a reading every so many seconds, each of which may be
// out by up to `ripple` millimeters.
fn close_readings(gap: Int, ripple: Int) -> TideTable {
  known = made_up.tides(Moment.epoch(), 2).readings
  var rng = random.new(1)
  TideTable.new(List.filled_by(2 * 24 * 3600 / gap, index => {
    (before, past) = (known[index * gap / 600], index * gap % 600)
    rise = Int(known[index * gap / 600 + 1].height - before.height) * past / 600
    height = before.height + i32(rise + rng.between(-ripple, ripple))
    Reading { time: before.time + 1s * past, height }
  }))
}

// A short cut that's only open at low water, beside a shallow way round that takes three hours.
fn detour() -> Network {
  var network = Network.new()
  (from, to) = (network.add_landing("Rialto"), network.add_landing("Torcello"))
  for canal in [
    Canal { from, to, seconds: 600, width: 5000, depth: 3000, bridge: 1300 },
    Canal { from, to, seconds: 3 * 3600, width: 5000, depth: 900, bridge: none },
  ] {
    _ = network.add_canal(canal)
  }

  network
}

type Question = route | arrivals | windows | job_plan | job_windows

// Returns the size of the answers, for trips between landings that are drawn at random.
fn ask(edit planner: Planner, question: Question, tides: TideTable) -> Int {
  var rng = random.new(2), size = 0
  places = planner.network.landings.map(landing => landing.junction)
  for _ in 0..8 {
    planner.move_to(places[rng.below(places.size)])
    to = places[rng.below(places.size)]
    visit = Stop { junction: to, stay: 2h, longest_wait: 30m, berth_depth: 900 }
    job = Job { ready: noon, stops: [visit, Stop { junction: planner.origin }] }
    size += match question {
      :route => planner.route(to, tides, noon)?.legs.size else 0
      :arrivals => planner.arrivals(tides, noon).size
      :windows => planner.departure_windows(to, tides).size
      :job_plan => Int(planner.plan_job(job, tides) is :plan(_))
      :job_windows => planner.job_windows(job, tides).size
    }
  }

  size
}

// Returns the least of several times, in microseconds.
fn best_time(edit planner: Planner, question: Question, tides: TideTable) -> Int {
  var best = Int.max_value()
  for _ in 0..5 {
    start = Clock.monotonic()
    if ask(edit planner, question, tides) == 0 { panic("some of the trips can be made") }
    best = min(best, (Clock.monotonic() - start).micros() + 1)
  }

  best
}

fn main() -> u8 {
  var is_too_slow = false
  for (name, network) in [
    ("a detour", detour()),
    ("Venice", made_up.city(1, 24, 24)),
    ("a lagoon", made_up.city(1, 100, 100)),
  ] {
    var planner = Planner.new(network, taxi, lagoon_scale, JunctionId(0))
    for ripple in [0, 20] {
      (by_minute, by_second) = (close_readings(60, ripple), close_readings(1, ripple))
      for question in Question.all {
        sparse = best_time(edit planner, question, by_minute)
        dense = best_time(edit planner, question, by_second)
        Console.print("{name}, ripple {ripple}, {question}: {sparse} us, then {dense} us")
        if dense > max_growth * sparse { is_too_slow = true }
      }
    }
  }

  u8(is_too_slow)
}
