// Compares the plans, refusals and windows of random jobs with the model's. In networks that are
// too large for it, a job of one stop is compared with a single trip.

import canals {
  Canal, CanalId, Job, JunctionId, Plan, Planner, Reading, Refusal, Scale, Stop, TideTable,
}
import random
import ../made_up
import ./job_model { Itinerary, JobModel }
import ./model { Change, Gauge, Model, checked_arrival, rialto, scale, second, tangle_of, toy_boat }
import ./odd { change_at_random, odd_network, odd_tide }
import ./plain { PlainPlanner }
import ./samples { taxi }

const junction_count = 4

type Booking { slow: JobModel, planner: Planner, job: Job }

// Every time is a number of units. The longest unit makes trips that are too long for a race, and
// the tide may be at either end of time.
fn Booking.new(seed: u64, changes: [Change]) -> Booking {
  var rng = random.new(~seed)
  unit = [1us, 1s, 1s, 20_000s][rng.below(4)]
  lowest = i32([0, -333, -2000][rng.below(3)])
  network = tangle_of(seed, junction_count, rio => Canal {
    ..rio,
    seconds: u32(rio.seconds % 4 * unit.seconds()),
    depth: rio.depth - lowest,
    bridge: rio.bridge.map(bridge => bridge + lowest),
  })

  var model = Model { ..Model.new(network), gauge: Gauge { lowest, step: 10 } }
  var planner = Planner.new(network, toy_boat, Scale.new(lowest, lowest + 639), rialto)
  for change in changes { model.apply(edit planner, change) }

  length = rng.below(32)
  edge = 1us * (1 << 59)
  start = Moment.epoch() + [-5s, -edge, edge - unit * length][rng.below(3)]
  tides = any_tide(start, unit, length, lowest, edit rng)
  stops = List.filled_by(rng.between(1, 4), _ => any_stop(start, unit, lowest, edit rng))

  // With two ticks to a unit, there's one in every gap between windows.
  tick = max(unit / 2, 1us)
  ticks = List.filled_by(unit * length / tick + 1, count => start + tick * count)
  job = Job { ready: start + unit * rng.below(length / 3 + 1), stops }
  Booking { slow: JobModel { model, tides, ticks }, planner, job }
}

fn any_tide(
  start: Moment,
  unit: Duration,
  length: Int,
  lowest: i32,
  edit rng: random.Rng,
) -> TideTable {
  var readings = List<Reading>(), height = rng.below(640)
  for at in 0..=length {
    if 0 < at < length and rng.chance(0.5) { continue }
    height = (height + rng.between(-150, 150)).clamp(0, 639)
    readings.push(Reading { time: start + unit * at, height: lowest + i32(height) })
  }

  TideTable.new(readings)
}

fn any_stop(start: Moment, unit: Duration, lowest: i32, edit rng: random.Rng) -> Stop {
  opens = start + unit * rng.between(-2, 16)
  Stop {
    junction: JunctionId(rng.below(junction_count)),
    stay: unit * rng.below(3),
    earliest: if rng.chance(0.4) { opens } else { none },
    latest: if rng.chance(0.3) { opens + unit * rng.below(16) } else { none },
    longest_wait: if rng.chance(0.5) { unit * rng.below(3) } else { none },
    berth_depth: if rng.chance(0.3) { i32(rng.between(-300, 100)) - lowest } else { none },
  }
}

fn Booking.expect_best(self, plan: Plan, plans: [Itinerary]) {
  expect plans.min_by(other => other.rank()) == Itinerary {
    finish: plan.finish(),
    beginnings: plan.visits.map(visit => visit.stay_begins),
    trips: plan.visits.map(visit => (visit.trip.departure, visit.trip.arrival)),
  }

  var here = @planner.origin
  for at, visit in plan.visits {
    stop = @job.stops[at]
    expect visit.stay_ends - visit.stay_begins == stop.stay
    @slow.expect_quickest(visit.trip, here, stop.junction)
    here = stop.junction
  }
}

fn Booking.expect_first_fault(self, refusal: Refusal) {
  for count in 1..=refusal.stop + 1 {
    cut_off = Job { ..@job, stops: @job.stops[..count] }
    expect @slow.plans(cut_off).is_empty() == (count > refusal.stop)
  }

  stop = @job.stops[refusal.stop]
  expect refusal.is_final
    == (stop.latest is some(latest)
      and latest.micros() + stop.stay.micros() <= @slow.tides.end().micros())
}

fn Booking.expect_same_answers(self) {
  Booking { slow, planner, job } = self
  plans = slow.plans(job)
  match planner.plan_job(job, slow.tides) {
    :plan(plan) => @expect_best(plan, plans)
    :refusal(refusal) => @expect_first_fault(refusal)
  }

  windows = planner.job_windows(job, slow.tides)
  expect slow.ticks.filter(tick => windows.any(window => window.first <= tick <= window.last))
    == plans.map(plan => plan.trips[0].0)
  for i, window in windows {
    expect slow.ticks.has(window.first) and slow.ticks.has(window.last)
    expect window.first <= window.last and (i == 0 or windows[i - 1].last + 1us < window.first)
  }
}

test "a job gets the model's plan or refusal, and its windows" (seed: u64, changes: [Change]) {
  Booking.new(seed, changes).expect_same_answers()
}

test "so does a job that starts in a berth which only has water for some of the tide" (seed: u64) {
  var booking = Booking.new(seed, [])
  readings = booking.slow.tides.readings
  water = readings[Int(seed % u64(readings.size))].height
  edit first = booking.job.stops[0]
  first.junction = booking.planner.origin
  first.berth_depth = i32(toy_boat.draft) + 10 - water
  booking.expect_same_answers()
}

// A network has at most sixteen canals.
type Picks = List<u8> where it.size <= 32

test "closing a canal never helps a job" (seed: u64, picks: Picks) {
  Booking { slow, planner: all_open, job } = Booking.new(seed, [])
  var planner = copy all_open
  for pick in picks {
    before = planner.plan_job(job, slow.tides)
    planner.close(CanalId(Int(pick) % slow.model.canals.size))
    if planner.plan_job(job, slow.tides) is :plan(now) {
      expect before is :plan(earlier) and earlier.finish() <= now.finish()
    }
  }
}

test "a job with one stop and no limits has the trip's own windows, in a city" (seed: u64) {
  tides = made_up.tides(Moment.epoch(), 1)
  planner = Planner.new(made_up.city(seed, 12, 12), taxi, tides.scale(), JunctionId(77))
  junction = JunctionId(Int(seed % 144))
  expect planner.job_windows(Job { ready: tides.start(), stops: [Stop { junction }] }, tides)
    == planner.departure_windows(junction, tides)
}

// Jobs go through every reading, where `departure_windows` skips through a long stand.
test "a tide with long stands has the same windows as a job with one stop" (seed: u64) {
  var rng = random.new(seed), heights = List<i32>()
  for _ in 0..8 {
    heights.grow_by(rng.between(1, 1 << rng.below(13)), i32(rng.below(640)))
  }

  tides = TideTable.new(List.filled_by(heights.size, i => Reading {
    time: second(i),
    height: heights[i],
  }))

  planner =
    Planner.new(odd_network(edit rng, [1, 60][rng.below(2)]), toy_boat, scale, JunctionId(0))
  junction = JunctionId(rng.below(planner.network.junction_count))
  expect planner.departure_windows(junction, tides)
    == planner.job_windows(Job { ready: tides.start(), stops: [Stop { junction }] }, tides)
}

test "a job in an odd network has the plain windows, and a plan in one of them" (seed: u64) {
  var rng = random.new(seed)
  pace = [0, 1, 600, 1700, 100_000_000][rng.below(5)]
  var planner =
    Planner.new(odd_network(edit rng, pace), toy_boat, Scale.new(-30, 669), JunctionId(0))
  for _ in 0..6 { change_at_random(edit planner, edit rng) }
  tides = odd_tide(edit rng, pace.clamp(1, 50_000_000))
  junction = JunctionId(rng.below(planner.network.junction_count))
  job = Job { ready: tides.start(), stops: [Stop { junction }] }

  windows = planner.job_windows(job, tides)
  expect windows == PlainPlanner.new(planner).windows(junction, tides)
  if planner.plan_job(job, tides) is :plan(plan) {
    expect checked_arrival(planner, junction, tides, plan.visits[0].trip.departure) == plan.finish()
  } else {
    expect windows.is_empty()
  }
}
