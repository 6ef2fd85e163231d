// Compares the tuned planner's answers and failures with the plain one's.

import canals {
  Boat, Canal, CanalId, Job, JunctionId, Network, PlanError, Planner, Reading, Scale, Stop,
  TideTable,
}
import random
import ../made_up
import ./model { canal, scale, second, tangle, toy_boat }
import ./plain { PlainPlanner }
import ./samples { lagoon_scale }

type Outcome<T: Owned> = answered(T) | failed(PlanError)

fn outcome<T: Owned>(ask: fn() -> T fails PlanError) -> Outcome<T> {
  :answered(ask() catch error { return :failed(error) })
}

fn expect_same_reach(planner: Planner, plain: PlainPlanner) {
  expect List.filled_by(planner.network.junction_count, at => planner.levels_at(JunctionId(at)))
    == plain.spread()
}

fn arrival_times(planner: Planner, tides: TideTable, departure: Moment) -> Map<Int, Moment> {
  arrivals = planner.arrivals(tides, departure)
  times = Map.of(arrivals, arrival => (Int(arrival.landing.junction), arrival.time))
  expect times.size == arrivals.size and arrivals.is_sorted_by(arrival => arrival.time)
  times
}

// Also checks that the route's legs join up.
fn arrival(planner: Planner, to: JunctionId, tides: TideTable, departure: Moment) -> Moment? {
  route = try planner.route(to, tides, departure)
  var here = planner.origin
  for leg in route.legs {
    used = planner.network.canal(leg.canal)
    expect (used.from, used.to) == (here, leg.to)
      or ((used.to, used.from) == (here, leg.to) and not used.is_one_way)
    here = leg.to
  }

  expect here == to
  route.arrival
}

fn expect_same_answers(planner: Planner, to: JunctionId, tides: TideTable, departure: Moment) {
  plain = PlainPlanner.new(planner)
  expect_same_reach(planner, plain)
  expect outcome(() => arrival_times(planner, tides, departure))
    == outcome(() => plain.arrivals(tides, departure))
  expect outcome(() => arrival(planner, to, tides, departure))
    == outcome(() => plain.arrival(to, tides, departure))
  expect outcome(() => planner.departure_windows(to, tides))
    == outcome(() => plain.windows(to, tides))
}

fn change_at_random(edit planner: Planner, edit rng: random.Rng) {
  id = CanalId(rng.below(planner.network.canals.size))
  match rng.below(4) {
    0 => planner.close(id)
    1 => planner.move_to(JunctionId(rng.below(planner.network.junction_count)))
    else => planner.reopen(id)
  }
}

fn compare_bookings(take planner: Planner, tides: TideTable, count: Int, edit rng: random.Rng) {
  for _ in 0..count {
    for _ in 0..6 { change_at_random(edit planner, edit rng) }
    length = (tides.end() - tides.start()).seconds()
    departure = tides.start() + 1s * rng.below(length + 1) + 1us * (rng.below(3) - 1)
    to = JunctionId(rng.below(planner.network.junction_count))
    expect_same_answers(planner, to, tides, departure)
  }
}

fn city_planner(seed: u64, side: Size, size: Int) -> Planner {
  boat = Boat {
    draft: u32(500 + 50 * size),
    height: u32(1100 + 60 * size),
    beam: u32(1900 + 80 * size),
  }

  Planner.new(made_up.city(seed, side, side), boat, lagoon_scale, JunctionId(0))
}

// A tangle with its times multiplied by `pace`, some of its canals left out, and fewer landings.
fn odd_network(edit rng: random.Rng, pace: Int) -> Network {
  whole = tangle(u64(rng.below(1 << 60)), rng.between(1, 30))
  var network = Network.new()
  for index in 0..whole.junction_count {
    _ = if rng.chance(0.6) { network.add_landing("{index}") } else { network.add_junction() }
  }

  for index, rio in whole.canals {
    if index > 0 and rng.chance(0.1) { continue }
    _ = network.add_canal(Canal { ..rio, seconds: u32(rio.seconds * pace) })
  }

  network
}

// Its readings are unevenly spaced and not always on a whole second, and a few leave the scale.
fn odd_tide(edit rng: random.Rng, pace: Int) -> TideTable {
  (swing, surge) = (1 << rng.between(2, 8), if rng.chance(0.2) { 30 } else { 0 })
  (longest_gap, jitter) = (rng.between(1, 30), rng.below(2))
  var time = second(0), height = rng.below(640)
  TideTable.new(List.filled_by(rng.between(1, 200), _ => {
    time += 1s * pace * rng.between(1, longest_gap) + 1us * jitter * (rng.below(3) - 1)
    height = (height + rng.between(-swing, swing)).clamp(-surge, 639 + surge)
    Reading { time, height: i32(height) }
  }))
}

test "bookings in Venice get the plain answers" {
  set_time_limit(120s)
  var rng = random.new(1)
  compare_bookings(city_planner(1, 24, each(0, 5, 9, 11)), made_up.tides(second(0), 2), 5, edit rng)
}

test "bookings in any city get the plain answers" (seed: u64) {
  var rng = random.new(seed)
  planner = city_planner(seed, rng.between(2, 12), rng.below(12))
  compare_bookings(planner, made_up.tides(second(0), 1), 3, edit rng)
}

test "odd networks and tides get the plain answers, in trips of seconds or years" (seed: u64) {
  var rng = random.new(seed)
  pace = [1, 1, 60, 600, 1700, 100_000_000][rng.below(6)]
  planner = Planner.new(odd_network(edit rng, pace), toy_boat, scale, JunctionId(0))
  compare_bookings(planner, odd_tide(edit rng, min(pace, 50_000_000)), 4, edit rng)
}

// Jobs go through every reading, where `departure_windows` skips through a long stand.
test "a tide with long stands has the same windows as a job with one stop" (seed: u64) {
  var rng = random.new(seed), heights = List<i32>()
  for _ in 0..8 {
    heights.grow_by(rng.between(1, 1 << rng.below(13)), i32(rng.below(640)))
  }

  tides = TideTable.new(List.filled_by(heights.size, i => Reading {
    time: second(i),
    height: heights[i],
  }))

  planner =
    Planner.new(odd_network(edit rng, [1, 60][rng.below(2)]), toy_boat, scale, JunctionId(0))
  junction = JunctionId(rng.below(planner.network.junction_count))
  expect planner.departure_windows(junction, tides)
    == planner.job_windows(Job { ready: tides.start(), stops: [Stop { junction }] }, tides)
}

test "a job in an odd network has the plain windows, and a plan in one of them" (seed: u64) {
  var rng = random.new(seed)
  pace = [0, 1, 600, 1700, 100_000_000][rng.below(5)]
  var planner =
    Planner.new(odd_network(edit rng, pace), toy_boat, Scale.new(-30, 669), JunctionId(0))
  for _ in 0..6 { change_at_random(edit planner, edit rng) }
  tides = odd_tide(edit rng, pace.clamp(1, 50_000_000))
  junction = JunctionId(rng.below(planner.network.junction_count))
  job = Job { ready: tides.start(), stops: [Stop { junction }] }

  windows = planner.job_windows(job, tides)
  expect windows == PlainPlanner.new(planner).windows(junction, tides)
  if planner.plan_job(job, tides) is :plan(plan) {
    expect arrival(planner, junction, tides, plan.visits[0].trip.departure) == plan.finish()
  } else {
    expect windows.is_empty()
  }
}

test "after each of many changes, the words are those of a fresh spread" (seed: u64) {
  var rng = random.new(seed)
  var planner = if rng.chance(0.5) {
    city_planner(seed, rng.between(2, 9), rng.below(12))
  } else {
    Planner.new(odd_network(edit rng, 1), toy_boat, scale, JunctionId(0))
  }

  var plain = PlainPlanner.new(planner)
  for _ in 0..80 {
    change_at_random(edit planner, edit rng)
    plain.follow(planner)
    expect_same_reach(planner, plain)
  }
}

test "a junction can have any number of canals" {
  var network = Network.new(), rng = random.new(1)
  basin = network.add_landing("Basin")
  for index in 0..each(4, 5, 6, 7, 60) {
    quay = network.add_landing("{index}")
    _ = network.add_canal(canal(basin, quay, i32(rng.below(300)), i32(rng.between(300, 639))))
  }

  compare_bookings(
    Planner.new(network, toy_boat, scale, basin),
    odd_tide(edit rng, 5),
    12,
    edit rng,
  )
}
