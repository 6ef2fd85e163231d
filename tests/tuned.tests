// Compares the tuned planner's answers and failures with the plain one's.

import canals { Boat, JunctionId, Network, PlanError, Planner, TideTable }
import random
import ../made_up
import ./model { canal, checked_arrival, scale, second, toy_boat }
import ./odd { change_at_random, odd_network, odd_tide }
import ./plain { PlainPlanner }
import ./samples { lagoon_scale }

type Outcome<T: Owned> = answered(T) | failed(PlanError)

fn outcome<T: Owned>(ask: fn() -> T fails PlanError) -> Outcome<T> {
  :answered(ask() catch error { return :failed(error) })
}

fn expect_same_reach(planner: Planner, plain: PlainPlanner) {
  expect List.filled_by(planner.network.junction_count, at => planner.levels_at(JunctionId(at)))
    == plain.spread()
}

fn arrival_times(planner: Planner, tides: TideTable, departure: Moment) -> Map<Int, Moment> {
  arrivals = planner.arrivals(tides, departure)
  times = Map.of(arrivals, arrival => (Int(arrival.landing.junction), arrival.time))
  expect times.size == arrivals.size and arrivals.is_sorted_by(arrival => arrival.time)
  times
}

fn expect_same_answers(planner: Planner, to: JunctionId, tides: TideTable, departure: Moment) {
  plain = PlainPlanner.new(planner)
  expect_same_reach(planner, plain)
  expect outcome(() => arrival_times(planner, tides, departure))
    == outcome(() => plain.arrivals(tides, departure))
  expect outcome(() => checked_arrival(planner, to, tides, departure))
    == outcome(() => plain.arrival(to, tides, departure))
  expect outcome(() => planner.departure_windows(to, tides))
    == outcome(() => plain.windows(to, tides))
}

fn compare_bookings(take planner: Planner, tides: TideTable, count: Int, edit rng: random.Rng) {
  for _ in 0..count {
    for _ in 0..6 { change_at_random(edit planner, edit rng) }
    length = (tides.end() - tides.start()).seconds()
    departure = tides.start() + 1s * rng.below(length + 1) + 1us * (rng.below(3) - 1)
    to = JunctionId(rng.below(planner.network.junction_count))
    expect_same_answers(planner, to, tides, departure)
  }
}

fn city_planner(seed: u64, side: Size, size: Int) -> Planner {
  boat = Boat {
    draft: u32(500 + 50 * size),
    height: u32(1100 + 60 * size),
    beam: u32(1900 + 80 * size),
  }

  Planner.new(made_up.city(seed, side, side), boat, lagoon_scale, JunctionId(0))
}

test "bookings in Venice get the plain answers" {
  set_time_limit(120s)
  var rng = random.new(1)
  compare_bookings(city_planner(1, 24, each(0, 5, 9, 11)), made_up.tides(second(0), 2), 5, edit rng)
}

test "bookings in any city get the plain answers" (seed: u64) {
  var rng = random.new(seed)
  planner = city_planner(seed, rng.between(2, 12), rng.below(12))
  compare_bookings(planner, made_up.tides(second(0), 1), 3, edit rng)
}

test "odd networks and tides get the plain answers, in trips of seconds or years" (seed: u64) {
  var rng = random.new(seed)
  pace = [1, 1, 60, 600, 1700, 100_000_000][rng.below(6)]
  planner = Planner.new(odd_network(edit rng, pace), toy_boat, scale, JunctionId(0))
  compare_bookings(planner, odd_tide(edit rng, min(pace, 50_000_000)), 4, edit rng)
}

test "after each of many changes, the words are those of a fresh spread" (seed: u64) {
  var rng = random.new(seed)
  var planner = if rng.chance(0.5) {
    city_planner(seed, rng.between(2, 9), rng.below(12))
  } else {
    Planner.new(odd_network(edit rng, 1), toy_boat, scale, JunctionId(0))
  }

  var plain = PlainPlanner.new(planner)
  for _ in 0..80 {
    change_at_random(edit planner, edit rng)
    plain.follow(planner)
    expect_same_reach(planner, plain)
  }
}

test "a junction can have any number of canals" {
  var network = Network.new(), rng = random.new(1)
  basin = network.add_landing("Basin")
  for index in 0..each(4, 5, 6, 7, 60) {
    quay = network.add_landing("{index}")
    _ = network.add_canal(canal(basin, quay, i32(rng.below(300)), i32(rng.between(300, 639))))
  }

  compare_bookings(
    Planner.new(network, toy_boat, scale, basin),
    odd_tide(edit rng, 5),
    12,
    edit rng,
  )
}
