// Compares the package with the model for any boat and scale, and for readings at any microsecond.

import canals { Boat, Canal, JunctionId, Planner, Reading, Scale, TideTable }
import random
import ./model { Change, Gauge, Model, rialto, second, tangle_of }

// A scale may be far above or below the datum, and have steps from a millimeter to kilometers.
fn any_gauge(edit rng: random.Rng) -> Gauge {
  step = [1, 1, 2, 7, 20, 997, 1 << 24][rng.below(7)]
  lowest = match rng.below(4) {
    0 => -64 * step - rng.below(1000)
    1 => rng.below(1000)
    else => -rng.below(64 * step)
  }

  Gauge { lowest, step }
}

// Favors the ends of a level's band, where a slip in rounding would show.
fn height_near(gauge: Gauge, level: Int, edit rng: random.Rng) -> Int {
  gauge.lowest + level * gauge.step + [0, gauge.step - 1, rng.below(gauge.step)][rng.below(3)]
}

// Some canals are dry at the datum, and some have bridges below it.
fn any_canal(gauge: Gauge, boat: Boat, ends: Canal, edit rng: random.Rng) -> Canal {
  floats_from = height_near(gauge, rng.between(-25, 35), edit rng)
  clears_until = height_near(gauge, rng.between(28, 90), edit rng)
  Canal {
    ..ends,
    width: u32(boat.beam + rng.below(12)),
    depth: i32(boat.draft - floats_from + 1),
    bridge: if rng.chance(0.8) { i32(clears_until + boat.height + 1) } else { none },
  }
}

// Some readings are only a microsecond apart, and some tables start before 1970.
fn any_tide(gauge: Gauge, edit rng: random.Rng) -> TideTable {
  var time = second(rng.between(-100, 100)), level = rng.below(64)
  TideTable.new(List.filled_by(rng.between(1, 12), _ => {
    time += match rng.below(5) {
      0 => 1us
      1 => 1us * rng.between(1, 30_000_000)
      else => 1s * rng.between(1, 30) + 1us * rng.between(-1, 1)
    }

    level = (level + rng.between(-12, 12)).clamp(0, 63)
    Reading { time, height: i32(height_near(gauge, level, edit rng)) }
  }))
}

type World { model: Model, planner: Planner, tides: TideTable }

fn World.new(seed: u64, junction_count: Int, changes: [Change]) -> World {
  var rng = random.new(~seed)
  gauge = any_gauge(edit rng)
  boat = Boat {
    draft: u32(rng.below(3000)),
    height: u32(rng.below(5000)),
    beam: u32(rng.below(9000)),
  }

  network = tangle_of(seed, junction_count, ends => any_canal(gauge, boat, ends, edit rng))

  // Any top in the last sixty-four millimeters gives the same scale.
  scale = Scale.new(i32(gauge.lowest), i32(gauge.highest() - rng.below(64)))
  var model = Model { ..Model.new(network), boat, gauge }
  var planner = Planner.new(network, boat, scale, rialto)
  for change in changes { model.apply(edit planner, change) }
  World { model, planner, tides: any_tide(gauge, edit rng) }
}

// The moments at which a trip of whole seconds would start or end on a reading, and those beside
// them.
fn World.close_calls(self, seconds: [Int]) -> List<Moment> {
  @tides.readings.flat_map(reading => {
    seconds.flat_map(
      before => [-1, 0, 1].map(nudge => reading.time - 1s * before + 1us * nudge)[..]
    )
  })
}

test "any boat reaches the model's landings at any height" (seed: u64, changes: [Change]) {
  World { model, planner, tides: _ } = World.new(seed, 8, changes)
  model.expect_same_reach(planner)

  for level in 0..64 {
    (low, high) = model.gauge.band(level)
    reached = model.reached(level)
    for water in [low, high] {
      expect Set.of(planner.reachable_landings(i32(water)).map(landing => landing.junction))
        == reached
      for index in 0..model.junction_count {
        bands = planner.scale.bands(planner.levels_at(JunctionId(index)))
        expect bands.any(band => band.low <= water <= band.high) == reached.has(JunctionId(index))
      }
    }
  }

  for water in [i32(model.gauge.lowest - 1), i32(model.gauge.highest() + 1)] {
    expect planner.reachable_landings(water) fails :off_scale(water)
  }
}

test "any boat gets the model's routes, arrivals and windows" (seed: u64, changes: [Change]) {
  world = World.new(seed, 5, changes)
  World { model, planner, tides } = world
  destination = JunctionId(Int(seed % 5))
  windows = planner.departure_windows(destination, tides)
  for i, found in windows {
    expect found.first <= found.last and (i == 0 or windows[i - 1].last + 1us < found.first)
  }

  // An answer can only change where the departure or the arrival passes a reading.
  for departure in world.close_calls([0] + model.trip_lengths(destination)) {
    expected = model.quickest_times(tides, departure)
    expect windows.any(found => found.first <= departure <= found.last) == expected.has(destination)
    if not tides.start() <= departure <= tides.end() { continue }

    arrivals = planner.arrivals(tides, departure)
    expect Map.of(arrivals, arrival => (arrival.landing.junction, arrival.time - departure))
      == expected
    route = planner.route(destination, tides, departure) catch :arrival_not_forecast { none }
    expect route.map(found => found.arrival - departure) == expected.get(destination)
    if route is some(found) { model.expect_safe(found, destination, tides) }
  }
}
