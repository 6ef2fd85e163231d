// Times departure windows for water that stands still for days, with a reading every second. It
// exits with 1 if any is too slow, and panics on a wrong answer.

import canals { Canal, Planner, Reading, TideTable, Window }
import random
import ../tests/samples { at, at_base, hotel, lagoon_scale, table_of, taxi, to_hotel }

fn canal(seconds: Int, depth: Int, bridge: i32?) -> Canal {
  Canal { ..to_hotel, seconds: u32(seconds), depth: i32(depth), bridge }
}

fn side_by_side(ways: [Canal]) -> Planner { at_base(ways, lagoon_scale) }

fn is_long_stand_quick() -> Bool {
  planner = side_by_side([canal(600, 3000, 1500), canal(900, 800, 2100), canal(700, 200, none)])
  published =
    table_of([(at(0), -700), (at(6), 300), (at(6 + 11 * 24), 300), (at(12 + 11 * 24), 1500)])
  tides = published.filled_in(1s)

  (windows, took) = time_windows(planner, tides)
  if windows != [Window { first: tides.start(), last: tides.end() - 700s }] {
    panic("the boat can leave until 700 seconds before the end")
  }

  Console.print("The windows for a stand of eleven days took {took}")
  took < 1s
}

// Each canal takes from ten minutes to two days, and is only passable for some of the tide.
fn any_canals(edit rng: random.Rng) -> Planner {
  side_by_side(List.filled_by(rng.between(2, 8), _ => {
    seconds = [600, 600, 3 * 3600, 48 * 3600][rng.below(4)] + rng.below(600)
    floats_from = rng.between(-1000, 700)
    clears_until = floats_from + rng.between(300, 1800)
    canal(seconds, taxi.draft - floats_from, i32(taxi.height + clears_until))
  }))
}

// The water rises for six hours, stands for four days, and rises again. It has a reading every so
// many seconds, each of which may be out by up to `ripple` millimeters.
fn stand_at(height: Int, ripple: Int, gap: Int) -> TideTable {
  (flood, stand) = (6 * 3600, 4 * 24 * 3600)
  var rng = random.new(1)
  TideTable.new(List.filled_by((2 * flood + stand) / gap + 1, index => {
    seconds = index * gap
    below = (height + 700) * max(flood - seconds, 0) / flood
    above = (1500 - height) * max(seconds - flood - stand, 0) / flood
    water = height - below + above + rng.between(-ripple, ripple)
    Reading { time: Moment.epoch() + 1s * seconds, height: i32(water) }
  }))
}

fn time_windows(planner: Planner, tides: TideTable) -> (List<Window>, Duration) {
  start = Clock.monotonic()
  windows = planner.departure_windows(hotel, tides)
  (windows, Clock.monotonic() - start)
}

fn grows_in_step(seed: u64) -> Bool {
  var rng = random.new(seed)
  planner = any_canals(edit rng)
  (height, ripple) = (rng.between(-200, 1000), [0, 20, 90][rng.below(3)])
  sparse = time_windows(planner, stand_at(height, ripple, 60)).1
  dense = time_windows(planner, stand_at(height, ripple, 1)).1
  Console.print("Stand {seed}: {sparse} by the minute, and {dense} by the second")

  // There are sixty times the readings. The rest is room for a busy machine.
  dense < sparse * 60 * 4 + 200ms
}

fn main() -> u8 {
  var is_too_slow = not is_long_stand_quick()
  for seed in 0..40 {
    if not grows_in_step(u64(seed)) { is_too_slow = true }
  }

  u8(is_too_slow)
}
