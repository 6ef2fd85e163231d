import canals { CanalId, Planner, Window }
import ./model {
  Change, Model, frari, rialto, rough_tide, scale, second, side_by_side, tangle, tide_table,
  toy_boat,
}

fn window(first: Int, last: Int) -> Window { Window { first: second(first), last: second(last) } }

// One rise and fall, by 100 mm every 100 seconds.
const one_tide = tide_table(List.filled_by(13, i => (100 * i, i32(600 - 100 * (i - 6).abs()))))

test "a canal that's shallow and low has a window on the flood and another on the ebb" {
  planner = side_by_side([(60, 100, 309)])
  expect planner.departure_windows(frari, one_tide) == [window(100, 240), window(900, 1040)]
}

test "a trip that only just fits has a window of one moment" {
  expect side_by_side([(200, 100, 309)]).departure_windows(frari, one_tide)
    == [window(100, 100), window(900, 900)]
  expect side_by_side([(201, 100, 309)]).departure_windows(frari, one_tide).is_empty()
}

test "a window goes on when another route takes over, until that one is closed" {
  var planner = side_by_side([(60, 0, 309), (90, 200, 639)])
  expect planner.departure_windows(frari, one_tide) == [window(0, 1140)]

  planner.close(CanalId(1))
  expect planner.departure_windows(frari, one_tide) == [window(0, 240), window(900, 1140)]
}

test "there's a gap while the tide crosses from one route's levels to another's" {
  planner = side_by_side([(60, 0, 309), (60, 300, 639)])
  expect planner.departure_windows(frari, one_tide)
    == [window(0, 240), window(300, 840), window(900, 1140)]
}

test "the boat can always go nowhere" {
  expect side_by_side([]).departure_windows(rialto, one_tide) == [window(0, 1200)]
  expect side_by_side([]).departure_windows(rialto, tide_table([(5, 0)])) == [window(5, 5)]
  expect side_by_side([]).departure_windows(frari, one_tide).is_empty()
}

test "a table that leaves the scale is refused" {
  stormy = tide_table([(0, 100), (100, 100), (200, 640)])
  expect side_by_side([]).departure_windows(frari, stormy) fails :off_scale(640)
}

test "the windows are exactly the times that have a safe route" (seed: u64, changes: [Change]) {
  network = tangle(seed, 5)
  tides = rough_tide(seed)
  var model = Model.new(network), planner = Planner.new(network, toy_boat, scale, rialto)
  for change in changes { model.apply(edit planner, change) }

  destination = network.landings[Int(seed % 5)].junction
  windows = planner.departure_windows(destination, tides)
  for i, found in windows {
    expect found.first <= found.last and (i == 0 or windows[i - 1].last + 1us < found.first)
  }

  // An answer can only change on a whole second, so this tries each one, and just either side of
  // it.
  for at in -1..=tides.end().seconds() + 1 {
    for time in [second(at) - 1us, second(at), second(at) + 1us] {
      is_offered = windows.any(found => found.first <= time <= found.last)
      expect is_offered == model.quickest_times(tides, time).has(destination)
      if is_offered { expect planner.route(destination, tides, time) is not none }
    }
  }
}
