import canals { Arrival, Planner }
import ../made_up
import ./model {
  Change, Model, frari, rialto, rough_tide, scale, second, side_by_side, tangle, tide_table,
  toy_boat,
}
import ./samples { taxi }

fn names(arrivals: [Arrival]) -> List<Text> { arrivals.map(arrival => arrival.landing.name) }

test "a landing drops out when the tide would turn on the way, or the table would end" {
  planner = side_by_side([(60, 0, 299)])
  tides = tide_table([(0, 200), (100, 290), (200, 380), (300, 290), (400, 200)])
  expect names(planner.arrivals(tides, second(each(40, 340)))) == ["Rialto", "Frari"]
  expect names(planner.arrivals(tides, second(each(41, 341)))) == ["Rialto"]
}

test "water that the table or the scale doesn't cover is refused" {
  planner = side_by_side([(60, 0, 639)])
  stormy = tide_table([(0, 100), (100, 100), (200, 640)])
  expect planner.arrivals(stormy, second(-1)) fails :departure_not_forecast
  expect planner.arrivals(stormy, second(40)).size == 2
  expect planner.arrivals(stormy, second(41)) fails :off_scale(640)
}

test "the arrivals are those of the best of all routes" (seed: u64, changes: [Change]) {
  network = tangle(seed, 6)
  tides = rough_tide(seed)
  var model = Model.new(network), planner = Planner.new(network, toy_boat, scale, rialto)
  for change in changes { model.apply(edit planner, change) }

  for at in 0..=tides.end().seconds() by 17 {
    arrivals = planner.arrivals(tides, second(at))
    times = Map.of(arrivals, arrival => (arrival.landing.junction, arrival.time - second(at)))
    expect times == model.quickest_times(tides, second(at)) and times.size == arrivals.size
    expect arrivals.map(arrival => arrival.time).is_sorted()
  }
}

test "in a city, arrivals, routes and windows all agree" {
  network = made_up.city(each(1, 2), 10, 10)
  tides = made_up.tides(second(0), 1)
  planner = Planner.new(network, taxi, tides.scale(), rialto)
  windows = network.landings.map(landing => planner.departure_windows(landing.junction, tides))
  for at in 0..20 * 3600 by 2500 {
    arrivals = planner.arrivals(tides, second(at))
    for i, landing in network.landings {
      time = arrivals.first_where(arrival => arrival.landing == landing)?.time
      expect planner.route(landing.junction, tides, second(at))?.arrival == time
      expect windows[i].any(window => window.first <= second(at) <= window.last)
        == (time is not none)
    }
  }
}

test "a trip may meet more spans of levels than a race has lanes" {
  planner = side_by_side([(400, 0, 399), (500, 0, 639)])
  flood = tide_table(List.filled_by(64, i => (10 * i, i32(10 * i))))
  expect planner.arrivals(flood, second(0)).map(arrival => arrival.time) == [second(0), second(500)]
}

test "a trip's time is exact on either side of the most that a lane can hold" {
  seconds = each(u32(65_534), 65_535, 65_536)
  planner = side_by_side([(seconds, 0, 639)])
  still = tide_table([(0, 100), (100_000, 100)])
  expect planner.arrivals(still, second(0)).last()?.time == second(seconds)
  expect planner.route(frari, still, second(0))?.arrival == second(seconds)
  expect planner.departure_windows(frari, still).last()?.last == second(100_000 - seconds)
}
