import canals { Canal, CanalId, Leg, Network, Planner, Reading, TideTable }
import ./model {
  Change, Model, canal, frari, rialto, rough_tide, scale, second, side_by_side, tangle, tide_table,
  toy_boat,
}

test "a rising tide sends the boat the long way, and a closed canal the longer way" {
  var planner = side_by_side([(60, 0, 299), (100, 0, 639), (150, 0, 639)])
  tides = tide_table([(0, 200), (100, 290), (200, 380), (300, 470)])
  expect planner.route(frari, tides, second(40))?.arrival == second(100)
  expect planner.route(frari, tides, second(41))?.legs == [Leg { canal: CanalId(1), to: frari }]

  planner.close(CanalId(1))
  expect planner.route(frari, tides, second(41))?.arrival == second(191)
}

test "a way for each level isn't a way for the whole trip" {
  planner = side_by_side([(60, 0, 299), (60, 300, 639)])
  expect planner.levels_at(frari) == u64.max_value()
  expect planner.route(frari, tide_table([(0, 295), (60, 305)]), second(0)) is none
}

test "a high water in the middle of the trip counts" {
  planner = side_by_side([(60, 0, 299)])
  expect planner.route(frari, tide_table([(0, 290), (30, 299), (60, 290)]), second(0)) is not none
  expect planner.route(frari, tide_table([(0, 290), (30, 300), (60, 290)]), second(0)) is none
}

test "a detour is held to the levels of its own longer trip" {
  planner = side_by_side([(60, 0, 299), (120, 0, 399)])
  expect planner.route(frari, tide_table([(0, 290), (60, 350), (120, 400)]), second(0)) is none
}

test "the route to where the boat already is has no legs" {
  route = side_by_side([]).route(rialto, tide_table([(5, 0)]), second(5))
  expect route is some(found) and found.legs.is_empty() and found.arrival == second(5)
}

test "a trip that the table or the scale doesn't cover is refused, and others aren't" {
  planner = side_by_side([(60, 0, 639)])
  tides = tide_table([(0, 100), (100, 100)])
  expect planner.route(frari, tides, second(each(-1, 101))) fails :departure_not_forecast
  expect planner.route(frari, tides, second(40) + 1us) fails :arrival_not_forecast

  surge = each(i32(-1), 640)
  stormy = tide_table([(0, 100), (100, 100), (200, surge)])
  expect planner.route(frari, stormy, second(40)) is not none
  expect planner.route(frari, stormy, second(41)) fails :off_scale(surge)
}

test "a trip can't be squeezed in at the end of time" {
  end = Moment.epoch() + Duration.from_seconds(Int.max_value())
  tides = TideTable.new([Reading { time: end - 1m, height: 0 }, Reading { time: end, height: 0 }])
  expect side_by_side([(60, 0, 639)]).route(frari, tides, end - 1m)?.arrival == end
  expect side_by_side([(61, 0, 639)]).route(frari, tides, end - 1m) fails :arrival_not_forecast
}

test "a route is safe, and as quick as the best of all routes" (seed: u64, changes: [Change]) {
  network = tangle(seed, 6)
  tides = rough_tide(seed)
  var model = Model.new(network), planner = Planner.new(network, toy_boat, scale, rialto)
  for change in changes { model.apply(edit planner, change) }

  for at in 0..=tides.end().seconds() by 17 {
    expected = model.quickest_times(tides, second(at))
    for landing in network.landings {
      route = planner.route(landing.junction, tides, second(at)) catch :arrival_not_forecast {
        none
      }

      expect route.map(found => found.arrival - second(at)) == expected.get(landing.junction)
      if route is some(found) { model.expect_safe(found, landing.junction, tides) }
    }
  }
}

test "a route, or the lack of one, is the same once the rest of the forecast is known" (seed: u64) {
  network = tangle(seed, 6)
  (planner, whole) = (Planner.new(network, toy_boat, scale, rialto), rough_tide(seed))
  for known in 1..=whole.readings.size {
    // The table is cut short at a reading, or leaves the scale from there on.
    surge = whole.readings[known..].map(reading => Reading { ..reading, height: 640 })
    for rest in [List<Reading>(), surge] {
      partial = TideTable.new(whole.readings[..known] + rest)
      for at in 0..=partial.end().seconds() by 17 {
        for landing in network.landings {
          route = planner.route(landing.junction, partial, second(at)) catch _ { continue }
          expect route?.arrival == planner.route(landing.junction, whole, second(at))?.arrival
        }
      }
    }
  }
}

test "a route gets out of a ring of canals that take no time" {
  var network = Network.new()
  ring = List.filled_by(6, _ => network.add_junction())
  for (from, to) in [(1, 2), (2, 3), (3, 1), (1, 4), (1, 5), (5, 0)] {
    _ = network.add_canal(Canal { ..canal(ring[from], ring[to], 0, 639), seconds: 0 })
  }

  (planner, tides) = (Planner.new(network, toy_boat, scale, rialto), tide_table([(0, 100)]))
  destination = ring[each(1..6)]
  route = planner.route(destination, tides, second(0)) else panic("they're all joined")
  Model.new(network).expect_safe(route, destination, tides)
}

test "a route doesn't go round a ring of canals that take no time" {
  var network = Network.new()
  quay = network.add_landing("Quay")
  basin = network.add_junction()
  dock = network.add_junction()
  steps = network.add_landing("Steps")
  for (from, to, seconds) in [
    (dock, basin, 60),
    (steps, basin, 0),
    (basin, dock, 0),
    (basin, steps, 0),
    (basin, steps, 60),
    (dock, basin, 0),
    (basin, quay, 60),
  ] {
    _ = network.add_canal(Canal { ..canal(from, to, 0, 639), seconds: u32(seconds) })
  }

  still = tide_table([(0, 100), (1000, 100)])
  route = Planner.new(network, toy_boat, scale, quay).route(steps, still, second(0))
    else panic("they're all joined")
  expect route.legs.map(leg => leg.to) == [basin, steps]
}
