import canals { Band, Boat, Canal, CanalId, JunctionId, Network, Planner, Scale }
import random
import ../made_up
import ./model { Change, Model, canal, rough_tide, scale, tangle, tide_table, toy_boat }
import ./plain { PlainPlanner }
import ./samples { at, at_base, base, hotel, lagoon_scale, morning_ebb, taxi, to_hotel }

test "closing a canal leaves the levels that have another way" {
  var network = Network.new()
  rialto = network.add_landing("Rialto")
  frari = network.add_landing("Frari")
  wide = network.add_canal(canal(rialto, frari, 0, 639))
  _ = network.add_canal(canal(rialto, frari, 200, 299))

  var planner = Planner.new(network, toy_boat, scale, rialto)
  planner.close(wide)
  planner.close(wide)
  expect planner.is_closed(wide) and planner.canal_levels(wide) == 0
  expect scale.bands(planner.levels_at(frari)) == [Band { low: 200, high: 299 }]

  planner.reopen(wide)
  expect not planner.is_closed(wide) and planner.levels_at(frari) == u64.max_value()
}

test "a ring of canals that's cut off doesn't keep itself reachable" {
  var network = Network.new()
  rialto = network.add_landing("Rialto")
  ring = ["Frari", "Carmini", "Tolentini"].map(name => network.add_landing(name))
  way_in = network.add_canal(canal(rialto, ring[0], 0, 639))
  for i in 0..3 {
    _ = network.add_canal(canal(ring[i], ring[(i + 1) % 3], 0, 639))
  }

  var planner = Planner.new(network, toy_boat, scale, rialto)
  planner.close(way_in)
  expect ring.all(junction => planner.levels_at(junction) == 0)
  expect planner.reachable_landings(300).map(landing => landing.name) == ["Rialto"]
}

test "a canal that comes back to its own junction changes nothing, open or closed" {
  var planner = at_base([to_hotel, Canal { ..to_hotel, to: base, seconds: 0 }])
  circle = CanalId(1)
  expect planner.canal_levels(circle) == u64.max_value()
  expect_direct_route(planner)

  planner.close(circle)
  expect planner.canal_levels(circle) == 0
  expect_direct_route(planner)

  planner.reopen(circle)
  expect planner.canal_levels(circle) == u64.max_value()
  expect_direct_route(planner)
}

fn expect_direct_route(planner: Planner) {
  expect planner.levels_at(hotel) == u64.max_value()
  route = planner.route(hotel, morning_ebb, at(6))
  expect route?.legs.size == 1 and route?.arrival == at(6, 10)
}

test "a closure in a one-way ring cuts off the landings between it and the boat" {
  var network = Network.new()
  ring = List.filled_by(1000, index => network.add_landing("{index}"))
  for index, from in ring {
    to = ring[(index + 1) % ring.size]
    _ = network.add_canal(Canal { ..to_hotel, from, to, seconds: 10, is_one_way: true })
  }

  var planner = Planner.new(network, taxi, Scale.new(0, 639), ring[0])
  expect planner.reachable_landings(400) == network.landings

  planner.close(CanalId(599))
  expect planner.reachable_landings(400) == network.landings[..600]

  planner.move_to(ring[700])
  expect planner.reachable_landings(400) == network.landings[..600] + network.landings[700..]
  expect planner.route(ring[600], morning_ebb, at(6)) is none

  planner.reopen(CanalId(599))
  expect planner.reachable_landings(400) == network.landings
  route = planner.route(ring[600], morning_ebb, at(6))
  expect route?.legs.size == 900 and route?.arrival == at(8, 30)
}

test "after any changes, it agrees with plain searches" (seed: u64, size: u8, changes: [Change]) {
  network = tangle(seed, 1 + size % 10)
  var model = Model.new(network), planner = Planner.new(network, toy_boat, scale, JunctionId(0))
  for change in changes {
    model.apply(edit planner, change)
    model.expect_same_reach(planner)
  }
}

test "closing every canal in turn never makes a landing reachable" (seed: u64) {
  network = tangle(seed, 16)
  var planner = Planner.new(network, toy_boat, scale, JunctionId(0)), rng = random.new(seed)
  var order = List.filled_by(network.canals.size, index => CanalId(index))
  rng.shuffle(edit order)
  for id in order {
    before = network.landings.map(landing => planner.levels_at(landing.junction))
    planner.close(id)
    for i, landing in network.landings {
      expect planner.levels_at(landing.junction) & ~before[i] == 0
    }
  }

  expect planner.reachable_landings(300).size == 1
}

test "a long run of repairs in a city ends up where a fresh spread does" {
  network = made_up.city(each(1, 2, 3), 12, 12)
  var planner = Planner.new(network, taxi, lagoon_scale, JunctionId(0))
  var plain = PlainPlanner.new(planner), rng = random.new(1)
  for _ in 0..300 {
    id = CanalId(rng.below(network.canals.size))
    if rng.chance(0.4) { planner.close(id) } else { planner.reopen(id) }

    plain.follow(planner)
    for index, fresh in plain.spread() { expect planner.levels_at(JunctionId(index)) == fresh }
  }
}

// With so many one-way canals, the boat's pocket is often large enough to be mended.
test "all through a storm in a city of one-way canals, the words are a fresh spread's" (seed: u64) {
  city = made_up.city(seed, 12, 12)
  var network = Network.new(), rng = random.new(seed)
  for _ in 0..city.junction_count { _ = network.add_junction() }
  for rio in city.canals {
    _ = network.add_canal(Canal { ..rio, is_one_way: rng.chance(0.5) })
  }

  boat = Boat { ..taxi, beam: 1900 }
  var planner = Planner.new(network, boat, lagoon_scale, JunctionId(rng.below(3)))
  var plain = PlainPlanner.new(planner)
  ids = List.filled_by(10, _ => CanalId(rng.below(network.canals.size)))
  for is_closing in [true, false] {
    for id in ids {
      if is_closing { planner.close(id) } else { planner.reopen(id) }
      plain.follow(planner)
      for index, fresh in plain.spread() { expect planner.levels_at(JunctionId(index)) == fresh }
    }
  }
}

test "on a moving tide, a closure never adds a landing or brings one nearer" (seed: u64) {
  network = tangle(seed, 8)
  tides = rough_tide(seed)
  var planner = Planner.new(network, toy_boat, scale, JunctionId(0))
  for index in 0..network.canals.size {
    before = planner.arrivals(tides, tides.start())
    planner.close(CanalId(index))
    for now in planner.arrivals(tides, tides.start()) {
      expect before.any(earlier => earlier.landing == now.landing and earlier.time <= now.time)
    }
  }
}

test "a very long chain of the slowest canals can be cut, mended and routed along" {
  var network = Network.new()
  start = network.add_junction()
  var end = start
  for _ in 0..20_000 {
    next = network.add_junction()
    _ = network.add_canal(Canal { ..canal(end, next, 0, 639), seconds: u32.max_value() })
    end = next
  }

  var planner = Planner.new(network, toy_boat, scale, start)
  planner.close(CanalId(0))
  expect planner.levels_at(end) == 0
  planner.reopen(CanalId(0))
  expect planner.levels_at(end) == u64.max_value()

  // The trip would take longer than a Duration can hold.
  ages = tide_table([(-500_000_000_000, 100), (500_000_000_000, 100)])
  expect planner.route(end, ages, ages.start()) fails :arrival_not_forecast
  expect planner.departure_windows(end, ages).is_empty()
}
