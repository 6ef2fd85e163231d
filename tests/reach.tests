import canals { Band, Canal, JunctionId, Network, Planner }
import ./model { Model, canal, scale, tangle, toy_boat }

test "canals in a row narrow the levels, and canals side by side widen them" {
  var network = Network.new()
  rialto = network.add_landing("Rialto")
  corner = network.add_junction()
  frari = network.add_landing("Frari")
  lido = network.add_landing("Lido")
  _ = network.add_canal(canal(rialto, corner, 0, 299))
  _ = network.add_canal(canal(frari, corner, 100, 639))
  _ = network.add_canal(canal(rialto, frari, 500, 599))

  planner = Planner.new(network, toy_boat, scale, rialto)
  expect scale.bands(planner.levels_at(frari))
    == [Band { low: 100, high: 299 }, Band { low: 500, high: 599 }]
  expect planner.levels_at(lido) == 0
  expect planner.reachable_landings(299).map(landing => landing.name) == ["Rialto", "Frari"]
  expect planner.reachable_landings(300).map(landing => landing.name) == ["Rialto"]
  expect planner.reachable_landings(640) fails :off_scale(640)
  expect planner.reachable_landings(-1) fails :off_scale(-1)
}

test "a one-way canal doesn't lead back" {
  var network = Network.new()
  rialto = network.add_landing("Rialto")
  frari = network.add_landing("Frari")
  _ = network.add_canal(Canal { ..canal(rialto, frari, 0, 639), is_one_way: true })

  var planner = Planner.new(network, toy_boat, scale, rialto)
  expect planner.levels_at(frari) == u64.max_value()
  planner.move_to(frari)
  expect planner.levels_at(rialto) == 0
}

test "one spread agrees with sixty-four plain searches" (seed: u64, size: u8) {
  network = tangle(seed, 1 + size % 24)
  Model.new(network).expect_same_reach(Planner.new(network, toy_boat, scale, JunctionId(0)))
}
