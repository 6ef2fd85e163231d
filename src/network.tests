fn canal(from: JunctionId, to: JunctionId) -> Canal {
  Canal { from, to, seconds: 60, width: 4000, depth: 1800, bridge: none }
}

test "junctions and canals are numbered as they're added" {
  var network = Network.new()
  corner = network.add_junction()
  rialto = network.add_landing("Rialto")
  expect Int(corner) == 0 and Int(rialto) == 1
  expect network.landings == [Landing { name: "Rialto", junction: rialto }]
  expect network.find_landing("Rialto") == rialto and network.find_landing("Lido") is none

  there = network.add_canal(canal(corner, rialto))
  back = network.add_canal(canal(rialto, corner))
  expect Int(there) == 0 and Int(back) == 1
  expect network.canal(back).from == rialto
}

test "a canal to nowhere is refused" {
  var network = Network.new()
  corner = network.add_junction()
  expect network.add_canal(canal(corner, JunctionId(1))) fails :unknown_junction(JunctionId(1))
  expect network.add_canal(canal(JunctionId(7), corner)) fails :unknown_junction(JunctionId(7))
  expect network.canals.is_empty()
}

test "two landings can't share a name" {
  var network = Network.new()
  _ = network.add_landing("Rialto")
  expect network.add_landing("Rialto") fails :repeated_landing("Rialto")
  expect network.junction_count == 1 and network.landings.size == 1
}
