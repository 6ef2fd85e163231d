import ../tests/model { Change, Model, rialto, scale, tangle, taxi }

test "a planner's words are always settled" (seed: u64, size: u8, changes: [Change]) {
  network = tangle(seed, 1 + size % 10)
  var model = Model.new(network), planner = Planner.new(network, taxi, scale, rialto)
  claim planner.reach.is_settled(planner.graph.nodes)
  for change in changes {
    model.apply(edit planner, change)
    claim planner.reach.is_settled(planner.graph.nodes)
  }
}
