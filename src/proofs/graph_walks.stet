// The walks through a faithful graph are the ways through its chart.

part of graph

// The true time of a slot's canal, even if it's too long for the slot.
pub spec fn Graph.seconds_in(self, node: Int, index: Int) -> Int {
  if not @has_slot(node, index) or @canals[node][index] == no_canal { return 0 }
  @chart.canals.get(Int(@canals[node][index]))?.seconds else 0
}

pub spec fn Graph.owner(self, node: Int) -> JunctionId { @owners.get(node) else JunctionId(0) }

// Whether a boat can leave by the slot at all the levels.
pub spec fn Graph.lets_out(self, node: Int, index: Int, levels: Levels) -> Bool {
  0 <= node < @nodes.size
    and 0 <= index < slot_count
    and @nodes[node].gates[index] & no_exit == 0
    and has_all(levels_in(@nodes[node].gates[index]), levels)
}

// The legs, and then the slot's canal if it has one.
spec fn Graph.extended(self, legs: [Leg], node: Int, index: Int) -> Course {
  if not @has_slot(node, index) or @canals[node][index] == no_canal { return Course { legs } }
  Course { legs: legs + [Leg { canal: @canals[node][index], to: @owner(@nodes[node].to[index]) }] }
}

proof fn way_goes_on(
  graph: Graph,
  legs: [Leg],
  from: JunctionId,
  node: Int,
  index: Int,
  levels: Levels,
) {
  require graph.is_faithful(), graph.lets_out(node, index, levels)
  require graph.chart.is_way(legs, from, graph.owner(node), levels)

  spec longer = graph.extended(legs, node, index).legs
  claim graph.chart.is_way(longer, from, graph.owner(graph.nodes[node].to[index]), levels)
  claim seconds_along(graph.chart.canals, longer)
    == seconds_along(graph.chart.canals, legs) + graph.seconds_in(node, index)

  prove graph.is_accounted_for(node, index)
  if graph.canals[node][index] != no_canal { prove graph.is_laid(Int(graph.canals[node][index])) }
}

pub proof fn graph_is_mirrored(graph: Graph) {
  require graph.is_faithful()

  claim is_mirrored(graph.nodes)

  prove every node in 0..graph.nodes.size {
    every index in 0..slot_count { has_mirror(graph.nodes, node, index) }
  } by {
    slot_is_mirrored(graph, node, index)
  }
}

proof fn slot_is_mirrored(graph: Graph, node: Int, index: Int) {
  require graph.is_faithful(), graph.has_slot(node, index)

  claim has_mirror(graph.nodes, node, index) and graph.nodes[node].to[index] < graph.nodes.size

  id = Int(graph.canals[node][index])
  if id != Int(no_canal) {
    (canal, levels) = (graph.chart.canals[id], graph.chart.words[id])
    prove are_opposite(gate_for(canal, levels, no_entry), gate_for(canal, levels, no_exit))
  }
}

pub proof fn walk_is_way(graph: Graph, level: Level, from: Int, to: Int) {
  require graph.is_faithful(), leads(graph.nodes, no_exit, level, from, to)

  spec start = graph.owner(from)
  claim graph.chart.reaches(start, graph.owner(to), level)

  levels = u64(1) << level
  prove graph.chart.reaches(start, start, level)

  prove every node in 0..graph.nodes.size {
    every index in 0..slot_count {
      if graph.chart.reaches(start, graph.owner(node), level)
          and is_open(graph.nodes, no_exit, level, node, index) {
        graph.chart.reaches(start, graph.owner(graph.nodes[node].to[index]), level)
      }
    }
  } by {
    next = graph.owner(graph.nodes[node].to[index])
    prove every course: Course {
      if graph.chart.is_way(course.legs, start, graph.owner(node), levels) {
        graph.chart.is_way(graph.extended(course.legs, node, index).legs, start, next, levels)
      }
    } by {
      way_goes_on(graph, course.legs, start, node, index, levels)
    }
  }

  stays_inside(
    graph.nodes,
    no_exit,
    level,
    from,
    to,
    node => graph.chart.reaches(start, graph.owner(node), level),
  )
}

// A junction and its spare nodes all lead to each other.
proof fn spare_is_linked(graph: Graph, level: Level, node: Int) {
  require graph.is_faithful(), 0 <= node < graph.nodes.size
  decreases node

  claim leads(graph.nodes, shut, level, node, Int(graph.owners[node]))

  leads_further(graph.nodes, shut, level, node)
  if node >= graph.chart.junction_count {
    parent = graph.nodes[node].to[0]
    spare_is_linked(graph, level, parent)
    carries_on(graph.nodes, shut, graph.nodes, shut, level, node, parent, Int(graph.owners[node]))
  }
}

pub proof fn walk_takes_canal(
  graph: Graph,
  level: Level,
  start: Int,
  id: Int,
  from: JunctionId,
  to: JunctionId,
) {
  require graph.is_faithful(), 0 <= id < graph.chart.canals.size
  require from != to,
    runs(graph.chart.canals[id], from, to),
    has_level(graph.chart.words[id], level)
  require leads(graph.nodes, no_exit, level, start, Int(from))

  claim leads(graph.nodes, no_exit, level, start, Int(to))

  ends = graph.ends[id]
  (near, far) = if from == graph.chart.canals[id].from {
    (ends.from, ends.to)
  } else {
    (ends.to, ends.from)
  }

  prove graph.is_laid(id) and is_open(graph.nodes, no_exit, level, near.node, near.index)
  graph_is_mirrored(graph)
  spare_is_linked(graph, level, near.node)
  spare_is_linked(graph, level, far.node)
  leads_back(graph.nodes, level, near.node, Int(from))
  carries_on(graph.nodes, no_exit, graph.nodes, shut, level, start, Int(from), near.node)
  leads_on(graph.nodes, no_exit, level, start, near.node, far.node)
  carries_on(graph.nodes, no_exit, graph.nodes, shut, level, start, far.node, Int(to))
}

// Whether there's a way from one node's junction to another's, for a span, that takes so many
// seconds.
pub spec fn Graph.has_way(self, from: Int, to: Int, needed: Span, seconds: Int) -> Bool {
  @chart.has_way(@owner(from), @owner(to), levels_in(needed), seconds)
}

pub proof fn way_starts(graph: Graph, node: Int, needed: Span) {
  claim graph.has_way(node, node, needed, 0)

  here = graph.owner(node)
  prove graph.chart.is_way(Course { legs: [] }.legs, here, here, levels_in(needed))
}

// A slot has a proper gate, and its canal's time unless that's too long.
pub proof fn slot_is_true(graph: Graph, node: Int, index: Int) {
  require graph.is_faithful(), 0 <= node < graph.nodes.size, 0 <= index < slot_count

  spec here = graph.nodes[node]
  claim is_span(here.gates[index] & ~shut) and here.to[index] < graph.nodes.size
  claim here.seconds[index] <= graph.longest_canal
  claim here.gates[index] == shut
    or here.seconds[index] == min(graph.seconds_in(node, index), too_long)
}

pub proof fn way_leaves_by(
  graph: Graph,
  from: Int,
  node: Int,
  index: Int,
  needed: Span,
  seconds: Int,
) {
  require graph.is_faithful(),
    0 <= node < graph.nodes.size,
    0 <= index < slot_count,
    is_span(needed)
  require graph.has_way(from, node, needed, seconds),
    admits(graph.nodes[node].gates[index], needed, no_exit)

  spec (to, total) = (graph.nodes[node].to[index], seconds + graph.seconds_in(node, index))
  claim graph.has_way(from, to, needed, total)

  (start, levels) = (graph.owner(from), levels_in(needed))
  slot_is_true(graph, node, index)
  prove every course: Course {
    if graph.chart.is_way(course.legs, start, graph.owner(node), levels) {
      longer = graph.extended(course.legs, node, index)
      graph.chart.is_way(longer.legs, start, graph.owner(to), levels)
        and seconds_along(graph.chart.canals, longer.legs)
          == seconds_along(graph.chart.canals, course.legs) + graph.seconds_in(node, index)
    }
  } by {
    way_goes_on(graph, course.legs, start, node, index, levels)
  }

  unfold graph.chart.has_way(start, graph.owner(node), levels, seconds)
}

// The same, of a slot that's seen from the far end.
pub proof fn way_enters_by(
  graph: Graph,
  from: Int,
  node: Int,
  index: Int,
  needed: Span,
  seconds: Int,
) {
  require graph.is_faithful(),
    0 <= node < graph.nodes.size,
    0 <= index < slot_count,
    is_span(needed)

  spec here = graph.nodes[node]

  require graph.has_way(from, here.to[index], needed, seconds),
    admits(here.gates[index], needed, no_entry)

  claim graph.has_way(from, node, needed, seconds + graph.seconds_in(node, index))

  far = here.to[index]
  has_way_back(graph, node, index, needed)
  prove every back in 0..slot_count {
    if graph.is_way_back(node, index, back, needed) {
      graph.has_way(from, node, needed, seconds + graph.seconds_in(node, index))
    }
  } by {
    way_leaves_by(graph, from, far, back, needed, seconds)
  }
}

// Whether `back` is the slot at the other end of the same canal or link.
pub spec fn Graph.is_way_back(self, node: Int, index: Int, back: Int, needed: Span) -> Bool {
  if not (@has_slot(node, index) and @has_slot(@nodes[node].to[index], back)) { return false }
  far = @nodes[node].to[index]
  (gate, far_gate) = (@nodes[node].gates[index], @nodes[far].gates[back])
  @nodes[far].to[back] == node
    and @seconds_in(far, back) == @seconds_in(node, index)
    and admits(far_gate, needed, no_exit) == admits(gate, needed, no_entry)
    and admits(far_gate, needed, no_entry) == admits(gate, needed, no_exit)
}

pub proof fn has_way_back(graph: Graph, node: Int, index: Int, needed: Span) {
  require graph.is_faithful(),
    0 <= node < graph.nodes.size,
    0 <= index < slot_count,
    is_span(needed)

  claim any back in 0..slot_count { graph.is_way_back(node, index, back, needed) }

  prove graph.is_accounted_for(node, index)

  id = Int(graph.canals[node][index])
  if id != Int(no_canal) {
    ends = graph.ends[id]
    prove graph.is_laid(id)
    prove graph.is_way_back(
      node,
      index,
      if is_at(ends.from, node, index) { ends.to.index } else { ends.from.index },
      needed,
    )
  }
}
