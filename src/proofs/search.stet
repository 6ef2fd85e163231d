// Why a search finds each node by its quickest way.

part of search

// Whether the node is still to be handed out, if it can be reached at all.
pub spec fn Search.is_ahead(self, node: Int) -> Bool {
  0 <= node < @labels.size
    and (@labels[node].seconds == unreached or any candidate in @candidates.items() {
      candidate.node == node and candidate.seconds == @labels[node].seconds
    })
}

spec fn Search.has_left(self, graph: Graph, node: Int, slot: Int) -> Bool {
  0 <= node < @labels.size
    and node < graph.nodes.size
    and 0 <= slot < slot_count
    and graph.nodes[node].to[slot] < @labels.size
    and if admits(graph.nodes[node].gates[slot], @needed, no_exit) {
      @labels[graph.nodes[node].to[slot]].seconds
        <= @labels[node].seconds + graph.seconds_in(node, slot)
    }
}

spec fn Search.is_behind(self, graph: Graph, node: Int) -> Bool {
  every slot in 0..slot_count { @has_left(graph, node, slot) }
}

// Whether each label is no sooner than its last step allows, and no later than any candidate that's
// waiting.
spec fn Search.has_labels(self, graph: Graph) -> Bool {
  @labels.size == graph.nodes.size
    and @origin < @labels.size
    and @labels[@origin].seconds == 0
    and is_heap(@candidates.items(), is_sooner)
    and (every candidate in @candidates.items() {
      candidate.node < @labels.size
        and @labels[candidate.node].seconds <= candidate.seconds < unreached
    })
    and every node, label in @labels {
      label.seconds >= 0
        and (node == @origin
          or label.seconds == unreached
          or (label.step.node < @labels.size
            and @labels[label.step.node].seconds
                + graph.seconds_in(label.step.node, label.step.index)
              <= label.seconds))
    }
}

// Whether it's a search from this origin for this span, which has neither made up a way nor missed
// one.
pub spec fn Search.is_right(self, graph: Graph, origin: u32, needed: Span) -> Bool {
  @is_sound(graph, origin, needed)
    and @has_labels(graph)
    and every node in 0..@labels.size { @is_ahead(node) or @is_behind(graph, node) }
}

// Whether there's a real way behind each candidate.
spec fn Search.is_sound(self, graph: Graph, origin: u32, needed: Span) -> Bool {
  graph.is_faithful()
    and @origin == origin
    and @needed == needed
    and is_span(needed)
    and every candidate in @candidates.items() {
      graph.has_way(origin, candidate.node, needed, candidate.seconds)
    }
}

// Whether every node that's ahead takes at least so long.
pub spec fn Search.has_covered(self, graph: Graph, seconds: Int) -> Bool {
  every node in 0..@labels.size {
    if @is_ahead(node) { graph.takes_at_least(@origin, node, @needed, seconds) }
  }
}

proof fn nothing_is_sooner(search: Search, graph: Graph, seconds: Int) {
  require search.is_right(graph, search.origin, search.needed), 0 <= seconds <= unreached
  require every candidate in search.candidates.items() { candidate.seconds >= seconds }

  claim search.has_covered(graph, seconds)

  prove every node in 0..search.labels.size {
    if search.is_ahead(node) {
      graph.takes_at_least(search.origin, node, search.needed, seconds)
    }
  } by {
    times_are_bounds(
      graph,
      search.needed,
      at => min(search.labels.get(at)?.seconds else 0, seconds),
      search.origin,
      node,
      seconds,
    )
  }
}
