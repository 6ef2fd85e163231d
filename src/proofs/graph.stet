// How a graph's slots stand for the canals of its chart.

part of graph

// The slots that hold a canal. Those of a loop mean nothing.
spec data Ends { from: Slot, to: Slot }

// Whether the graph has all the chart's canals and nothing else, each with its own word.
pub spec fn Graph.is_faithful(self) -> Bool {
  @is_wired() and @ends.size == @chart.canals.size and @owners.size == @nodes.size
}

// The same, of the spare nodes and the canals that have been added so far.
spec fn Graph.is_wired(self) -> Bool {
  @is_sized()
    and (every node in 0..@chart.junction_count { Int(@owners[node]) == node })
    and (every node in @chart.junction_count..@owners.size { @is_spare(node) })
    and (every node in @nodes {
      every seconds in node.seconds { seconds <= @longest_canal }
    })
    and (every id in 0..@ends.size { @is_laid(id) })
    and every node in 0..@nodes.size {
      every index in 0..slot_count { @is_accounted_for(node, index) }
    }
}

spec fn Graph.is_sized(self) -> Bool {
  0 <= @chart.junction_count <= @owners.size <= @nodes.size <= 1 << 32
    and @canals.size == @nodes.size
    and @ends.size == @chart.words.size
    and @ends.size <= @chart.canals.size <= Int(no_canal)
}

spec fn Graph.has_slot(self, node: Int, index: Int) -> Bool {
  0 <= node < @nodes.size and node < @canals.size and 0 <= index < slot_count
}

spec fn Graph.is_unused(self, node: Int, index: Int) -> Bool {
  @has_slot(node, index)
    and @canals[node][index] == no_canal
    and @nodes[node].to[index] == node
    and @nodes[node].gates[index] == shut
}

// Whether the slot leads to another node of the same junction, at every level and in no time.
spec fn Graph.is_link(self, node: Int, index: Int, to: Int) -> Bool {
  @has_slot(node, index)
    and @canals[node][index] == no_canal
    and @nodes[node].to[index] == to
    and @nodes[node].gates[index] == span(0, 63)
    and @nodes[node].seconds[index] == 0
    and node < @owners.size
    and to < @owners.size
    and @owners[node] == @owners[to]
}

spec fn Graph.is_accounted_for(self, node: Int, index: Int) -> Bool {
  if not @has_slot(node, index) { return false }
  (id, to) = (Int(@canals[node][index]), @nodes[node].to[index])
  if id == Int(no_canal) {
    @is_unused(node, index)
      or (@is_link(node, index, to) and any back in 0..slot_count { @is_link(to, back, node) })
  } else {
    id < @ends.size
      and id < @chart.canals.size
      and @chart.canals[id].from != @chart.canals[id].to
      and (is_at(@ends[id].from, node, index) or is_at(@ends[id].to, node, index))
  }
}

spec fn is_at(slot: Slot, node: Int, index: Int) -> Bool {
  slot.node == node and slot.index == index
}

// A spare node hangs from an earlier one, and its junction's spares are all in a row.
spec fn Graph.is_spare(self, node: Int) -> Bool {
  @has_slot(node, 0)
    and @is_link(node, 0, @nodes[node].to[0])
    and @nodes[node].to[0] < node
    and Int(@owners[node]) < @chart.junction_count
    and @is_link(Int(@owners[node]), 0, @first_spare(@owners[node]))
    and @chart.junction_count <= @first_spare(@owners[node]) <= node
    and every other in @first_spare(@owners[node])..node { @owners[other] == @owners[node] }
}

spec fn Graph.first_spare(self, junction: JunctionId) -> Int {
  if Int(junction) < @nodes.size { @nodes[Int(junction)].to[0] } else { 0 }
}

spec fn Graph.is_laid(self, id: Int) -> Bool {
  if not (0 <= id < @ends.size and id < @chart.canals.size and id < @chart.words.size) {
    return false
  }

  (canal, levels, ends) = (@chart.canals[id], @chart.words[id], @ends[id])
  is_unbroken(levels)
    and (canal.from == canal.to
      or (@holds(
        ends.from,
        id,
        canal.from,
        ends.to,
        canal.seconds,
        gate_for(canal, levels, no_entry),
      )
        and @holds(
          ends.to,
          id,
          canal.to,
          ends.from,
          canal.seconds,
          gate_for(canal, levels, no_exit),
        )))
}

spec fn Graph.holds(
  self,
  slot: Slot,
  id: Int,
  junction: JunctionId,
  far: Slot,
  seconds: Int,
  gate: Gate,
) -> Bool {
  @has_slot(slot.node, slot.index)
    and slot.node < @owners.size
    and @owners[slot.node] == junction
    and Int(@canals[slot.node][slot.index]) == id
    and @nodes[slot.node].to[slot.index] == far.node
    and @nodes[slot.node].seconds[slot.index] == min(seconds, too_long)
    and @nodes[slot.node].gates[slot.index] == gate
}

// The junction's slots from the one that its tree would give out next are all unused.
spec fn Graph.is_free_from(self, node: Int, tree: Tree) -> Bool {
  every index in 0..slot_count {
    turn = if node < @chart.junction_count {
      index
    } else {
      slot_count + 3 * (node - tree.first_spare) + index - 1
    }

    if turn >= tree.used and (index > 0 or node < @chart.junction_count) { @is_unused(node, index) }
  }
}

spec fn Graph.has_spares(self, junction: Int, tree: Tree, count: Int) -> Bool {
  @chart.junction_count <= tree.first_spare
    and tree.first_spare + count <= @owners.size
    and every node in tree.first_spare..tree.first_spare + count { Int(@owners[node]) == junction }
}

// How many ends of the canals are at the junction, leaving out loops.
spec fn degree_of(canals: [Canal], junction: Int) -> Int {
  canals.count(
    canal => canal.from != canal.to and (Int(canal.from) == junction or Int(canal.to) == junction)
  )
}

// Whether every slot that was unused in `before` still is, but for two.
spec fn Graph.uses_only(self, before: Graph, a: Slot, b: Slot) -> Bool {
  @nodes.size == before.nodes.size and every node in 0..@nodes.size {
    every index in 0..slot_count {
      if before.is_unused(node, index) and not is_at(a, node, index) and not is_at(b, node, index) {
        @is_unused(node, index)
      }
    }
  }
}

// Whether each junction that has a tree has its spares, and the rest of the graph is untouched.
spec fn Graph.is_planted(self, trees: [Tree], degrees: [u32]) -> Bool {
  @is_sized()
    and trees.size <= degrees.size
    and degrees.size == @chart.junction_count
    and (every junction, tree in trees {
      @has_spares(junction, tree, spares_needed(degrees[junction]))
    })
    and every node in 0..@owners.size {
      if Int(@owners[node]) < trees.size { @is_free_from(node, trees[Int(@owners[node])]) }
    }
}

spec fn Graph.is_bare(self, node: Int) -> Bool {
  every index in 0..slot_count { @is_unused(node, index) }
}

// Whether a junction has been given the tree's spares so far, and no other junction has changed.
spec fn Graph.has_planted(self, before: Graph, junction: Int, tree: Tree) -> Bool {
  @chart == before.chart
    and @ends == before.ends
    and @nodes.size == before.nodes.size
    and tree.first_spare == before.owners.size
    and @owners.size == before.owners.size + tree.used
    and (every node, owner in before.owners { @owners[node] == owner })
    and @has_spares(junction, tree, tree.used)
    and @is_free_from(junction, tree)
    and (every node in tree.first_spare..@owners.size { @is_free_from(node, tree) })
    and every node in 0..@nodes.size {
      every index in 0..slot_count {
        if node != junction
            and not tree.first_spare <= node < @owners.size
            and before.is_unused(node, index) {
          @is_unused(node, index)
        }
      }
    }
}
