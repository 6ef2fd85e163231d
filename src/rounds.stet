// Decides which nodes a race visits next.
//
// New nodes are only let in at every other round. So a lane that's had to go the long way catches
// up with the rest, and they then share their visits.

import ./graph { Node, slot_count }

const unseen: u8 = 0
const visited: u8 = 1
const waiting: u8 = 2

// These lists are only room. Whether a node belongs in one is close to a coin toss, so it's always
// written to the next place, and then counted or not.
pub type Rounds {
  marks: List<u8>,
  current: List<u32>,
  pub readonly size: Size = 1,
  newcomers: List<u32> = [],
  newcomer_count: Size = 0,
  improved: List<u32> = [],
  is_catching_up: Bool = false,
}

pub fn Rounds.new(node_count: Size, start: u32) -> Rounds {
  Rounds { marks: List.filled(node_count, unseen), current: [start] }
}

// Visits this round's nodes, and gathers the next round's. `relax` says which of a node's neighbors
// it has improved on.
pub inline fn Rounds.visit(edit self, nodes: [Node], relax: fn(u32, Node) -> [Bool; slot_count]) {
  room = @newcomer_count + slot_count * @size
  if room > @improved.size { @grow_to(max(2 * room, 256)) }

  edit marks = @marks[..nodes.size]
  edit improved = @improved[..]
  var improved_count: Size = 0
  for from in @current[..@size] {
    marks[from] = visited
    is_improved = relax(from, nodes[from])
    edit places = improved[improved_count..improved_count + slot_count]
    var kept = 0
    for slot in 0..slot_count {
      places[kept] = nodes[from].to[slot]
      kept += Int(is_improved[slot])
    }

    improved_count += kept
  }

  edit current = @current[..]
  edit newcomers = @newcomers[..]
  var size: Size = 0, newcomer_count = @newcomer_count
  for node in improved[..improved_count] {
    // With several planners in use, a large graph is seldom still in the cache.
    nodes.prefetch(node)
    mark = replace(edit marks[node], waiting)
    current[size] = node
    size += Int(mark == visited)
    newcomers[newcomer_count] = node
    newcomer_count += Int(mark == unseen)
  }

  @is_catching_up = size > 0 and not @is_catching_up
  if not @is_catching_up {
    current[size..size + newcomer_count].copy_from(newcomers[..newcomer_count])
    size += replace(edit newcomer_count, 0)
  }

  (@size, @newcomer_count) = (size, newcomer_count)
}

fn Rounds.grow_to(edit self, room: Size) {
  @current.grow_to(room, 0)
  @newcomers.grow_to(room, 0)
  @improved.grow_to(room, 0)
}
