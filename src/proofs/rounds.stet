// Why the rounds forget no node that needs a visit.

part of rounds

pub spec fn Rounds.is_due(self, node: Int) -> Bool { 0 <= node < @due.size and @due[node] }

// Whether every node that's due is in this round or among the newcomers, and there's a round if
// there are any.
pub spec fn Rounds.forgets_none(self, node_count: Int) -> Bool {
  @marks.size == node_count
    and @due.size == node_count
    and (@size > 0 or @newcomer_count == 0)
    and every node, mark in @marks {
      mark <= waiting
        and if @due[node] or mark == waiting {
          is_in(@current, 0, @size, node) or is_in(@newcomers, 0, @newcomer_count, node)
        }
    }
}

spec fn is_in(room: [u32], start: Int, end: Int, node: Int) -> Bool {
  any at in max(start, 0)..min(end, room.size) { room[at] == node }
}

spec fn after_visit(due: [Bool], from: u32, node: Node, is_improved: [Bool; slot_count]) -> [Bool] {
  opaque

  claim result.size == due.size and every at in 0..due.size {
    result[at]
      == ((due[at] and at != from)
        or any slot in 0..slot_count { is_improved[slot] and node.to[slot] == at })
  }

  range_list(0, due.size).map(at => {
    (due[at] and at != from)
      or any slot in 0..slot_count { is_improved[slot] and node.to[slot] == at }
  })
}
