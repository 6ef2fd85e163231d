// A queue of nodes that also remembers those it has handed out, so that a spread can be undone.

import ./graph { slot_count }

// The nodes from `front` up to `back` are waiting, and the room after them is free.
pub type Trail { room: List<u32>, front: Size = 0, back: Size }
  claim @front <= @back <= @room.size

// Whether the node has ever been pushed.
pub spec fn Trail.has(self, node: Int) -> Bool {
  any at in 0..@back { @room[at] == node }
}

pub spec fn Trail.is_waiting(self, node: Int) -> Bool {
  any at in @front..@back { @room[at] == node }
}

pub fn Trail.new(starts: [u32]) -> Trail {
  claim every node in starts { result.has(node) and result.is_waiting(node) }

  var room = List.filled(starts.size + 126, u32(0))
  room[..starts.size].copy_from(starts)
  Trail { room, back: starts.size }
}

// Whether a neighbor has changed is close to a coin toss, so this doesn't branch on it. It always
// writes the next place, and only keeps it if the node is wanted.
pub inline fn Trail.push_if(edit self, is_wanted: Bool, node: u32) {
  claim if is_wanted { @has(node) and @is_waiting(node) }
  claim every other: u32 {
    if (old self).has(other) { @has(other) }
  }

  claim every other: u32 {
    if (old self).is_waiting(other) { @is_waiting(other) }
  }

  @room[@back] = node
  @back += Int(is_wanted)
}

// Also makes room for the node's neighbors to be pushed.
pub inline fn Trail.pop(edit self) -> u32? {
  claim every node: u32 { @has(node) == (old self).has(node) }
  claim every node: u32 {
    if (old self).is_waiting(node) {
      result is some(popped) and (node == popped or @is_waiting(node))
    }
  }

  if @front == @back { return none }
  if @back + slot_count > @room.size { @room.grow_by(@room.size, 0) }
  @front += 1
  @room[@front - 1]
}

pub fn Trail.waiting(self) -> [u32] { @room[@front..@back] }

// Returns every node that's been pushed, once for each time.
pub fn Trail.all(self) -> [u32] { @room[..@back] }
