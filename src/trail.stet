// A queue of nodes that also remembers those it has handed out, so that a spread can be undone.

import ./graph { slot_count }

// The nodes from `front` up to `back` are waiting, and the room after them is free.
pub type Trail { room: List<u32>, front: Size = 0, back: Size }

pub fn Trail.new(starts: [u32]) -> Trail {
  var room = List.filled(starts.size + 126, u32(0))
  room[..starts.size].copy_from(starts)
  Trail { room, back: starts.size }
}

// Whether a neighbor has changed is close to a coin toss, so this doesn't branch on it. It always
// writes the next place, and only keeps it if the node is wanted.
pub inline fn Trail.push_if(edit self, is_wanted: Bool, node: u32) {
  @room[@back] = node
  @back += Int(is_wanted)
}

// Also makes room for the node's neighbors to be pushed.
pub inline fn Trail.pop(edit self) -> u32? {
  if @front == @back { return none }
  if @back + slot_count > @room.size { @room.grow_by(@room.size, 0) }
  @front += 1
  @room[@front - 1]
}

pub fn Trail.waiting(self) -> [u32] { @room[@front..@back] }

// Returns every node that's been pushed, once for each time.
pub fn Trail.all(self) -> [u32] { @room[..@back] }
