// A queue of nodes that also remembers those it has handed out, so that a spread can be undone.

import ./graph { slot_count }

// Most spreads are small, so this much room saves them from growing. With a canal's two ends, it
// makes 128 places. It can't be less than `slot_count`, since `make_room` only doubles the room
// once.
const spare_room = 126

// The nodes from `front` up to `back` are waiting, and the room after them is free.
pub type Trail { room: List<u32>, front: Size = 0, back: Size }
  claim @front <= @back <= @room.size

// Whether the node has ever been pushed.
pub spec fn Trail.has(self, node: Int) -> Bool {
  any at in 0..@back { @room[at] == node }
}

pub spec fn Trail.is_waiting(self, node: Int) -> Bool {
  any at in @front..@back { @room[at] == node }
}

pub spec fn Trail.has_all(self, other: Trail) -> Bool {
  every node: u32 {
    if other.has(node) { @has(node) }
  }
}

// Whether it has all of the other's nodes, and those that were waiting still are.
pub spec fn Trail.awaits_all(self, other: Trail) -> Bool {
  @has_all(other) and every node: u32 {
    if other.is_waiting(node) { @is_waiting(node) }
  }
}

// Whether the node is one of the next so many that will be handed out.
pub spec fn Trail.is_next(self, node: Int, count: Int) -> Bool {
  any at in @front..min(@front + count, @back) { @room[at] == node }
}

pub fn Trail.new(starts: [u32]) -> Trail {
  claim every node in starts { result.has(node) and result.is_waiting(node) }

  claim every node: u32 {
    if result.has(node) { starts.has(node) }
  }

  var room = List.filled(starts.size + spare_room, u32(0))
  room[..starts.size].copy_from(starts)
  Trail { room, back: starts.size }
}

// Whether a neighbor has changed is close to a coin toss, so this doesn't branch on it. It always
// writes the next place, and only keeps it if the node is wanted.
pub inline fn Trail.push_if(edit self, is_wanted: Bool, node: u32) {
  claim if is_wanted { @has(node) and @is_waiting(node) }
  claim every other: u32 {
    if (old self).has(other) { @has(other) }
  }

  claim every other: u32 {
    if (old self).is_waiting(other) { @is_waiting(other) }
  }

  claim every other: u32 {
    if @has(other) { (old self).has(other) or (is_wanted and other == node) }
  }

  claim @waiting().size >= (old self).waiting().size
  claim every count: Int {
    every other: u32 {
      if (old self).is_next(other, count) { @is_next(other, count) }
    }
  }

  @room[@back] = node
  @back += Int(is_wanted)
}

// Also makes room for the node's neighbors to be pushed.
pub inline fn Trail.pop(edit self) -> u32? {
  claim every node: u32 { @has(node) == (old self).has(node) }
  claim every node: u32 {
    if (old self).is_waiting(node) {
      result is some(popped) and (node == popped or @is_waiting(node))
    }
  }

  claim if result is some(popped) {
    @waiting().size == (old self).waiting().size - 1 and every count: Int {
      every node: u32 {
        if (old self).is_next(node, count) { node == popped or @is_next(node, count - 1) }
      }
    }
  }

  if @front == @back { return none }
  @make_room()
  @front += 1
  @room[@front - 1]
}

// Makes room for one node's neighbors to be pushed.
pub inline fn Trail.make_room(edit self) {
  claim @front == old @front and @back == old @back and (old @room).is_prefix_of(@room)
  claim @awaits_all(old self)

  if @back + slot_count > @room.size { @room.grow_by(@room.size, 0) }
}

pub fn Trail.waiting(self) -> [u32] { @room[@front..@back] }

// Returns every node that's been pushed, once for each time.
pub fn Trail.all(self) -> [u32] {
  claim every node: u32 { result.has(node) == @has(node) }

  @room[..@back]
}

// Returns what `all` does, without a copy.
pub inline fn Trail.into_list(take self) -> List<u32> {
  claim result == (old self).all()

  Trail { room, back, front: _ } = take self
  var all = room
  all.truncate(back)
  all
}
