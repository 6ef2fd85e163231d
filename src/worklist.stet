// A queue of junctions in which each appears at most once, so it never has to grow.

// The ring has a slot to spare, so the one at `back` is always free.
pub type Worklist { ring: List<u32>, front: Size, back: Size, is_queued: List<Bool> }

pub fn Worklist.new(junction_count: Size) -> Worklist {
  Worklist {
    ring: List.filled(junction_count + 1, u32(0)),
    front: 0,
    back: 0,
    is_queued: List.filled(junction_count, false),
  }
}

// Whether a neighbor has changed is close to a coin toss, so this doesn't branch on it. It always
// writes the free slot, and only keeps it if the junction is wanted.
pub inline fn Worklist.push_if(edit self, is_wanted: Bool, junction: u32) {
  was_queued = @is_queued[junction]
  @is_queued[junction] = was_queued | is_wanted
  @ring[@back] = junction
  back = @back + Int(is_wanted & (not was_queued))
  @back = if back == @ring.size { 0 } else { back }
}

pub fn Worklist.push(edit self, junction: u32) { @push_if(true, junction) }

pub inline fn Worklist.pop(edit self) -> u32? {
  if @front == @back { return none }
  junction = @ring[@front]
  @front = if @front + 1 == @ring.size { 0 } else { @front + 1 }
  @is_queued[junction] = false
  junction
}
