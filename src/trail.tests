test "it hands out the wanted nodes in order, and remembers them as it grows" {
  var trail = Trail.new([0]), pushed: u32 = 1
  for popped in 0..300 {
    expect trail.pop() == u32(popped)
    for slot in 0..slot_count {
      is_wanted = slot > 0 or popped % 7 > 0
      trail.push_if(is_wanted, if is_wanted { pushed } else { 0 })
      pushed += u32(is_wanted)
    }
  }

  expect trail.all() == List.filled_by(pushed, node => u32(node))
  expect trail.waiting() == trail.all()[300..]
  for node in 300..pushed { expect trail.pop() == node }
  expect trail.pop() is none
}
