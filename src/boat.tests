import ./levels { all_levels }
import ./network { JunctionId }
import ../tests/samples { taxi }

// Each level is 50 mm.
const scale = Scale.new(-1000, 2199)

fn canal(depth: i32, bridge: i32?, width: u32 = 4000) -> Canal {
  Canal { from: JunctionId(0), to: JunctionId(1), seconds: 60, width, depth, bridge }
}

fn passable(rio: Canal) -> List<Band> { scale.bands(taxi.passable_levels(rio, scale)) }

test "a shallow bed stops a boat at low tide, and a low bridge at high tide" {
  expect taxi.passable_levels(canal(5000, none), scale) == all_levels
  expect passable(canal(1020, none)) == [Band { low: -200, high: 2199 }]
  expect passable(canal(5000, 2220)) == [Band { low: -1000, high: 799 }]
  expect passable(canal(1020, 2220)) == [Band { low: -200, high: 799 }]
}

test "a canal may be too shallow until its bridge is too low" {
  expect passable(canal(300, 1800)).is_empty()
}

test "a canal that's dry at the datum is passable on a high tide" {
  expect passable(canal(-210, none)) == [Band { low: 1050, high: 2199 }]
}

test "touching the bed, the bridge or the banks isn't passing" {
  expect passable(canal(1001, 2200)) == [Band { low: -200, high: 799 }]
  expect passable(canal(1000, 2199)) == [Band { low: -150, high: 749 }]
  expect passable(canal(5000, none, width: 2300)).is_empty()
  expect not passable(canal(5000, none, width: 2301)).is_empty()
}

test "the most extreme dimensions don't overflow" {
  size = each(0, u32.max_value())
  extreme = each(i32.min_value(), i32.max_value())
  widest = Scale.new(i32.min_value(), i32.max_value())
  found =
    Boat { draft: size, height: size, beam: 1 }.passable_levels(canal(extreme, extreme), widest)
  expect (found != 0) == (size == 0 and extreme > 0)
}
