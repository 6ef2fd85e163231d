import random
import ../tests/samples { from_six, table_of }
import ./gate { span }

// Each height is a level of its own, and the water stands at each for up to two sections.
fn any_stands(edit rng: random.Rng) -> Lookahead {
  var heights: List<i32> = [i32(rng.below(level_count))]
  for _ in 0..8 {
    heights.grow_by(rng.below(2 * section_size), i32(rng.below(level_count)))
  }

  Lookahead.new(table_of(from_six(1s, heights)), Scale.new(0, 63))
}

test "it skips to the first section in which the water leaves the span" (seed: u64) {
  var rng = random.new(seed)
  lookahead = any_stands(edit rng)
  (from, low, high) = (rng.below(lookahead.count + 1), rng.below(32), rng.between(32, 63))
  var start = from / section_size * section_size
  while lookahead.levels[start..].first_items(section_size).all(level => low <= level <= high) {
    start += section_size
  }

  expect lookahead.skip(from, span(low, high)) == max(from, start)
}

test "it finds the readings that a plain scan does" (seed: u64) {
  var rng = random.new(seed)
  lookahead = any_stands(edit rng)
  (from, low, high) = (rng.below(lookahead.count + 1), rng.below(32), rng.between(32, 63))
  rest = lookahead.levels[from..lookahead.count]
  expect lookahead.next_inside(from, span(low, high))
    == from + (rest.find_where(level => low <= level <= high) else rest.size)
  expect lookahead.next_outside(from, span(low, high))
    == from + (rest.find_where(level => not low <= level <= high) else rest.size)
}
