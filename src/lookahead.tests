import random
import ./gate { span }

test "it skips to the first section in which the water leaves the span" (seed: u64) {
  var rng = random.new(seed), levels = List<u8>()
  for _ in 0..8 {
    levels.grow_by(rng.below(2 * section_size), u8(rng.below(level_count)))
  }

  from = rng.below(levels.size + 1)
  levels.grow_by(2 * section_size, level_count)

  (low, high) = (rng.below(32), rng.between(32, 63))
  var start = from / section_size * section_size
  while levels[start..start + section_size].all(level => low <= level <= high) {
    start += section_size
  }

  expect Lookahead.new(levels).skip(from, span(low, high), proof_only(levels)) == max(from, start)
}
