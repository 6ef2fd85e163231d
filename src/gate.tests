test "a gate gives back the word that it was made from, in the direction that it allows" {
  for low in 0..64 {
    for high in low..64 {
      levels = (all_levels <<% low) & (all_levels >> (63 - high))
      expect levels_unless(span_of(levels) | no_entry, no_exit) == levels
      expect levels_unless(span_of(levels) | no_exit, no_exit) == 0
    }
  }
}

test "a gate admits just the spans inside it" (a: Level, b: Level, c: Level, d: Level) {
  gate = span(min(a, b), max(a, b)) | each(0, no_exit, no_entry, shut)
  (needed, flag) = (span(min(c, d), max(c, d)), each(no_exit, no_entry))
  expect admits(gate, needed, flag) == (levels_unless(needed, 0) & ~levels_unless(gate, flag) == 0)
}
