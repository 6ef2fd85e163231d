test "a gate gives back the word that it was made from, in the direction that it allows" {
  for low in 0..64 {
    for high in low..64 {
      levels = (all_levels <<% low) & (all_levels >> (63 - high))
      expect levels_unless(span_of(levels) | no_entry, no_exit) == levels
      expect levels_unless(span_of(levels) | no_exit, no_exit) == 0
    }
  }
}
