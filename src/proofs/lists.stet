// What the proofs of several modules say about a list of nodes or positions.

// It's `has`, for a number that isn't known to fit in a u32.
pub spec fn is_among(numbers: [u32], number: Int) -> Bool {
  any other in numbers { other == number }
}
