// The sample data that the tests and the benchmarks share. It isn't a .tests file, since a
// benchmark couldn't import one.

import canals { Boat, Scale }

pub const taxi = Boat { draft: 800, height: 1400, beam: 2300 }

// It covers any made-up tide, with room for a surge.
pub const lagoon_scale = Scale.new(-800, 1600)
