// Whether a boat fits a canal, at all sixty-four levels at once.

import ./levels { Band, Level, Levels, Scale, has_level, is_unbroken }
import ./network { Canal }

// A boat's dimensions in millimeters, including any margin that its skipper wants. The draft is
// measured down from the waterline, and the height up from it.
pub data Boat { draft: u32, height: u32, beam: u32 }

// The rule itself, with no rounding: at this height of water, the boat touches nothing.
pub spec fn Boat.fits(self, canal: Canal, water: Int) -> Bool {
  @beam < canal.width
    and @draft < canal.depth + water
    and if canal.bridge is some(bridge) { water + @height < bridge }
}

// Returns the levels at which the boat can use the canal.
pub fn Boat.passable_levels(self, canal: Canal, scale: Scale) -> Levels {
  // Rounding never makes a passage look safer than it is.
  claim every level: Level {
    every water in scale.band(level).low..=scale.band(level).high {
      if has_level(result, level) { @fits(canal, water) }
    }
  }

  // Nor does it give up a level where the boat fits throughout.
  claim every level: Level {
    if @fits(canal, scale.band(level).low) and @fits(canal, scale.band(level).high) {
      has_level(result, level)
    }
  }

  claim is_unbroken(result)

  if @beam >= canal.width { return 0 }
  low = Int(@draft) - canal.depth + 1
  high = if canal.bridge is some(bridge) { Int(bridge) - @height - 1 } else { scale.highest() }
  scale.levels_inside(Band { low, high })
}
