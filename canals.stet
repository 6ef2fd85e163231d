// Finds the tides at which a boat can reach each landing of a canal network.

pub module

import ./src/levels

pub type Height = levels.Height
pub type Level = levels.Level
pub type Levels = levels.Levels
pub type Band = levels.Band
pub type Scale = levels.Scale
