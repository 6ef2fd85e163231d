// Invents cities and tides to try the package on. The same arguments always give the same ones.

pub module

import math { tau }
import random
import ./canals { Canal, JunctionId, Network, Reading, TideTable }

// Every so many rows and columns are main canals, which any taxi can use at an ordinary tide.
const main_canal_spacing = 16

// Returns a grid of junctions, numbered row by row, with canals of roughly Venetian sizes between
// neighbors. The first junction and about a tenth of the others are landings, with names such as
// "3/12" for row 3 and column 12.
pub fn city(seed: u64, rows: Size, columns: Size) -> Network {
  var rng = random.new(seed), network = Network.new()
  for row in 0..rows {
    for column in 0..columns {
      here = if network.junction_count == 0 or rng.chance(0.1) {
        network.add_landing("{row}/{column}") catch _ { panic("each place has its own name") }
      } else {
        network.add_junction()
      }

      if column > 0 { dig(edit network, edit rng, here - 1, here, row) }
      if row > 0 {
        dig(edit network, edit rng, here - JunctionId(columns), here, column)
      }
    }
  }

  network
}

// Joins two neighbors on the row or column with the number `line`, or leaves land between them.
fn dig(edit network: Network, edit rng: random.Rng, a: JunctionId, b: JunctionId, line: Int) {
  is_main = line % main_canal_spacing == 0
  if not is_main and rng.chance(0.15) { return }
  canal = if is_main { main_canal(edit rng, a, b) } else { side_canal(edit rng, a, b) }
  _ = network.add_canal(canal) catch _ { panic("both junctions have been added") }
}

fn main_canal(edit rng: random.Rng, from: JunctionId, to: JunctionId) -> Canal {
  Canal {
    from,
    to,
    seconds: u32(rng.between(50, 110)),
    width: u32(rng.between(12_000, 60_000)),
    depth: i32(rng.between(1800, 5000)),
    bridge: if rng.chance(0.1) { i32(rng.between(2800, 7500)) } else { none },
  }
}

fn side_canal(edit rng: random.Rng, a: JunctionId, b: JunctionId) -> Canal {
  (from, to) = if rng.chance(0.5) { (a, b) } else { (b, a) }
  Canal {
    from,
    to,
    is_one_way: rng.chance(0.1),
    seconds: u32(rng.between(50, 170)),
    width: u32(rng.between(2000, 9000)),
    depth: i32(rng.between(500, 1900)),
    bridge: if rng.chance(0.8) { i32(rng.between(1800, 3200)) } else { none },
  }
}

// Returns a reading every ten minutes for some days. As in the lagoon, a tide that comes twice a
// day rides on one that comes once, and together they run from about -400 to 1000 mm.
pub fn tides(start: Moment, days: Size) -> TideTable {
  readings = List.filled_by(days * 24 * 6 + 1, index => {
    hours = F64(index) / 6.0
    height = 300.0 + 480.0 * (tau * hours / 12.42).sin() + 220.0 * (tau * hours / 23.93).sin()
    Reading { time: start + 10m * index, height: i32(height.to_int() else panic("it's small")) }
  })

  TideTable.new(readings) catch _ { panic("the days run past the last Moment") }
}
