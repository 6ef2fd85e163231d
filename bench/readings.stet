// Times questions on one tide, read every minute and then every second. It exits with 1 if the time
// grows much faster than the table.

import canals { Boat, Canal, JunctionId, Network, Planner, Reading, Scale, TideTable }
import ../made_up

const taxi = Boat { draft: 800, height: 1400, beam: 2300 }
const scale = Scale.new(-800, 1600)

// There are sixty times the readings. The rest is room for a busy machine.
const max_growth = 60 * 8

// Fills in two days of the made-up tide with a reading every so many seconds.
fn close_readings(gap: Int) -> TideTable {
  known = made_up.tides(Moment.epoch(), 2).readings
  TideTable.new(List.filled_by(2 * 24 * 3600 / gap, index => {
    (before, past) = (index * gap / 600, index * gap % 600)
    rise = Int(known[before + 1].height - known[before].height) * past / 600
    Reading { time: known[before].time + 1s * past, height: known[before].height + i32(rise) }
  }))
}

// A short cut that's only open at low water, beside a shallow way round that takes three hours.
fn detour() -> Network {
  var network = Network.new()
  (from, to) = (network.add_landing("Rialto"), network.add_landing("Torcello"))
  for canal in [
    Canal { from, to, seconds: 600, width: 5000, depth: 3000, bridge: 1300 },
    Canal { from, to, seconds: 3 * 3600, width: 5000, depth: 900, bridge: none },
  ] {
    _ = network.add_canal(canal)
  }

  network
}

// Returns the least of several times, in microseconds.
fn best_time<E>(tides: TideTable, ask: fn(TideTable) -> Int fails E) -> Int fails E {
  var best = Int.max_value()
  for _ in 0..5 {
    start = Clock.monotonic()
    if ask(tides) < 0 { panic("it returns a count") }
    best = min(best, (Clock.monotonic() - start).micros() + 1)
  }

  best
}

fn main() -> u8 {
  planner = Planner.new(detour(), taxi, scale, JunctionId(0))
  times = [60, 1].map(gap => {
    best_time(close_readings(gap), tides => planner.departure_windows(JunctionId(1), tides).size)
  })

  Console.print("a detour's windows: {times[0]} us, then {times[1]} us")
  u8(times[1] > max_growth * times[0])
}
