// A job's stops, and when each of them lets a boat come and go.

import ./boat { Boat }
import ./levels { Band, Height, Scale }
import ./network { JunctionId }
import ./schedule { Window }
import ./tides { TideTable }
import ./times { Link }

// Limits on time include their ends.
pub data Stop {
  junction: JunctionId,
  stay: Duration = 0s,

  // A boat may arrive sooner than this, but its stay only begins then.
  earliest: Moment? = none,

  // The latest time for the stay to begin.
  latest: Moment? = none,

  // The most that the boat may lie here besides its stay, before and after added together.
  longest_wait: Duration? = none,

  // How far the berth's bed is below the datum, in millimeters.
  berth_depth: i32? = none,
} where stay >= 0s and (longest_wait else 0s) >= 0s

// The boat may leave at any time from `ready`, and serves the stops in order.
pub data Job { ready: Moment, stops: List<Stop> }

// A job that can't be asked about. `latest_before_earliest` has the stop's position, from 0.
pub type JobError = no_stops | latest_before_earliest(Size) | ready_not_forecast | off_scale(Height)

JobError is Shown {
  fn text(self) -> Text {
    match self {
      :no_stops => "the job has no stops"
      :latest_before_earliest(stop) => "the latest time of stops[{stop}] is before its earliest"
      :ready_not_forecast => "the tide table doesn't cover the moment at which the boat is ready"
      :off_scale(height) => "a water height of {height} mm is off the scale"
    }
  }
}

internal fn Job.check(self, tides: TideTable, scale: Scale) fails JobError {
  if @stops.is_empty() { fail :no_stops }
  if @stops.find_where(stop => stop.is_backward()) is some(at) { fail :latest_before_earliest(at) }
  if not tides.start() <= @ready <= tides.end() { fail :ready_not_forecast }
  (lowest, highest) = tides.extremes()
  if lowest < scale.lowest { fail :off_scale(lowest) }
  if highest > scale.highest() { fail :off_scale(highest) }
}

fn Stop.is_backward(self) -> Bool {
  @earliest is some(earliest) and @latest is some(latest) and latest < earliest
}

internal fn Stop.stay_begins(self, arrival: Moment) -> Moment {
  max(arrival, @earliest else arrival)
}

// Whether a stay that began at the latest time would end by this moment.
internal fn Stop.is_over_by(self, time: Moment) -> Bool {
  @latest is some(latest) and @stay <= time - latest
}

// Returns the links from the boat's arrival to its leaving: one for each spell in which it floats.
internal fn Stop.links(self, boat: Boat, scale: Scale, tides: TideTable) -> List<Link> {
  tides.spells_in(@safe_water(boat, scale)).filter_map(spell => @link_in(spell))
}

// Returns the heights in the levels throughout which the boat floats here.
fn Stop.safe_water(self, boat: Boat, scale: Scale) -> Band {
  depth = @berth_depth else return Band { low: scale.lowest, high: scale.highest() }
  shortfall = max(Int(boat.draft) - depth + 1 - scale.lowest, 0)
  Band { low: scale.lowest + shortfall.round_up(scale.step), high: scale.highest() }
}

fn Stop.link_in(self, spell: Window) -> Link? {
  begins = @stay_begins(spell.first)
  if spell.last - begins < @stay { return none }
  Link {
    starts: Window { first: spell.first, last: @latest else spell.last },
    ends: Window { first: begins + @stay, last: spell.last },
    least: @stay,
    most: if @longest_wait is some(wait) { @stay + wait } else { spell.last - spell.first },
  }
}
