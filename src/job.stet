// A job's stops, and when each of them lets a boat come and go.

import ./boat { Boat }
import ./levels { Band, Height, Scale }
import ./network { JunctionId }
import ./tides { TideTable, is_in_spell }
import ./times { Link, Times, Window, are_linked }

// Limits on time include their ends.
pub data Stop {
  junction: JunctionId,
  stay: Duration = 0s,

  // A boat may arrive sooner than this, but its stay only begins then.
  earliest: Moment? = none,

  // The latest time for the stay to begin.
  latest: Moment? = none,

  // The most that the boat may lie here besides its stay, before and after added together.
  longest_wait: Duration? = none,

  // How far the berth's bed is below the datum, in millimeters.
  berth_depth: i32? = none,
} where stay >= 0s and (longest_wait else 0s) >= 0s

// The boat may leave at any time from `ready`, and serves the stops in order.
pub data Job { ready: Moment, stops: List<Stop> }

// A job that can't be asked about. `latest_before_earliest` has the stop's position, from 0.
pub type JobError = no_stops | latest_before_earliest(Size) | ready_not_forecast | off_scale(Height)

JobError is Shown {
  fn text(self) -> Text {
    match self {
      :no_stops => "the job has no stops"
      :latest_before_earliest(stop) => "the latest time of stops[{stop}] is before its earliest"
      :ready_not_forecast => "the tide table doesn't cover the moment at which the boat is ready"
      :off_scale(height) => "a water height of {height} mm is off the scale"
    }
  }
}

// When the stay begins, for a boat that arrives at this moment.
pub spec fn Stop.beginning(self, arrival: Moment) -> Moment {
  if @earliest is some(earliest) and arrival < earliest { earliest } else { arrival }
}

// Whether a boat that lies here from `arrival` to `leaving` has its whole stay, within the limits.
pub spec fn Stop.is_kept(self, arrival: Moment, leaving: Moment) -> Bool {
  leaving - @beginning(arrival) >= @stay
    and (if @latest is some(latest) { @beginning(arrival) <= latest })
    and if @longest_wait is some(wait) { leaving - arrival - @stay <= wait }
}

// Whether the boat floats here throughout the level that this height is in.
pub spec fn Stop.floats(self, boat: Boat, scale: Scale, water: Height) -> Bool {
  if @berth_depth is some(depth) {
    boat.draft < depth + water
      and scale.level_of(water) is some(level)
      and boat.draft < depth + scale.band(level).low
  }
}

// Whether the boat may lie here from `arrival` to `leaving`, and the table covers that time.
pub spec fn Stop.allows(
  self,
  boat: Boat,
  scale: Scale,
  tides: TideTable,
  arrival: Moment,
  leaving: Moment,
) -> Bool {
  opaque

  tides.start() <= arrival <= leaving <= tides.end()
    and @is_kept(arrival, leaving)
    and every water: Height {
      if tides.forecasts(arrival, leaving, water) { @floats(boat, scale, water) }
    }
}

// Returns the first thing that's wrong with the job, if anything is.
pub spec fn Job.fault(self, tides: TideTable, scale: Scale) -> JobError? {
  backward = @stops.find_where(stop => {
    stop.earliest is some(earliest) and stop.latest is some(latest) and latest < earliest
  })

  if @stops.size == 0 {
    :no_stops
  } else if backward is some(at) {
    :latest_before_earliest(at)
  } else if @ready < tides.start() or @ready > tides.end() {
    :ready_not_forecast
  } else if not tides.is_on(scale) {
    :off_scale(
      if tides.extremes().0 < scale.lowest { tides.extremes().0 } else { tides.extremes().1 }
    )
  } else {
    none
  }
}

internal fn Job.check(self, tides: TideTable, scale: Scale) fails JobError {
  claim if @fault(tides, scale) is some(fault) {
    fails JobError(e) and e == fault
  } else {
    succeeds
  }

  if @stops.is_empty() { fail :no_stops }
  if @stops.find_where(stop => stop.is_backward()) is some(at) { fail :latest_before_earliest(at) }
  if not tides.start() <= @ready <= tides.end() { fail :ready_not_forecast }
  if tides.height_off(scale) is some(height) { fail :off_scale(height) }
}

fn Stop.is_backward(self) -> Bool {
  @earliest is some(earliest) and @latest is some(latest) and latest < earliest
}

internal fn Stop.stay_begins(self, arrival: Moment) -> Moment {
  max(arrival, @earliest else arrival)
}

// Whether a stay that began at the latest time would end by this moment.
internal fn Stop.is_over_by(self, time: Moment) -> Bool {
  @latest is some(latest) and @stay <= time - latest
}

// Returns the links from the boat's arrival to its leaving: one for each spell in which it floats.
internal fn Stop.links(self, boat: Boat, scale: Scale, tides: TideTable) -> List<Link> {
  proved require tides.is_on(scale) and not @is_backward()

  claim every arrival: Moment {
    every leaving: Moment {
      are_linked(result, arrival, leaving) == @allows(boat, scale, tides, arrival, leaving)
    }
  }

  spells = tides.spells_in(@safe_water(boat, scale))
  var links = List<Link>()
  for done, spell in spells {
    invariant every arrival: Moment {
      every leaving: Moment {
        are_linked(links, arrival, leaving)
          == (@is_kept(arrival, leaving) and is_in_spell(spells[..done], arrival, leaving))
      }
    }

    if @link_in(spell) is some(link) { links.push(link) }
  }

  links
}

// Returns the moments until which a boat that lies here from `mooring` stays afloat.
internal fn Stop.afloat_from(
  self,
  mooring: Moment,
  boat: Boat,
  scale: Scale,
  tides: TideTable,
) -> Times {
  proved require tides.is_on(scale) and tides.start() <= mooring

  claim every time: Moment {
    result.has(time)
      == (mooring <= time <= tides.end() and every water: Height {
        if tides.forecasts(mooring, time, water) { @floats(boat, scale, water) }
      })
  }

  spells = tides.spells_in(@safe_water(boat, scale))
  Times.only(mooring).after(spells.map(spell => Link.within(spell, 0s)))
}

// Returns the heights in the levels throughout which the boat floats here.
fn Stop.safe_water(self, boat: Boat, scale: Scale) -> Band {
  claim every water: Height {
    if scale.lowest <= water <= scale.highest() {
      (result.low <= water <= result.high) == @floats(boat, scale, water)
    }
  }

  depth = @berth_depth else return Band { low: scale.lowest, high: scale.highest() }
  shortfall = max(Int(boat.draft) - depth + 1 - scale.lowest, 0)
  Band { low: scale.lowest + shortfall.round_up(scale.step), high: scale.highest() }
}

fn Stop.link_in(self, spell: Window) -> Link? {
  proved require not @is_backward()

  claim every arrival: Moment {
    every leaving: Moment {
      (result is some(link) and link.joins(arrival, leaving))
        == (spell.first <= arrival and leaving <= spell.last and @is_kept(arrival, leaving))
    }
  }

  begins = @stay_begins(spell.first)
  if spell.last - begins < @stay { return none }
  Link {
    starts: Window { first: spell.first, last: @latest else spell.last },
    ends: Window { first: begins + @stay, last: spell.last },
    least: @stay,
    most: if @longest_wait is some(wait) { @stay + wait } else { spell.last - spell.first },
  }
}
