// The times at which a boat can set out.

part of planner

// The boat can leave at any moment from `first` to `last`, including both. The route may change
// during a window, so ask for the one at the time that's chosen.
pub data Window { first: Moment, last: Moment }

// Returns all the times in the table for which `route` offers one, in order and joined up.
pub fn Planner.departure_windows(self, destination: JunctionId, tides: TideTable) -> List<Window>
    fails PlanError {
  require @network.has_junction(destination)

  // Any height in the table may matter, so they all need a level.
  (lowest, highest) = tides.extremes()
  _ = @levels_between(lowest, highest)

  // Every tide passes through the same levels, so the same searches keep coming up.
  var known = Map<Levels, Way?>()
  var windows = List<Window>(), departure = tides.start()
  loop {
    found = @way_for_tide(tides, departure, needed => {
      known.get_or_insert_by(needed, () => @quickest_way(destination, needed))
    }) catch :arrival_not_forecast {
      none
    }

    if found is some(way) {
      last = @last_departure(way, tides, departure)
      add_window(edit windows, Window { first: departure, last })
      if last == tides.end() { return windows }
      departure = last + 1us
    } else {
      // Leaving later meets all the same levels and perhaps more, until the next reading.
      next = tides.readings.get(tides.index_at(departure) + 1) else return windows
      departure = next.time
    }
  }
}

// Given a way that's passable at `departure`, returns how much later a boat could leave and still
// arrive before the tide shuts it.
fn Planner.last_departure(self, way: Way, tides: TideTable, departure: Moment) -> Moment
    fails PlanError {
  var open_until = departure
  for index in tides.index_at(departure) + 1..tides.readings.size {
    (before, after) = (tides.readings[index - 1], tides.readings[index])
    needed = @levels_between(min(before.height, after.height), max(before.height, after.height))
    if not has_all(way.levels, needed) { break }
    open_until = after.time
  }

  open_until - Duration.from_seconds(way.seconds)
}

// A Moment counts microseconds, so there's no gap between windows that are one apart.
fn add_window(edit windows: List<Window>, window: Window) {
  if edit windows.last() is some(previous) and previous.last + 1us == window.first {
    previous.last = window.last
  } else {
    windows.push(window)
  }
}
