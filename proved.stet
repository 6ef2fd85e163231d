// Rules that compare the answers to two questions.

import ./canals { JunctionId, Landing, Planner, TideTable }
import ./src/times { is_in_window }

// A boat can leave at any moment of a departure window and get a route, and at no other moment.
pub proof fn windows_are_when_there_is_a_route(
  planner: Planner,
  destination: JunctionId,
  tides: TideTable,
  departure: Moment,
) {
  require planner.network.has_junction(destination)

  claim if planner.departure_windows(destination, tides) returns windows
      and planner.route(destination, tides, departure) returns route {
    is_in_window(windows, departure) == (route is not none)
  }

  claim if planner.departure_windows(destination, tides) returns windows
      and planner.route(destination, tides, departure) fails {
    not is_in_window(windows, departure)
  }
}

// A landing is among the arrivals exactly when it has a route, and the two give the same time.
pub proof fn arrivals_are_where_there_is_a_route(
  planner: Planner,
  landing: Landing,
  tides: TideTable,
  departure: Moment,
) {
  require planner.network.landings.has(landing)

  claim if planner.arrivals(tides, departure) returns arrivals
      and planner.route(landing.junction, tides, departure) returns route {
    if route is some(found) {
      any arrival in arrivals { arrival.landing == landing and arrival.time == found.arrival }
    } else {
      every arrival in arrivals { arrival.landing != landing }
    }
  }

  claim if planner.arrivals(tides, departure) returns arrivals
      and planner.route(landing.junction, tides, departure) fails {
    every arrival in arrivals { arrival.landing != landing }
  }
}
