// The landings that can be reached on a moving tide.

part of planner

pub data Arrival { landing: Landing, time: Moment }

// Returns each landing to which `route` offers one at this departure, soonest first. That leaves
// out any that the boat couldn't get to before the table ends.
pub fn Planner.arrivals(self, tides: TideTable, departure: Moment) -> List<Arrival>
    fails PlanError {
  // For each node that's a landing and hasn't been reached, its position among the landings.
  var unreached = List<Size?>.filled(@graph.nodes.size, none)
  for position, landing in @network.landings { unreached[Int(landing.junction)] = position }

  var arrivals = List<Arrival>(), needed = @levels_during(tides, departure, 0)
  var search = Search.new(@graph, u32(@origin), needed)
  while search.next(@graph, @network) is some((junction, seconds)) {
    position = unreached[junction] else continue
    met = @levels_during(tides, departure, seconds) catch :arrival_not_forecast { break }
    if has_all(needed, met) {
      unreached[junction] = none
      time = departure + Duration.from_seconds(seconds)
      arrivals.push(Arrival { landing: @network.landings[position], time })
    } else {
      // Every landing that's left is at least this far, so a trip to it meets these levels too.
      needed = met
      search = Search.new(@graph, u32(@origin), needed)
    }
  }

  arrivals
}
