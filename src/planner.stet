// Answers a dispatcher's questions about one boat that's lying at one junction.

import ./boat { Boat }
import ./graph { Graph }
import ./levels { Height, Levels, Scale, has_level }
import ./network { JunctionId, Landing, Network }
import ./reach { Reach }

pub type Planner {
  pub readonly network: Network,
  pub readonly boat: Boat,
  pub readonly scale: Scale,
  pub readonly origin: JunctionId,
  graph: Graph,
  reach: Reach,
}

// A question that can't be answered. It's a failure so that nobody takes it for "there's no way".
pub type PlanError = off_scale(Height)

PlanError is Shown {
  fn text(self) -> Text {
    match self {
      :off_scale(height) => "a water height of {height} mm is off the scale"
    }
  }
}

// Works out the levels at which the boat can get from `origin` to each junction.
pub fn Planner.new(take network: Network, boat: Boat, scale: Scale, origin: JunctionId) -> Planner {
  require network.has_junction(origin)

  graph = Graph.new(network, boat, scale)
  reach = Reach.new(graph, u32(origin))
  Planner { network, boat, scale, origin, graph, reach }
}

// Moves the boat, so that later answers start from `origin`.
pub fn Planner.move_to(edit self, origin: JunctionId) {
  require @network.has_junction(origin)

  @origin = origin
  @reach = Reach.new(@graph, u32(origin))
}

// Returns the levels at which the boat can reach a junction, if the water stays at that level. Two
// of them may need different routes, so this doesn't say that a trip can pass from one to the
// other.
pub fn Planner.levels_at(self, junction: JunctionId) -> Levels {
  require @network.has_junction(junction)

  @reach.levels[Int(junction)]
}

// Returns the landings that the boat can reach if the water stays at one height.
pub fn Planner.reachable_landings(self, water: Height) -> List<Landing> fails PlanError {
  level = @scale.level_of(water) else fail :off_scale(water)
  @network.landings.filter(landing => has_level(@levels_at(landing.junction), level))
}
