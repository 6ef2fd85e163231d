// Carries the proofs about graphs over to what a dispatcher reads.

part of planner

proof fn charted_way_is_real(
  planner: Planner,
  legs: [Leg],
  to: JunctionId,
  levels: Levels,
  level: Level,
) {
  require planner.graph.chart.is_way(legs, planner.origin, to, levels), has_level(levels, level)

  claim planner.is_way(legs, to) and planner.fits_along(legs, planner.scale.band(level))

  prove every leg in legs { has_level(planner.canal_levels(leg.canal), level) }
}

proof fn real_way_is_walk(planner: Planner, legs: [Leg], to: JunctionId, level: Level, count: Int) {
  require planner.is_way(legs, to), planner.fits_along(legs, planner.scale.band(level))
  require 0 <= count <= legs.size
  decreases count

  spec here = place_after(legs, planner.origin, count)
  claim leads(planner.graph.nodes, no_exit, level, Int(planner.origin), Int(here))

  leads_to_itself(planner.graph.nodes, no_exit, level, Int(planner.origin))
  if count > 0 {
    (from, id) = (place_after(legs, planner.origin, count - 1), legs[count - 1].canal)
    real_way_is_walk(planner, legs, to, level, count - 1)
    prove has_level(planner.canal_levels(id), level)
    if from != here {
      walk_takes_canal(planner.graph, level, Int(planner.origin), Int(id), from, here)
    }
  }
}

proof fn reach_is_exact(planner: Planner, to: JunctionId, level: Level) {
  require planner.network.has_junction(to)

  spec band = planner.scale.band(level)
  claim planner.reach.has(level, Int(to)) == planner.can_reach(to, band)

  (graph, origin) = (planner.graph, planner.origin)
  words_are_exact(planner.reach, graph.nodes, Int(origin), level, Int(to))
  prove every trip: Trip {
    if planner.is_way(trip.legs, to) and planner.fits_along(trip.legs, band) {
      planner.reach.has(level, Int(to))
    }
  } by {
    real_way_is_walk(planner, trip.legs, to, level, trip.legs.size)
  }

  if planner.reach.has(level, Int(to)) {
    walk_is_way(graph, level, Int(origin), Int(to))
    unfold graph.chart.reaches(origin, to, level)
    prove every trip: Trip {
      if graph.chart.is_way(trip.legs, origin, to, u64(1) << level) { planner.can_reach(to, band) }
    } by {
      charted_way_is_real(planner, trip.legs, to, u64(1) << level, level)
    }
  }
}
