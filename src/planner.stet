// Answers a dispatcher's questions about one boat that's lying at one junction.

part arrivals
part investigation
part job_meaning
part meaning
part plans
part routes
part trips
part ways
part windows
part proofs/planner
part proofs/plans, proofs/quickest
part proofs/trips

import masks { bitmask_x16 }
import sorted/numbers { sort_u64s }
import ./boat { Boat }
import ./chain {
  Aim, Run, Step, best_run, can_start, has_run, have_same_delays, is_as_good, is_as_well_aimed,
  is_best_run, is_run, possible_starts,
}
import ./gate {
  Span, any_level, contains, has_its_levels, high_of, is_span, levels_in, low_of, no_entry, no_exit,
  span, span_of,
}
import ./graph { Graph, Slot, bound_is_implied, graph_is_mirrored, walk_is_way, walk_takes_canal }
import ./job { Job, JobError, Stop }
import ./legs { Course, Leg, joins, never_returns, place_after, seconds_along }
import ./levels {
  Band, Height, Level, Levels, Scale, all_levels, has_all, has_level, is_unbroken,
  overlap_is_unbroken,
}
import ./network { CanalId, JunctionId, Landing, Network }
import ./proofs/enquiry { Enquiry }
import ./proofs/lists { is_among }
import ./proofs/walks { leads, leads_to_itself }
import ./race {
  Lane, Lanes, Race, are_real, lane_count, lane_is_bound, no_limit, trace_takes_its_time,
}
import ./reach { Reach, closing_only_loses, words_are_exact }
import ./schedule { Schedule, can_leave, more_ways_do_no_harm }
import ./search { Search, unreached }
import ./stages { are_needed, is_stage, stage_is_bound, stages }
import ./survey { KnownWay, Seconds, Survey, are_enough, forever, settled_spans_have_ways }
import ./tides { TideTable, is_in_spell, longer_trip_meets_more }
import ./times { Link, Times, Window, are_in_order, are_linked, is_in_window }

pub type Planner {
  pub readonly network: Network,
  pub readonly boat: Boat,
  pub readonly scale: Scale,
  pub readonly origin: JunctionId,
  closed: List<Bool>,
  graph: Graph,
  reach: Reach,
} where closed.size == network.canals.size
  claim @network.has_junction(@origin)

  // The graph stands for the network, with the closures.
  claim @graph.is_faithful()
  claim @graph.chart.junction_count == @network.junction_count
    and @graph.chart.canals == @network.canals
  claim every id, canal in @network.canals {
    canal.from == canal.to
      or @graph.chart.words[id]
        == if @closed[id] { 0 } else { @boat.passable_levels(canal, @scale) }
  }

  // And the words are those of a fresh spread through it, whatever was closed and reopened before.
  claim @reach.is_right(@graph.nodes, Int(@origin))

  // Only the closures and the boat's position ever change.
  claim every method {
    identical(@network, old @network) and @boat == old @boat and @scale == old @scale
  }

// A question that can't be answered. It's a failure so that nobody takes it for "there's no way".
pub type PlanError = off_scale(Height) | departure_not_forecast | arrival_not_forecast

PlanError is Shown {
  fn text(self) -> Text {
    match self {
      :off_scale(height) => "a water height of {height} mm is off the scale"
      :departure_not_forecast => "the tide table doesn't cover the time of departure"
      :arrival_not_forecast => "the tide table ends before the boat could arrive"
    }
  }
}

// Works out the levels at which the boat can get from `origin` to each junction.
pub fn Planner.new(take network: Network, boat: Boat, scale: Scale, origin: JunctionId) -> Planner {
  require network.has_junction(origin)

  claim identical(result.network, network) and result.boat == boat and result.scale == scale
  claim result.origin == origin and not result.closed.has(true)

  graph = Graph.new(network, boat, scale)
  proof graph_is_mirrored(graph)
  reach = Reach.new(graph.nodes, u32(origin))
  closed = List.filled(network.canals.size, false)
  Planner { network, boat, scale, origin, closed, graph, reach }
}

// Moves the boat, so that later answers start from `origin`. Closed canals stay closed.
pub fn Planner.move_to(edit self, origin: JunctionId) {
  require @network.has_junction(origin)

  claim @origin == origin and @closed == old @closed

  @origin = origin
  @reach.move_to(@graph.nodes, u32(origin))
}

// Closes a canal in both directions. Closing it again does nothing.
pub fn Planner.close(edit self, id: CanalId) {
  require @network.has_canal(id)

  // Closing a canal never makes another landing reachable, at any level.
  claim every junction: JunctionId {
    if @network.has_junction(junction) {
      has_all((old self).levels_at(junction), @levels_at(junction))
    }
  }

  claim every water: Height {
    if @reachable_landings(water) returns now
        and (old self).reachable_landings(water) returns earlier {
      every landing in now { earlier.has(landing) }
    }
  }

  // Nor does it on a moving tide, where it brings no landing nearer and widens no window.
  claim every tides: TideTable {
    every departure: Moment {
      if @arrivals(tides, departure) returns now
          and (old self).arrivals(tides, departure) returns earlier {
        every arrival in now {
          any other in earlier {
            other.landing == arrival.landing and other.time <= arrival.time
          }
        }
      }
    }
  }

  claim every tides: TideTable {
    every to: JunctionId {
      if @network.has_junction(to)
          and @departure_windows(to, tides) returns now
          and (old self).departure_windows(to, tides) returns earlier {
        every departure: Moment {
          if is_in_window(now, departure) { is_in_window(earlier, departure) }
        }
      }
    }
  }

  // Nor does it make a refused job possible, or a job finish sooner.
  claim every tides: TideTable {
    every job: Job {
      if @has_junctions_for(job)
          and @plan_job(job, tides) returns now
          and (old self).plan_job(job, tides) returns earlier
          and now is :plan(plan) {
        earlier is :plan(other) and other.finish() <= plan.finish()
      }
    }
  } by {
    closing_helps_no_job(self, old self, id, job, tides)
  }

  claim @origin == old @origin and @closed == (old @closed).with_item_at(Int(id), true)

  @set_closed(id, true)
  proof closing_adds_no_trip(self, old self, id)
}

pub fn Planner.reopen(edit self, id: CanalId) {
  require @network.has_canal(id)

  claim @origin == old @origin and @closed == (old @closed).with_item_at(Int(id), false)

  @set_closed(id, false)
}

fn Planner.set_closed(edit self, id: CanalId, is_closed: Bool) {
  proved require @network.has_canal(id)

  claim @origin == old @origin and @closed == (old @closed).with_item_at(Int(id), is_closed)
  claim if is_closed { @reach.is_within(old @reach, @network.junction_count) }

  was_closed = replace(edit @closed[Int(id)], is_closed)
  canal = @network.canal(id)
  if was_closed == is_closed or canal.from == canal.to { return }

  levels = @boat.passable_levels(canal, @scale)
  spec old_nodes = @graph.nodes
  (a, b) = @graph.set_levels(id, canal, if is_closed { 0 } else { levels })
  proof graph_is_mirrored(@graph)
  if is_closed {
    @reach.lose_canal(@graph.nodes, a, b, levels, proof_only(old_nodes))
    proof closing_only_loses(@reach, old @reach, @graph.nodes, old_nodes, a, b, levels)
  } else {
    @reach.gain_canal(@graph.nodes, a, b, proof_only(levels), proof_only(old_nodes))
  }
}

pub fn Planner.is_closed(self, id: CanalId) -> Bool {
  require @network.has_canal(id)

  @closed[Int(id)]
}

// Returns the levels at which the boat can use a canal. A closed one has none.
pub fn Planner.canal_levels(self, id: CanalId) -> Levels {
  require @network.has_canal(id)

  claim every level: Level {
    has_level(result, level)
      == (not @is_closed(id) and every water in @scale.band(level).low..=@scale.band(level).high {
        @boat.fits(@network.canal(id), water)
      })
  }

  if @is_closed(id) { 0 } else { @boat.passable_levels(@network.canal(id), @scale) }
}

// Returns the levels at which the boat can reach a junction, if the water stays at that level. Two
// of them may need different routes, so this doesn't say that a trip can pass from one to the
// other.
pub fn Planner.levels_at(self, junction: JunctionId) -> Levels {
  require @network.has_junction(junction)

  // It has a level exactly when one way is passable throughout that level's band.
  claim every level: Level {
    has_level(result, level) == @can_reach(junction, @scale.band(level))
  } by {
    reach_is_exact(self, junction, level)
  }

  // So rounding never shows the junction as reachable at a height where it isn't.
  claim every band in @scale.bands(result) {
    every water in band.low..=band.high { @can_reach(junction, Band { low: water, high: water }) }
  } by {
    level = (water - @scale.lowest) / @scale.step
    prove @can_reach(junction, @scale.band(level))
      and @scale.band(level).low <= water <= @scale.band(level).high
  }

  @reach.levels_at(u32(junction))
}

// Returns the landings that the boat can reach if the water stays at one height.
pub fn Planner.reachable_landings(self, water: Height) -> List<Landing> fails PlanError {
  claim if @scale.lowest <= water <= @scale.highest() { succeeds } else { fails :off_scale(water) }

  // Each of them can really be reached at that height.
  claim if succeeds {
    every landing in result {
      @can_reach(landing.junction, Band { low: water, high: water })
    }
  }

  // A landing is only left out if no way to it is passable throughout that height's level.
  claim if succeeds and @scale.level_of(water) is some(found) {
    every landing: Landing {
      result.has(landing)
        == (@network.landings.has(landing) and @can_reach(landing.junction, @scale.band(found)))
    }
  }

  level = @scale.level_of(water) else fail :off_scale(water)
  @network.landings.filter(landing => has_level(@levels_at(landing.junction), level))
}

// Whether every reading has a level and the departure is forecast, as `stages` needs.
fn Planner.can_race(self, tides: TideTable, departure: Moment) -> Bool {
  tides.height_off(@scale) is none and tides.start() <= departure <= tides.end()
}
