// The times at which a boat can set out.

part of planner

// How the next questions will be answered. Once a race is given up, no more are tried.
type Method = first_race | guided_by(Race) | search

// Whether there's a safe trip that leaves at this moment.
pub spec fn Planner.can_depart(
  self,
  destination: JunctionId,
  tides: TideTable,
  departure: Moment,
) -> Bool {
  any arrival: Moment { @can_arrive(destination, tides, departure, arrival) }
}

// Returns all the times in the table for which `route` offers one, in order and joined up.
pub fn Planner.departure_windows(self, destination: JunctionId, tides: TideTable) -> List<Window>
    fails PlanError {
  require @network.has_junction(destination)

  // There's a safe trip from every moment of every window.
  claim if succeeds {
    every window in result {
      every departure: Moment {
        if window.first <= departure <= window.last { @can_depart(destination, tides, departure) }
      }
    }
  }

  // Any height in the table may matter, so they all need a level.
  (lowest, highest) = tides.extremes()
  _ = @levels_between(lowest, highest)

  var schedule = Schedule.new(tides, @scale, @levels_at(destination)), survey = Survey.new()
  var method = Method.first_race
  @investigate(schedule.first_questions(), destination, edit survey, edit method)
  proof more_ways_do_no_harm(schedule, tides, @scale, [], survey.ways)
  loop {
    invariant schedule.is_sound(tides, @scale, survey.ways)
      and @are_real_ways(survey.ways, destination)

    questions = schedule.review(survey, proof_only(tides), proof_only(@scale))
    if questions.is_empty() {
      prove every departure: Moment {
        if can_leave(tides, @scale, survey.ways, departure.micros()) {
          @can_depart(destination, tides, departure)
        }
      } by {
        known_way_is_safe(self, survey.ways, destination, tides, departure)
      }

      return schedule.windows()
    }

    spec known = survey.ways
    @investigate(questions, destination, edit survey, edit method)
    proof more_ways_do_no_harm(schedule, tides, @scale, known, survey.ways)
  }
}

// Has the survey learn the quickest way for each span.
fn Planner.investigate(
  self,
  questions: [Span],
  destination: JunctionId,
  edit survey: Survey,
  edit method: Method,
) {
  proved require @network.has_junction(destination) and @are_real_ways(survey.ways, destination)
  proved require every needed in questions { is_span(needed) }

  claim @are_real_ways(survey.ways, destination) and (old survey.ways).is_prefix_of(survey.ways)

  if questions.is_empty() { return }

  // A lane only has to beat the ways that are known.
  var lanes = Lanes {}
  for needed in questions {
    invariant every span in lanes.needs { is_span(span) }

    lanes.add(needed, u16(min(survey.at_most(needed), no_limit)))
  }

  (origin, goal) = (u32(@origin), u32(destination))
  if method is :first_race and Race.run(@graph, lanes, origin, :each_lane(goal)) is some(race) {
    @learn_from_race(race, goal, edit survey, proof_only(destination))
    method = :guided_by(race)
  } else if method is :guided_by(guide) and guide.run_back(@graph, lanes, goal) is some(race) {
    @learn_from_race(race, origin, edit survey, proof_only(destination))
  } else {
    // The first questions are only guesses, and aren't worth a search each.
    if method is not :first_race {
      for needed in questions {
        invariant @are_real_ways(survey.ways, destination)
          and (old survey.ways).is_prefix_of(survey.ways)

        @learn_by_search(needed, destination, edit survey)
      }
    }

    method = :search
  }
}

fn Planner.learn_by_search(self, needed: Span, destination: JunctionId, edit survey: Survey) {
  proved require @network.has_junction(destination) and @are_real_ways(survey.ways, destination)

  claim @are_real_ways(survey.ways, destination) and (old survey.ways).is_prefix_of(survey.ways)

  proved require is_span(needed)

  if survey.at_least(needed) == survey.at_most(needed) { return }
  legs = @searched_legs(destination, needed) else return survey.add_bound(needed, forever)
  way = @measure(legs, destination)
  survey.add_bound(needed, min(way.seconds, forever))
  if way.seconds >= forever { return }
  proof measured_way_is_real(self, way, destination)
  survey.add_way(span_of(way.levels), way.seconds)
}

fn Planner.learn_from_race(
  self,
  race: Race,
  goal: u32,
  edit survey: Survey,
  destination: ProofOnly<JunctionId>,
) {
  proved require @network.has_junction(destination) and @are_real_ways(survey.ways, destination)
  proved require race.has_started() and every needed in race.lanes.needs { is_span(needed) }
  proved require (race.barred == no_exit
      and race.start == u32(@origin)
      and goal == u32(destination))
    or (race.barred == no_entry and race.start == u32(destination) and goal == u32(@origin))

  claim @are_real_ways(survey.ways, destination) and (old survey.ways).is_prefix_of(survey.ways)

  for lane in 0..race.lanes.count {
    invariant @are_real_ways(survey.ways, destination)
      and (old survey.ways).is_prefix_of(survey.ways)

    (needed, seconds) = (race.lanes.needs[lane], race.times[goal][lane])
    survey.add_bound(needed, if seconds == no_limit { forever } else { seconds })
    if seconds == no_limit or needed == any_level or survey.at_most(needed) == seconds { continue }
    passable = race.span_of_way(@graph, lane, goal)
    proof graph_way_is_real(self, destination, passable, seconds)
    survey.add_way(passable, seconds)
  }
}
