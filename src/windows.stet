// The times at which a boat can set out.

part of planner

// How the next questions will be answered. Once a race is given up, no more are tried.
type Method = first_race | guided_by(Race) | search

// Returns all the times in the table for which `route` offers one, in order and joined up.
pub fn Planner.departure_windows(self, destination: JunctionId, tides: TideTable) -> List<Window>
    fails PlanError {
  require @network.has_junction(destination)

  // Any height in the table may matter, so they all need a level.
  (lowest, highest) = tides.extremes()
  _ = @levels_between(lowest, highest)

  var schedule = Schedule.new(tides, @scale, @levels_at(destination)), survey = Survey.new()
  var method = Method.first_race
  @investigate(schedule.first_questions(), destination, edit survey, edit method)
  loop {
    questions = schedule.review(survey)
    if questions.is_empty() { return schedule.windows() }
    @investigate(questions, destination, edit survey, edit method)
  }
}

// Has the survey learn the quickest way for each span.
fn Planner.investigate(
  self,
  questions: [Span],
  destination: JunctionId,
  edit survey: Survey,
  edit method: Method,
) {
  if questions.is_empty() { return }

  // A lane only has to beat the ways that are known.
  var lanes = Lanes {}
  for needed in questions {
    lanes.add(needed, u16(min(survey.at_most(needed), no_limit)))
  }

  (origin, goal) = (u32(@origin), u32(destination))
  if method is :first_race and Race.run(@graph, lanes, origin, :each_lane(goal)) is some(race) {
    @learn_from_race(race, goal, edit survey)
    method = :guided_by(race)
  } else if method is :guided_by(guide) and guide.run_back(@graph, lanes, goal) is some(race) {
    @learn_from_race(race, origin, edit survey)
  } else {
    // The first questions are only guesses, and aren't worth a search each.
    if method is not :first_race {
      for needed in questions { @learn_by_search(needed, destination, edit survey) }
    }

    method = :search
  }
}

fn Planner.learn_by_search(self, needed: Span, destination: JunctionId, edit survey: Survey) {
  if survey.at_least(needed) == survey.at_most(needed) { return }
  legs = @searched_legs(destination, needed) else return survey.add_bound(needed, forever)
  way = @measure(legs, destination)
  survey.add_bound(needed, min(way.seconds, forever))
  survey.add_way(span_of(way.levels), min(way.seconds, forever))
}

fn Planner.learn_from_race(self, race: Race, goal: u32, edit survey: Survey) {
  for lane in 0..race.lanes.count {
    (needed, seconds) = (race.lanes.needs[lane], race.times[goal][lane])
    survey.add_bound(needed, if seconds == no_limit { forever } else { seconds })
    if seconds == no_limit or needed == any_level or survey.at_most(needed) == seconds { continue }

    var levels = all_levels
    for step in race.retrace(@graph, lane, goal) {
      levels &= levels_unless(@graph.nodes[step.node].gates[step.index], 0)
    }

    survey.add_way(span_of(levels), seconds)
  }
}
