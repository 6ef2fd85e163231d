// Whole jobs. A job is a chain with two steps for each stop: getting there, and lying there.

part of planner

// Returns the moments at which the first trip leaves in any plan, in order and joined up.
pub fn Planner.job_windows(self, job: Job, tides: TideTable) -> List<Window> fails JobError {
  require @has_stops(job)

  job.check(tides, @scale)
  possible_starts(Times.between(job.ready, tides.end()), @steps(job, tides)).windows
}

// Whether all of the job's stops are junctions of this network.
pub fn Planner.has_stops(self, job: Job) -> Bool {
  job.stops.all(stop => @network.has_junction(stop.junction))
}

fn Planner.steps(self, job: Job, tides: TideTable) -> List<Step> {
  // A copy goes round the stops, so that this planner's boat stays where it is.
  var scout = copy self, steps = List<Step>()
  for stop in job.stops {
    trips = scout.trip_links(stop.junction, tides)
    steps.push(Step { links: trips, aim: :soon(stop.earliest else job.ready) })
    steps.push(Step { links: stop.links(@boat, @scale, tides), aim: :late })
    scout.move_to(stop.junction)
  }

  steps
}
