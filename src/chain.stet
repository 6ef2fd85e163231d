// Chooses the times for a chain of steps, each of which starts when the one before it ends. A *run*
// has the moment at which the first step starts, and then the one at which each step ends.
//
// Getting somewhere soonest isn't always best, as the boat may not be allowed to wait there. So
// this keeps a set of *options* for each moment of a run, and narrows them in passes along the
// chain.

part proofs/chain

import ./times { Link, Times, are_linked }

// When a step should end. Any end up to the moment in `soon` counts as soon enough.
pub type Aim = soon(Moment) | late

pub data Step { links: List<Link>, aim: Aim }

// `stuck` has the position of the first step that no run gets through.
pub type Choice = run(List<Moment>) | stuck(Size)

// Any number of moments, for a claim about every run.
pub spec data Run { times: List<Moment> }

// Whether the moments are a run through the first so many steps.
pub spec fn is_run(run: [Moment], starts: Times, steps: [Step], count: Int) -> Bool {
  0 <= count <= steps.size
    and run.size == count + 1
    and starts.has(run[0])
    and every at in 0..count { are_linked(steps[at].links, run[at], run[at + 1]) }
}

// How long after it's soon enough that a step ends.
pub spec fn Step.delay(self, end: Moment) -> Duration {
  if @aim is :soon(enough) { max(end - enough, 0s) } else { 0s }
}

pub spec fn have_same_delays(run: [Moment], other: [Moment], steps: [Step], count: Int) -> Bool {
  count <= steps.size and count < min(run.size, other.size) and every at in 0..count {
    steps[at].delay(run[at + 1]) == steps[at].delay(other[at + 1])
  }
}

// Whether the run's delay is the shorter one, at the first step where they differ.
pub spec fn is_as_prompt(run: [Moment], other: [Moment], steps: [Step]) -> Bool {
  steps.size < min(run.size, other.size) and every at, step in steps {
    if have_same_delays(run, other, steps, at) {
      step.delay(run[at + 1]) <= step.delay(other[at + 1])
    }
  }
}

// Whether the run is nearer to its aim, at the first moment where they differ.
pub spec fn is_as_well_aimed(run: [Moment], other: [Moment], steps: [Step]) -> Bool {
  steps.size < min(run.size, other.size) and other[0] <= run[0] and every at, step in steps {
    if (every earlier in 0..=at { run[earlier] == other[earlier] }) {
      if step.aim is :late { other[at + 1] <= run[at + 1] } else { run[at + 1] <= other[at + 1] }
    }
  }
}

pub spec fn is_as_good(run: [Moment], other: [Moment], steps: [Step]) -> Bool {
  last = steps.size
  last < min(run.size, other.size)
    and run[last] <= other[last]
    and if run[last] == other[last] {
      is_as_prompt(run, other, steps)
        and if have_same_delays(run, other, steps, last) { is_as_well_aimed(run, other, steps) }
    }
}

pub spec fn is_best_run(run: [Moment], starts: Times, steps: [Step]) -> Bool {
  is_run(run, starts, steps, steps.size) and every other: Run {
    if is_run(other.times, starts, steps, steps.size) { is_as_good(run, other.times, steps) }
  }
}

pub spec fn has_run(starts: Times, steps: [Step], count: Int) -> Bool {
  any run: Run { is_run(run.times, starts, steps, count) }
}

pub spec fn can_start(time: Moment, starts: Times, steps: [Step]) -> Bool {
  any run: Run {
    is_run(run.times, starts, steps, steps.size) and run.times[0] == time
  }
}

// Returns the run that finishes soonest. Among those, each step that aims to end soon is as near to
// soon enough as it can be, in order. Among those, it starts latest, and then each step in order
// ends as soon or as late as it can.
pub fn best_run(starts: Times, steps: [Step]) -> Choice {
  proved require steps.size > 0

  claim if result is :run(best) { is_best_run(best, starts, steps) }
  claim if result is :stuck(at) {
    at < steps.size
      and every count in 1..=steps.size { has_run(starts, steps, count) == (count <= at) }
  }

  reached = explore(starts, steps)
  if reached[1..].find_where(ends => ends.is_empty()) is some(step) {
    proof exploring_is_exact(reached, starts, steps, step)
    proof runs_can_be_cut_short(starts, steps)
    return :stuck(step)
  }

  finish = Times.only(reached[steps.size].first())
  soonest = trim(reached, steps, finish)
  prompt = hasten(soonest, steps)
  options = trim(prompt, steps, prompt[steps.size])
  run = pick(options, steps)
  prove every other: Run {
    if is_run(other.times, starts, steps, steps.size) { is_as_good(run, other.times, steps) }
  } by {
    no_run_is_better(run, other.times, starts, steps, reached, soonest, prompt, options)
  }

  :run(run)
}

// Returns the moments at which a run through all the steps can start.
pub fn possible_starts(starts: Times, steps: [Step]) -> Times {
  claim every time: Moment { result.has(time) == can_start(time, starts, steps) }

  reached = explore(starts, steps)
  options = trim(reached, steps, reached[steps.size])
  prove every time: Moment { options[0].has(time) == can_start(time, starts, steps) } by {
    starts_are_exact(time, starts, steps, reached, options)
  }

  options[0]
}

// Returns all the options that the starts lead to.
fn explore(starts: Times, steps: [Step]) -> List<Times> {
  claim is_explored(result, starts, steps, steps.size)

  var reached: List<Times> = [starts]
  for at, step in steps { reached.push(reached[at].after(step.links)) }

  reached
}

// Keeps the options that lead to one of the finishes.
fn trim(options: [Times], steps: [Step], finishes: Times) -> List<Times> {
  proved require are_all_reached(options, steps) and is_part(finishes, options[steps.size])

  claim is_trimmed(result, options, steps, 0) and result[steps.size] == finishes
  claim all_lead_on(result, steps)
  claim finishes.is_empty() or not result[0].is_empty() by {
    if not finishes.is_empty() { trimming_leaves_some(result, options, steps, 0) }
  }

  var kept = copy options
  kept[steps.size] = finishes
  for at, step in reverse steps {
    kept[at] = kept[at + 1].before(step.links).among(options[at])
  }

  kept
}

// Keeps the options in which each step in turn is as near to soon enough as it can be.
fn hasten(options: [Times], steps: [Step]) -> List<Times> {
  proved require all_lead_on(options, steps) and not options[0].is_empty()

  claim is_hastened(result, options, steps, steps.size) and not result[steps.size].is_empty()
  claim are_all_reached(result, steps) and is_part(result[steps.size], options[steps.size])

  var kept: List<Times> = [options[0]]
  for at, step in steps {
    invariant is_part(kept[at], options[at]) and not kept[at].is_empty()

    ends = kept[at].after(step.links).among(options[at + 1])
    kept.push(step.promptest(ends))
  }

  kept
}

fn Step.promptest(self, ends: Times) -> Times {
  proved require not ends.is_empty()

  claim not result.is_empty() and is_part(result, ends)
  claim every end: Moment {
    every other: Moment {
      if result.has(end) and ends.has(other) {
        @delay(end) <= @delay(other) and (@delay(end) < @delay(other) or result.has(other))
      }
    }
  }

  :soon(enough) = @aim else return ends
  ends.among(Times.between(ends.first(), max(ends.first(), enough)))
}

// Every option has to lead on to the finish, so that no choice needs to be taken back.
fn pick(options: [Times], steps: [Step]) -> List<Moment> {
  proved require all_lead_on(options, steps) and not options[0].is_empty()

  claim is_picked(result, options, steps, steps.size)

  var run: List<Moment> = [options[0].last()]
  for at, step in steps {
    invariant is_picked(run, options, steps, at)

    ends = Times.only(run[at]).after(step.links).among(options[at + 1])
    run.push(if step.aim is :late { ends.last() } else { ends.first() })
  }

  run
}
