// Chooses the times for a chain of steps, each of which starts when the one before it ends. A *run*
// has the moment at which the first step starts, and then the one at which each step ends.
//
// Getting somewhere soonest isn't always best, as the boat may not be allowed to wait there. So
// this keeps a set of *options* for each moment of a run, and narrows them in passes along the
// chain.

import ./times { Link, Times }

// When a step should end. Any end up to the moment in `soon` counts as soon enough.
pub type Aim = soon(Moment) | late

pub data Step { links: List<Link>, aim: Aim }

// `stuck` has the position of the first step that no run gets through.
pub type Choice = run(List<Moment>) | stuck(Size)

// Returns the run that finishes soonest. Among those, each step that aims to end soon is as near to
// soon enough as it can be, in order. Among those, it starts latest, and then each step in order
// ends as soon or as late as it can.
pub fn best_run(starts: Times, steps: [Step]) -> Choice {
  reached = reach(starts, steps)
  if reached[1..].find_where(ends => ends.is_empty()) is some(step) { return :stuck(step) }
  finish = Times.only(reached[steps.size].first())
  prompt = hasten(trim(reached, steps, finish), steps)
  :run(pick(trim(prompt, steps, finish), steps))
}

// Returns the moments at which a run through all the steps can start.
pub fn possible_starts(starts: Times, steps: [Step]) -> Times {
  reached = reach(starts, steps)
  trim(reached, steps, reached[steps.size])[0]
}

// Returns all the options that the starts lead to.
fn reach(starts: Times, steps: [Step]) -> List<Times> {
  var reached: List<Times> = [starts]
  for at, step in steps { reached.push(reached[at].after(step.links)) }

  reached
}

// Keeps the options that lead to one of the finishes.
fn trim(options: [Times], steps: [Step], finishes: Times) -> List<Times> {
  var kept = copy options
  kept[steps.size] = finishes
  for at, step in reverse steps {
    kept[at] = kept[at + 1].before(step.links).among(options[at])
  }

  kept
}

// Keeps the options in which each step in turn is as near to soon enough as it can be.
fn hasten(options: [Times], steps: [Step]) -> List<Times> {
  var kept: List<Times> = [options[0]]
  for at, step in steps {
    kept.push(step.promptest(kept[at].after(step.links).among(options[at + 1])))
  }

  kept
}

fn Step.promptest(self, ends: Times) -> Times {
  :soon(enough) = @aim else return ends
  ends.among(Times.between(ends.first(), max(ends.first(), enough)))
}

// Every option has to lead on to the finish, so that no choice needs to be taken back.
fn pick(options: [Times], steps: [Step]) -> List<Moment> {
  var run: List<Moment> = [options[0].last()]
  for at, step in steps {
    ends = Times.only(run[at]).after(step.links).among(options[at + 1])
    run.push(if step.aim is :late { ends.last() } else { ends.first() })
  }

  run
}
