// Why the passes along a chain lose no run that could be the best, and always leave one.

part of chain

spec fn is_part(times: Times, whole: Times) -> Bool {
  every time: Moment {
    if times.has(time) { whole.has(time) }
  }
}

// Whether each option comes from one before it.
spec fn are_all_reached(options: [Times], steps: [Step]) -> Bool {
  options.size == steps.size + 1 and every at, step in steps {
    every end: Moment {
      if options[at + 1].has(end) { options[at].lead_to(step.links, end) }
    }
  }
}

// Whether each option leads to one after it.
spec fn all_lead_on(options: [Times], steps: [Step]) -> Bool {
  options.size == steps.size + 1 and every at, step in steps {
    every start: Moment {
      if options[at].has(start) { options[at + 1].follow_from(step.links, start) }
    }
  }
}

// These say what each pass has done, as far as it has got.
spec fn is_explored(reached: [Times], starts: Times, steps: [Step], count: Int) -> Bool {
  0 <= count <= steps.size
    and reached.size == count + 1
    and reached[0] == starts
    and every at in 0..count {
      every end: Moment {
        reached[at + 1].has(end) == reached[at].lead_to(steps[at].links, end)
      }
    }
}

spec fn is_trimmed(kept: [Times], options: [Times], steps: [Step], from: Int) -> Bool {
  from >= 0
    and kept.size == steps.size + 1
    and options.size == kept.size
    and is_part(kept[steps.size], options[steps.size])
    and every at in from..steps.size {
      every start: Moment {
        kept[at].has(start)
          == (options[at].has(start) and kept[at + 1].follow_from(steps[at].links, start))
      }
    }
}

spec fn is_hastened(kept: [Times], options: [Times], steps: [Step], count: Int) -> Bool {
  0 <= count <= steps.size
    and kept.size == count + 1
    and options.size == steps.size + 1
    and kept[0] == options[0]
    and every at in 0..count {
      steps[at].keeps_promptest(kept[at], options[at + 1], kept[at + 1])
    }
}

spec fn Step.keeps_promptest(self, starts: Times, ends: Times, kept: Times) -> Bool {
  every end: Moment {
    if kept.has(end) {
      ends.has(end) and starts.lead_to(@links, end) and every other: Moment {
        if ends.has(other) and starts.lead_to(@links, other) {
          @delay(end) <= @delay(other) and (@delay(end) < @delay(other) or kept.has(other))
        }
      }
    }
  }
}

spec fn is_picked(run: [Moment], options: [Times], steps: [Step], count: Int) -> Bool {
  options.size == steps.size + 1
    and is_run(run, options[0], steps, count)
    and keeps_to_options(run, options)
    and (every start: Moment {
      if options[0].has(start) { start <= run[0] }
    })
    and every at in 0..count {
      every end: Moment {
        if options[at + 1].has(end) and are_linked(steps[at].links, run[at], end) {
          if steps[at].aim is :late { end <= run[at + 1] } else { run[at + 1] <= end }
        }
      }
    }
}

spec fn keeps_to_options(run: [Moment], options: [Times]) -> Bool {
  run.size <= options.size and every at, time in run { options[at].has(time) }
}

proof fn run_is_reached(run: [Moment], reached: [Times], starts: Times, steps: [Step], at: Int) {
  require is_explored(reached, starts, steps, steps.size), is_run(run, starts, steps, run.size - 1)
  require 0 <= at < run.size
  decreases at

  claim reached[at].has(run[at])

  if at > 0 { run_is_reached(run, reached, starts, steps, at - 1) }
}

proof fn option_ends_a_run(end: Moment, reached: [Times], starts: Times, steps: [Step], at: Int) {
  require is_explored(reached, starts, steps, steps.size),
    0 <= at <= steps.size,
    reached[at].has(end)
  decreases at

  claim any run: Run {
    is_run(run.times, starts, steps, at) and run.times[at] == end
  }

  if at == 0 {
    prove is_run(Run { times: [end] }.times, starts, steps, 0)
    return
  }

  prove reached[at - 1].lead_to(steps[at - 1].links, end)
  prove every start: Moment {
    if reached[at - 1].has(start) {
      any run: Run {
        is_run(run.times, starts, steps, at - 1) and run.times[at - 1] == start
      }
    }
  } by {
    option_ends_a_run(start, reached, starts, steps, at - 1)
  }

  prove every shorter: Run {
    if is_run(shorter.times, starts, steps, at - 1)
        and are_linked(steps[at - 1].links, shorter.times[at - 1], end) {
      any run: Run {
        is_run(run.times, starts, steps, at) and run.times[at] == end
      }
    }
  } by {
    longer = Run { times: shorter.times + [end] }
    prove is_run(longer.times, starts, steps, at) and longer.times[at] == end
  }
}

proof fn exploring_is_exact(reached: [Times], starts: Times, steps: [Step], at: Int) {
  require is_explored(reached, starts, steps, steps.size), 0 <= at <= steps.size

  claim has_run(starts, steps, at) == any end: Moment { reached[at].has(end) }

  prove every end: Moment {
    if reached[at].has(end) { has_run(starts, steps, at) }
  } by {
    option_ends_a_run(end, reached, starts, steps, at)
  }

  prove every run: Run {
    if is_run(run.times, starts, steps, at) { reached[at].has(run.times[at]) }
  } by {
    run_is_reached(run.times, reached, starts, steps, at)
  }
}

proof fn runs_can_be_cut_short(starts: Times, steps: [Step]) {
  claim every more in 0..=steps.size {
    every fewer in 0..=more {
      if has_run(starts, steps, more) { has_run(starts, steps, fewer) }
    }
  } by {
    prove every run: Run {
      if is_run(run.times, starts, steps, more) {
        is_run(Run { times: run.times[..fewer + 1] }.times, starts, steps, fewer)
      }
    }
  }
}

proof fn trimming_keeps_run(
  run: [Moment],
  kept: [Times],
  options: [Times],
  starts: Times,
  steps: [Step],
  at: Int,
) {
  require is_trimmed(kept, options, steps, 0), is_run(run, starts, steps, steps.size)
  require keeps_to_options(run, options),
    kept[steps.size].has(run[steps.size]),
    0 <= at <= steps.size
  decreases steps.size - at

  claim kept[at].has(run[at])

  if at < steps.size {
    trimming_keeps_run(run, kept, options, starts, steps, at + 1)
  }
}

proof fn trimming_leaves_some(kept: [Times], options: [Times], steps: [Step], at: Int) {
  require is_trimmed(kept, options, steps, 0),
    are_all_reached(options, steps),
    0 <= at <= steps.size
  require any finish: Moment { kept[steps.size].has(finish) }
  decreases steps.size - at

  claim any time: Moment { kept[at].has(time) and options[at].has(time) }

  if at == steps.size { return }
  trimming_leaves_some(kept, options, steps, at + 1)
}

proof fn hastening_keeps_run(
  run: [Moment],
  other: [Moment],
  kept: [Times],
  options: [Times],
  starts: Times,
  steps: [Step],
  at: Int,
) {
  require is_hastened(kept, options, steps, steps.size), is_run(other, starts, steps, steps.size)
  require keeps_to_options(run, kept),
    keeps_to_options(other, options),
    at >= 0,
    have_same_delays(run, other, steps, at)
  decreases at

  claim kept[at].has(other[at])

  if at > 0 {
    hastening_keeps_run(run, other, kept, options, starts, steps, at - 1)
  }
}

proof fn no_run_is_better(
  run: [Moment],
  other: [Moment],
  starts: Times,
  steps: [Step],
  reached: [Times],
  soonest: [Times],
  prompt: [Times],
  options: [Times],
) {
  spec last = steps.size

  require is_run(other, starts, steps, last), is_explored(reached, starts, steps, last)
  require is_trimmed(soonest, reached, steps, 0), is_hastened(prompt, soonest, steps, last)
  require is_trimmed(options, prompt, steps, 0), is_picked(run, options, steps, last)
  require soonest[last].has(run[last])
  require every finish: Moment {
    if reached[last].has(finish) { run[last] <= finish }
  }

  claim is_as_good(run, other, steps)

  // The other run survives each pass in turn, unless it has already lost to this one.
  prove every at, time in other { reached[at].has(time) } by {
    // The forward pass reaches every time of any run.
    run_is_reached(other, reached, starts, steps, at)
  }

  if run[last] != other[last] { return }
  prove every at, time in other { soonest[at].has(time) } by {
    trimming_keeps_run(other, soonest, reached, starts, steps, at)
  }

  prove every at, step in steps {
    if have_same_delays(run, other, steps, at) {
      step.delay(run[at + 1]) <= step.delay(other[at + 1])
    }
  } by {
    hastening_keeps_run(run, other, prompt, soonest, starts, steps, at)
  }

  if not have_same_delays(run, other, steps, last) { return }
  prove every at, time in other { prompt[at].has(time) } by {
    hastening_keeps_run(run, other, prompt, soonest, starts, steps, at)
  }

  prove every at, time in other { options[at].has(time) } by {
    trimming_keeps_run(other, options, prompt, starts, steps, at)
  }
}

proof fn run_goes_on(run: [Moment], options: [Times], starts: Times, steps: [Step], at: Int) {
  require all_lead_on(options, steps), is_run(run, starts, steps, at), options[at].has(run[at])
  decreases steps.size - at

  claim can_start(run[0], starts, steps)

  if at == steps.size { return }

  prove every end: Moment {
    if options[at + 1].has(end) and are_linked(steps[at].links, run[at], end) {
      can_start(run[0], starts, steps)
    }
  } by {
    run_goes_on(run + [end], options, starts, steps, at + 1)
  }
}

proof fn starts_are_exact(
  start: Moment,
  starts: Times,
  steps: [Step],
  reached: [Times],
  options: [Times],
) {
  require is_explored(reached, starts, steps, steps.size), is_trimmed(options, reached, steps, 0)
  require options[steps.size] == reached[steps.size]

  claim options[0].has(start) == can_start(start, starts, steps)

  if options[0].has(start) { run_goes_on([start], options, starts, steps, 0) }
  prove every run: Run {
    if is_run(run.times, starts, steps, steps.size) { options[0].has(run.times[0]) }
  } by {
    prove every at, time in run.times { reached[at].has(time) } by {
      run_is_reached(run.times, reached, starts, steps, at)
    }

    trimming_keeps_run(run.times, options, reached, starts, steps, 0)
  }
}
