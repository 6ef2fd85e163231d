# Canals at Every Tide

A Stet package that finds the tides at which a boat can reach each landing of a canal network. A low
bridge stops a boat at high water and a shallow canal at low water, so each canal gets a 64-bit word
with a bit for each level at which it's passable. Spreading those words through the junctions solves
all 64 levels together. Here's part of what demo/main.stet prints:

    Levels of water, from -308 to 971 mm
      Rialto           ################################################################
      Frari            ######################......####################################
      La Fenice        .............################################...................
      Fondamente Nove  ###############################################.................
      Torcello         .....................##########################.................

## Using it

Add the package with `stet add PATH/TO/THIS/FOLDER venice/canals`. Lengths are in millimeters, and
heights are measured from the tide gauge's zero, which is called the datum.

```stet
import venice/canals { Boat, Canal, Network, Planner, Reading, TideTable }

fn main() {
  var network = Network.new()
  rialto = network.add_landing("Rialto")
  frari = network.add_landing("Frari")

  // Its bed is 1 m below the datum, and its lowest bridge is 2 m above.
  rio = network.add_canal(
    Canal { from: rialto, to: frari, seconds: 540, width: 4000, depth: 1000, bridge: 2000 },
  )

  six = Moment.from_seconds(1_799_301_600)
  tides = TideTable.new([
    Reading { time: six, height: 100 },
    Reading { time: six + 1h, height: 450 },
    Reading { time: six + 2h, height: 800 },
  ])

  taxi = Boat { draft: 800, height: 1400, beam: 2300 }
  var planner = Planner.new(network, taxi, tides.scale(), rialto)
  for window in planner.departure_windows(frari, tides) {
    Console.print("Leave from {window.first} to {window.last}")  // From 06:00 to 06:51.
  }

  if planner.route(frari, tides, six + 30m) is some(route) {
    Console.print("Arrive at {route.arrival}")  // At 06:39.
  }

  planner.close(rio)
  if planner.route(frari, tides, six + 30m) is none { Console.print("No route") }
}
```

A `Planner` is for one boat at one junction.

| Call | What it does |
|-|-|
| `levels_at(junction)` | Returns the word of levels at which the boat can get there. `scale.bands(word)` turns it into heights. |
| `reachable_landings(height)` | Returns the landings that it can reach if the water stays at that height. |
| `arrivals(tides, departure)` | Returns the landings that it can reach as the tide moves, and when. |
| `route(junction, tides, departure)` | Returns the quickest route that's passable for the whole trip, or none. |
| `departure_windows(junction, tides)` | Returns the times for which there's such a route. |
| `plan_job(job, tides)` | Offers the best plan for a whole job, or names the first stop that can't be served. |
| `job_windows(job, tides)` | Returns the times at which the first trip leaves in any plan for the job. |
| `canal_levels(canal)` | Returns one canal's word of passable levels. |
| `close(canal)`, `reopen(canal)` | Updates the words, usually by searching only around that canal. |
| `move_to(junction)` | Moves the boat, and keeps the closures. |

- **Scales.** A level is a band of heights, and its bit is only set if the boat fits throughout the
  band. `tides.scale()` covers one table. To keep a planner for later forecasts, give it a wider
  one, such as `Scale.new(-1200, 2000)`.
- **Tide tables.** Between two readings the water may be at any height from one to the other, so
  include each high and low water. A reading every ten minutes gives wider windows than one an hour.
  `tides.filled_in(step)` estimates the readings that a published table lacks.
- **Margins.** Any clearance at all counts, so add your safety margin to the boat's dimensions.
- **Failures.** A question fails with a `PlanError` if it needs water that's off the scale, or if
  its departure is outside the table. `route` also fails if the table ends before the boat could
  arrive. Jobs have their own errors.
- **Trips that outlast the table are left out** of `arrivals` and `departure_windows`, with no error.
  So near a table's end, a landing that's missing may not be cut off.
- **An id from another network isn't noticed** if it's in range. It's taken for whichever canal or
  junction has that number here.
- **Made-up data.** `import venice/canals/made_up` has `city(seed, rows, columns)` and
  `tides(start, days)`.

## Filling in a published table

A published table gives only a few readings a day, which leaves narrow windows or none.
`filled_in(step)` returns a new table, which every question accepts, with a reading at the old one's
start, at every step after that, and at its end. This goes on from the example above.

```stet
published = TideTable.new([
  Reading { time: six, height: 100 },
  Reading { time: six + 6h, height: 700 },
  Reading { time: six + 12h, height: 100 },
])

// As published, it has no window. The taxi's height includes a margin of 100 mm.
estimate = published.filled_in(10m)
cautious = Planner.new(network, Boat { ..taxi, height: 1500 }, estimate.scale(), rialto)
for window in cautious.departure_windows(frari, estimate) {
  // From 06:00 to 09:21, and from 14:30 to 17:51.
  Console.print("Leave from {window.first} to {window.last}")
}
```

**The heights are an estimate, so boats need a margin.** In a week of a made-up Venice, the estimate
was up to 45 mm out. That's no limit: it can be much further out where an old reading isn't a high
or low water, as when a table starts in mid-tide. Add the margin to the boat's draft and height.

- **The rule of twelfths.** The time between two old readings has six equal parts, in which the
  water moves 1, 2, 3, 3, 2 and 1 twelfths of the way, steadily within each. Heights are rounded to
  the nearest millimeter, and a half to the higher water.
- **Every high and low water is kept,** at its own time and height, so the result can be filled in
  again. A high water is a reading, or a whole run of equal readings, with no higher reading next to
  it, and a low water has no lower one. A run keeps its first and last readings. Other old readings
  between steps are dropped.
- **Go by a reading's time, and not by its position.** With a step of four hours, the table above
  has 06:00, 10:00, 12:00, 14:00 and 18:00.
- **Failures.** It fails with a `FillError`: `step_not_positive`, or `too_many_steps` if the old
  table lasts more than a million steps. The readings that are kept between steps don't count.

## Planning a job

A trip that's safe may still leave the boat with no way home, so ask about the whole job. This goes
on from the first example, with `Job` and `Stop` imported too. High water would shut the boat in at
the Frari, where it may only wait for half an hour, so it's sent there on the ebb.

```stet
planner.reopen(rio)
heights: List<i32> = [100, 450, 800, 450, 200, 100, 200]
day = TideTable.new(List.filled_by(7, hour => Reading {
  time: six + 1h * hour,
  height: heights[hour],
}))

job = Job {
  ready: six,
  stops: [Stop { junction: frari, stay: 1h, longest_wait: 30m }, Stop { junction: rialto }],
}

match planner.plan_job(job, day) {
  :plan(plan) => for visit in plan.visits {
    // From 09:00 to 09:09, and from 10:09 to 10:18.
    Console.print("From {visit.trip.departure} to {visit.trip.arrival}")
  }
  :refusal(refusal) => Console.print("Stop {refusal.stop + 1} can't be served")
}
```

A `Stop` needs only its junction. Limits on time include their ends.

| Field | What it means |
|-|-|
| `stay` | How long the boat stays. It's zero unless it's given. |
| `earliest` | The boat may arrive sooner, but its stay only begins then. |
| `latest` | The latest time for the stay to begin. |
| `longest_wait` | The most that the boat may lie there besides its stay, before and after added together. |
| `berth_depth` | How far the bed is below the datum. The boat must float for as long as it lies there. |

- **Plans.** A plan has a `Visit` for each stop, with its `trip`, `stay_begins` and `stay_ends`. The
  boat may wait before its first trip, and at stops as they allow. A trip may go slowly, so it can
  take longer than its canals' times. It takes a quickest route that's passable throughout. The job
  finishes when the last stay ends, which has to be within the table.
- **Nothing limits how slowly a trip goes.** If the stops allow no waiting, a ten-minute canal may
  take hours. Compare a trip's times with its canals' if that matters.
- **A first stop at the boat's own junction is the berth that it's in.** If that has a depth, the
  boat must float there from `ready` until it leaves, or until the job finishes. Time before the
  first trip doesn't count toward the longest wait.
- **Two stops in a row at one junction are separate berths.** A stop's depth and longest wait apply
  from its trip's arrival to the next trip's departure, even if those trips have no legs. So if it's
  one berth, give its depth at both stops.
- **The boat needn't be able to leave its last stop.** That berth may dry a moment after the stay
  ends, so end a job where the boat can lie.
- **Which plan.** The one that finishes soonest is offered. Among those, each stay in turn begins
  soonest. Among those, each trip in turn leaves latest, and then arrives soonest.
- **Refusals.** `refusal.stop` is the position, from 0, of the first stop that can't be served.
  `refusal.is_final` is true if that stop has a latest time, and a stay begun then would end within
  the table. Otherwise the refusal only means "not within this table".
- **Failures.** Both questions fail with a `JobError` for the first of these that applies:
  `no_stops`, `latest_before_earliest` with the first such stop, `ready_not_forecast`, and
  `off_scale` if any of the table is. A negative stay or longest wait isn't among them: it panics
  when the `Stop` is made.

## Speed

Build the demo with `stet build demo/main.stet -o tmp/demo`, and the benchmarks in the same way.

bench/office.stet is a dispatch office's work: twelve boats, each with its own planner, take
bookings while canals close and the forecast changes. On one core, 10,000 bookings in a city of
Venice's size take 0.33 s, and 500 in a lagoon of 10,000 junctions take 0.21 s. Without AVX-512 they
take a sixth longer. The peak is 31 MB, and most of that is the planners.

These are bench/main.stet's times for made-up cities. Venice is about the size of the first.

| Junctions | 576 | 10,000 | 1,000,000 |
|-|-:|-:|-:|
| Make a planner | 60 µs | 1 ms | 500 ms |
| Move the boat | 0.2 µs | 0.3 µs | 6 µs |
| Close and reopen a random canal | 2 µs | 4 µs | 25 µs |
| Cut the whole city off, and reopen it | 9 µs | 6 µs | 25 µs |
| Arrivals at all landings | 9 µs | 0.11 ms | 500 ms |
| A route to the farthest landing | 9 µs | 0.11 ms | 230 ms |
| Its departure windows for a week | 30 µs | 0.5 ms | 5 s |

**A job of six stops in Venice takes about 1 ms,** with a week of ten-minute readings, and so do its
windows. The slowest of 300 took under 3 ms (bench/jobs.stet). Six stops take 10 ms among 10,000
junctions, and 14 s among a million. The time grows about in step with the stops, and a question
holds a copy of the planner while it runs.

Filling in a million steps takes under 0.1 s, or 0.25 s from a table of two million readings
(bench/filling.stet).

- The words are spread over the city's main body of water once (src/reach.stet). Outside it, each
  junction records where its levels came from, so a closure only takes back what came through that
  canal (src/feeds.stet). A move or a closure usually touches only what's near it, apart from the
  cases below.
- Times come from a *race* of sixteen searches in the lanes of a vector (src/race.stet). A lane holds
  up to 18 hours. Longer trips, as in the largest city above, go to Dijkstra's search, and so do the
  arrivals for a table that leaves the scale.
- A week's windows usually take one or two races (src/schedule.stet). The times above are for a
  reading every ten minutes. Down to a reading every second, they grow about in step with the table
  at worst (bench/readings.stet). That includes water that stands still, where eleven days by the
  second take 0.1 s (bench/stands.stet).
- A job finds each trip's quickest way for every span of levels (src/trips.stet), and then works with
  whole windows of time (src/chain.stet).
- It's laid out for up to four canals at a junction. More are allowed, but are slower.

### Storms, and shapes that are slow

These are the times to close canals in the order of their ids, and then to reopen them, on a machine
that's about half as fast as the one above. bench/storms.stet runs the first three.

| City | Canals | Closing | Reopening |
|-|-|-:|-:|
| 100 by 100 | all 17,016 | 0.02 s | 0.03 s |
| 200 by 200 | all 68,460 | 0.1 s | 0.3 s |
| 300 by 300 | every tenth | 0.4 s | 0.4 s |
| 1,000 by 1,000 | every twentieth | 8 s | 3 s |
| 1,000 by 1,000 | all 1,717,731 | 1.5 s | 15 s |

At worst, one change goes through the whole network, and takes a few times as long as a new planner.
That can happen in these cases, whose times are for 90,000 junctions, or two cities of that size.

- **A canal that much of the network depends on.** Closing and reopening the only way into a second
  city takes 25 ms, where a random canal of the two takes 0.2 ms on average. A storm may meet many
  such canals: closing every tenth one in those two cities takes 6 s, and closing all of one city's
  in a random order takes 9 s.
- **A long chain or ring.** There's no short way round, so closing and reopening a canal takes 2 to
  8 ms.
- **A move outside the main body of water** goes through all that the boat can reach without entering
  it. That takes 10 to 40 ms on average if many of the canals are one-way, or if only one-way or
  shallow canals join two large cities.

## What's proved

These hold for any network, boat, scale and tide table, after any closures and moves, in calls that
return. A *way* is a chain of open canals from the boat that obeys the one-way ones. Between two
readings, a table *forecasts* every height from one to the other. A trip is *safe* if the table
covers it, and the boat fits all of its way throughout every level that's forecast from departure to
arrival.

**Safe only means safe by the table.** Nothing is proved about the real water, which may be higher
or lower if the table was filled in, or leaves out a high or low water.

- **Rounding never makes a passage look safer.** An open canal's word has exactly the levels in
  which the boat clears the bed, the bridge and the banks at every height. `levels_at` has a level
  exactly when one way is passable throughout it, and `reachable_landings` has just the landings
  whose words have the height's level. `scale.bands` gives just the heights in a word's levels,
  in order and joined up. `Scale.new` and `tides.scale()` give the finest scale for their range.
- **Closing a canal never makes another landing reachable.** It adds no level to `levels_at`, no
  landing to `reachable_landings` or `arrivals`, and no moment to a window, and it makes no arrival
  sooner.
- **An offered route is a safe trip** to the destination. Its arrival is the departure plus its
  canals' times, and `Route.levels` has exactly the levels at which all of them are passable. This
  rests on `route` testing each way that a search proposes against the canals themselves, on every
  call. It would panic on legs that didn't join up.
- **A route is offered whenever there's a safe trip,** and no safe trip is quicker. It never comes
  back to a junction.
- **`arrivals` has exactly the landings that have a safe trip,** and the time of the quickest.
  It doesn't fail if the table is on the scale and covers the departure.
- **The departure windows are exactly the moments that have a safe trip,** and so those at which
  `route` offers one. This rests on a check, on every call, that no moment was left undecided. It
  would panic if one were. `departure_windows` only fails if the table leaves the scale.
- **`route` and `arrivals` fail with `departure_not_forecast` exactly when the departure is outside
  the table.** An `off_scale` error always names a height that's off the scale.
- **No two landings share a name,** and `find_landing` finds each one by its own.

For jobs:

- **A plan never strands the boat.** Each trip's route is open, has time for its canals, and is
  passable at every level that's forecast during the trip. The boat floats throughout every level
  that's forecast at each berth whose depth is given, and every stop's times are kept. At a first
  stop at its own junction, it floats from when it's ready. As with `route`, each trip's legs are
  tested against the canals themselves on every call, and it would panic if they didn't join up or
  weren't passable. Nothing says that the boat floats before it leaves for a first stop elsewhere,
  at a stop with no depth given, or after its last stay ends.
- **If any plan exists, one is offered.** None finishes sooner or wins a tie against it, and no
  route that's passable for one of its trips is quicker than the one that's taken.
- **Closing a canal never makes a refused job possible, or a job finish sooner.**
- **A refusal names the first stop that can't be served.** It's final exactly when that stop has a
  latest time, and a stay begun then would end no later than the table.
- **A job's windows are exactly the first departures of its plans,** in order and joined up.
- **`plan_job` and `job_windows` fail just for the faults under "Planning a job",** and with the
  first that applies.

For filled-in tables:

- **The new table starts and ends when the old one does.** It has a reading at every step, and any
  other reading is the first or the last of an old high or low water.
- **Every high and low water keeps its first and last readings.** It's part of a high or low water
  of the new table too, so no number of fillings loses it.
- **Each reading is an old one, or follows the rule of twelfths** and its rounding. None is higher
  or lower than both of the old readings around it.
- **The new table still forecasts every old reading's height at its time,** whatever the step, and
  has the same lowest and highest water.
- **`filled_in` always ends and never panics,** given the memory. It fails exactly when the step
  isn't positive, or the table lasts more than a million steps.

No other answer is checked as the program runs. The proofs cover the tuned code itself: the packed
graph, the spreads and their repairs, the races, the fallback search and the schedule.

The claims are on the public calls and types, and in proved.stet. To trust them, you can skip the
lemmas in src/proofs, but read how their terms are defined:

- For trips, src/meaning.stet, src/legs.stet, `Boat.fits`, `Scale.band` and `TideTable.forecasts`.
- For jobs, src/job_meaning.stet and the spec functions in src/job.stet.
- For filled-in tables, the spec functions in src/filling.stet and `follows_twelfths`.

## What's only tested

- That a call ends, and doesn't panic, apart from `filled_in`. The proofs say nothing of one that
  hangs or panics.
- That `arrivals` lists each landing once and soonest first, and that `departure_windows` are in
  order and joined up.
- That `route` fails, and doesn't return none, when the trip would run past the end of the table or
  off the scale, and that it doesn't fail when there's simply no way.
- When `arrivals` fails on a table that leaves the scale.
- How long anything takes.

The answers are compared with a model (tests/model.tests) that searches one level at a time and
tries every route. It does so on random networks, closures and tides, for any boat, for scales above
and below the datum, and for readings that are as little as a microsecond apart
(tests/worlds.tests). They're also compared, failures included, with the untuned planner
(tests/plain.tests) on cities and on odd networks and tides. Both do their own rounding.
test/office.sh checks a digest of the answers to the office's whole load.
Plans, refusals and jobs' windows are compared with a model that tries every route between every two
ticks of a clock (tests/job_model.tests). Filled-in tables are compared with a model of the rule of
twelfths, for any heights and for readings from a microsecond to centuries apart
(tests/any_filling.tests).

A call panics if it's given an id that's out of range for its network, or a scale's ends in the
wrong order. So do `tides.extremes_during` and `scale.levels_touching`, for a range that's backward
or isn't covered, and so does giving a `Stop` a negative stay or longest wait.
