# Canals at Every Tide

This Stet package tells a dispatcher where a boat can go in a tidal city such as Venice, and when. A
low bridge stops a boat at high water, and a shallow canal stops it at low water. Give the package
your canals, a boat's dimensions and a tide table, and it finds the landings that the boat can
reach, the times at which it can leave and its quickest route. It also plans jobs with several
stops, and its answers change at once when a canal closes.

Before you rely on an answer, read the [limits](#limits) and [what's proved](#whats-proved).

## Finding a route

Add the package to your project with `stet add PATH/TO/THIS/FOLDER venice/canals`. Lengths are in
millimeters, and heights are measured from the tide gauge's zero, which is called the datum. This
program asks when a taxi can get under a bridge on a rising tide.

```stet
import venice/canals { Boat, Canal, Network, Planner, Reading, TideTable }

fn main() {
  var network = Network.new()
  rialto = network.add_landing("Rialto")
  frari = network.add_landing("Frari")

  // Its bed is 1 m below the datum, and its lowest bridge is 2 m above.
  rio = network.add_canal(
    Canal { from: rialto, to: frari, seconds: 540, width: 4000, depth: 1000, bridge: 2000 },
  )

  six = Moment.from_seconds(1_799_301_600)
  tides = TideTable.new([
    Reading { time: six, height: 100 },
    Reading { time: six + 1h, height: 450 },
    Reading { time: six + 2h, height: 800 },
  ])

  taxi = Boat { draft: 800, height: 1400, beam: 2300 }
  var planner = Planner.new(network, taxi, tides.scale(), rialto)
  for window in planner.departure_windows(frari, tides) {
    Console.print("Leave from {window.first} to {window.last}")
  }

  if planner.route(frari, tides, six + 30m) is some(route) {
    Console.print("Arrive at {route.arrival}")
  }

  planner.close(rio)
  if planner.route(frari, tides, six + 30m) is none { Console.print("There's no route now") }
}
```

```text
Leave from 2027-01-07T06:00:00.000Z to 2027-01-07T06:51:00.000Z
Arrive at 2027-01-07T06:39:00.000Z
There's no route now
```

A `Planner` answers for one boat that's lying at one junction.

| Call | What it does |
|-|-|
| `route(junction, tides, departure)` | Returns the quickest route that's passable for the whole trip, or none. |
| `departure_windows(junction, tides)` | Returns the times at which there's such a route. |
| `arrivals(tides, departure)` | Returns the landings that the boat can reach as the tide moves, and when. |
| `reachable_landings(height)` | Returns the landings that it can reach if the water stays at one height. |
| `levels_at(junction)`, `canal_levels(canal)` | Returns the levels at which it can reach a junction, or use a canal. |
| `plan_job(job, tides)` | Offers the best plan for a job, or names the first stop that can't be served. |
| `job_windows(job, tides)` | Returns the times at which the first trip leaves in any plan for the job. |
| `close(canal)`, `reopen(canal)` | Closes or reopens a canal for all later questions. |
| `move_to(junction)` | Moves the boat, and keeps the closures. |

A planner's *scale* divides the water's range into 64 bands of height, which are called *levels*. A
canal is only passable at a level if the boat fits throughout the band. A set of levels has a bit
for each, and `scale.bands(levels)` turns it into heights. `tides.scale()` covers one table, so to
keep a planner for later forecasts, give it a wider scale, such as `Scale.new(-1200, 2000)`.

Between two readings, a table *forecasts* every height from one to the other. It must therefore
include each high and low water, and closer readings give wider windows.

A question fails with a `PlanError` if it needs water that's off the scale, or if its departure is
outside the table. `route` also fails if the table ends before the boat could arrive.

To try the package without data of your own, import `venice/canals/made_up`, which has
`city(seed, rows, columns)` and `tides(start, days)`, or run `stet run demo/main.stet`.

## Planning a job

A trip that's safe may still leave the boat with no way home, so ask about the whole job. Here, high
water would shut the taxi in at the Frari, where it may only wait for half an hour, so it's sent
there on the ebb. The published table has only three readings, so the program fills it in first.

```stet
import venice/canals { Boat, Canal, Job, Network, Planner, Reading, Stop, TideTable }

fn main() {
  var network = Network.new()
  rialto = network.add_landing("Rialto")
  frari = network.add_landing("Frari")
  _ = network.add_canal(
    Canal { from: rialto, to: frari, seconds: 540, width: 4000, depth: 1000, bridge: 2000 },
  )

  six = Moment.from_seconds(1_799_301_600)
  published = TideTable.new([
    Reading { time: six, height: 100 },
    Reading { time: six + 6h, height: 700 },
    Reading { time: six + 12h, height: 100 },
  ])

  // The filled-in heights are estimates, so the taxi's draft and height have a margin of 100 mm.
  tides = published.filled_in(10m)
  taxi = Boat { draft: 900, height: 1500, beam: 2300 }
  planner = Planner.new(network, taxi, tides.scale(), rialto)

  job = Job {
    ready: six + 3h,
    stops: [Stop { junction: frari, stay: 1h, longest_wait: 30m }, Stop { junction: rialto }],
  }

  match planner.plan_job(job, tides) {
    :plan(plan) => for visit in plan.visits {
      Console.print("Travel from {visit.trip.departure} to {visit.trip.arrival}")
    }
    :refusal(refusal) => Console.print("Stop {refusal.stop + 1} can't be served")
  }
}
```

```text
Travel from 2027-01-07T14:30:00.000Z to 2027-01-07T14:39:00.000Z
Travel from 2027-01-07T15:39:00.000Z to 2027-01-07T15:48:00.000Z
```

The stops are served in order, and each needs only its junction. Limits on time include their ends.

| Field | What it means |
|-|-|
| `stay` | The boat stays for this long, which is zero unless it's given. |
| `earliest` | The boat may arrive sooner, but its stay only begins then. |
| `latest` | The stay has to begin by then. |
| `longest_wait` | The boat may lie there for this long besides its stay, before and after added together. |
| `berth_depth` | The bed is this far below the datum, and the boat must float while it lies there. |

- **A plan has a `Visit` for each stop,** with its `trip`, `stay_begins` and `stay_ends`. The boat
  may wait before its first trip, wait at stops as they allow, or go slowly. Each trip takes a
  quickest route that's passable throughout. The job finishes when the last stay ends, which has to
  be within the table.
- **The plan that finishes soonest is offered.** Among those, each stay in turn begins soonest.
  Among those, each trip in turn leaves latest, and then arrives soonest.
- **A first stop at the boat's own junction is the berth that it's in.** If that has a depth, the
  boat must float there from `ready` until it leaves, or until the job finishes. Time before the
  first trip doesn't count toward the longest wait.
- **A refusal names the first stop that can't be served,** counting from 0. It `is_final` if that
  stop has a latest time, and a stay begun then would end within the table. Otherwise it only means
  "not within this table".
- **A faulty job fails with a `JobError`,** which is the first of these that applies: `no_stops`,
  `latest_before_earliest` with the first such stop, `ready_not_forecast`, and `off_scale` if any of
  the table is.

## Filling in a table

`tides.filled_in(step)` returns a new table with a reading at the old one's start, at every step
after that, and at its end. The old table is left unchanged.

- **The heights follow the rule of twelfths.** The time between two old readings has six equal
  parts, in which the water moves 1, 2, 3, 3, 2 and 1 twelfths of the way, steadily within each.
  Heights are rounded to the nearest millimeter, and a half to the higher water.
- **Every high and low water is kept too,** so go by a reading's time and not by its position. A
  high water is a reading, or a whole run of equal readings, with no higher reading next to it, and
  a low water has no lower one. A run keeps its first and last readings. Other old readings between
  steps are dropped.
- **It fails with a `FillError`** if the step isn't positive, or if the old table lasts more than a
  million steps. The readings that are kept between steps don't count toward that.

## Limits

- **Safe only means safe by the table.** The real water may be higher or lower, especially if the
  table leaves out a high or low water. Any clearance at all counts, so add your safety margin to
  the boat's dimensions.
- **A filled-in table is an estimate.** In a week of a made-up Venice, it was up to 45 mm out. It
  can be much further out where an old reading isn't a high or low water, as when a table starts in
  mid-tide. Add a margin to the boat's draft and height.
- **Trips that outlast the table are left out** of `arrivals` and `departure_windows`, with no
  error. So near a table's end, a landing that's missing may not be cut off.
- **Nothing limits how slowly a job's trip goes.** If the stops allow no waiting, a ten-minute canal
  may take hours. Compare a trip's times with its canals' if that matters.
- **Two stops in a row at one junction are separate berths.** A stop's depth and longest wait apply
  from its trip's arrival to the next trip's departure, even if those trips have no legs. So if it's
  one berth, give its depth at both stops.
- **The boat needn't be able to leave its last stop.** That berth may dry a moment after the stay
  ends, so end a job where the boat can lie. Nor is the water checked at a stop with no depth, or
  where the boat waits to leave for a first stop elsewhere.
- **An id from another network isn't noticed** if it's in range. It's taken for whichever canal or
  junction has that number here.
- **Some mistakes cause a panic.** They are an id that's out of range, a scale whose ends are in the
  wrong order, a negative stay or longest wait, and a range that's backward or isn't covered in
  `tides.extremes_during` or `scale.levels_touching`.
- **Some large networks are slow to change.** Among 90,000 junctions, closing and reopening a canal
  takes up to 8 ms in a long chain or ring, and 25 ms if much of the network depends on it. A move
  takes 10 to 40 ms if many canals are one-way, or if only one-way or shallow canals join two large
  cities. A storm that closes thousands of canals can take seconds.

## Speed

Venice has about 576 junctions. There, a route or a list of arrivals takes about 10 µs, a week's
departure windows take 30 µs, and a job of six stops takes 1 ms. Closing and reopening a canal takes
2 µs. Among a million junctions, a route takes 0.2 s, the windows take 5 s and the job takes 14 s.
[bench/README.md](bench/README.md) has all the measurements.

## What's proved

These hold for any network, boat, scale and tide table, after any closures and moves, in calls that
return. A *way* is a chain of open canals from the boat that obeys the one-way ones. A trip is
*safe* if the table covers it, and the boat fits all of its way throughout every level that's
forecast from departure to arrival.

- **Rounding never makes a passage look safer.** An open canal has exactly the levels in which the
  boat clears the bed, the bridge and the banks at every height. `levels_at` and
  `reachable_landings` count a level exactly when one way is passable throughout it. `scale.bands`
  gives just the heights in its levels, in order and joined up, and `Scale.new` and `tides.scale()`
  give the finest scale for their range.
- **Closing a canal never helps.** It adds no level to `levels_at`, no landing to an answer and no
  moment to a departure window. It makes no refused job possible, and no arrival or finish sooner.
- **A route is offered exactly when there's a safe trip,** and it's a quickest one. It takes just
  its canals' times, never comes back to a junction, and has exactly the `levels` at which all of
  it is passable.
- **`arrivals` has exactly the landings that have a safe trip,** with the time of the quickest, and
  **the departure windows are exactly the moments that have one.**
- **A plan never strands the boat.** Each trip has time for its canals, and takes a quickest way
  that's passable at every level that's forecast during it. The boat floats throughout every
  forecast level at each berth whose depth is given, including the one where it starts, and every
  stop's times are kept.
- **If any plan exists, the best one is offered.** Otherwise the refusal is as described above. A
  job's windows are exactly the first departures of its plans, in order and joined up.
- **A filled-in table has just the readings described above,** and none is higher or lower than both
  of the old readings around it. It covers the same time, has the same lowest and highest water, and
  forecasts every old reading's height at its time. No number of fillings loses a high or low water.
- **Jobs and `filled_in` fail just as described above,** and `filled_in` always ends and never
  panics, given the memory. `departure_windows` fails exactly when the table leaves the scale.
  `route` and `arrivals` fail with `departure_not_forecast` exactly when the departure is outside
  the table, and `arrivals` has no other failure if the table is on the scale. An `off_scale` error
  always names a height that's off the scale.
- **No two landings share a name,** and `find_landing` finds each one by its own.

Two of these rest on a check that's made on every call, and would panic if it failed. The legs of a
route or a plan are checked against the canals themselves, and `departure_windows` checks that it
left no moment undecided.

The claims are on the public calls and types, and in proved.stet. To trust them, you can skip
src/proofs, but read how their terms are defined. For trips, that's in src/meaning.stet,
src/legs.stet, `Boat.fits`, `Scale.band` and `TideTable.forecasts`. For jobs, it's in
src/job_meaning.stet and src/job.stet, and for filling, in src/filling.stet and src/twelfths.stet.

## What's only tested

These are tested, but not proved.

- Calls other than `filled_in` end, and don't panic except for the mistakes under "Limits".
- `arrivals` lists each landing once and soonest first, and departure windows are in order and
  joined up.
- `route` fails, and doesn't return none, when the trip would run past the end of the table or off
  the scale. It doesn't fail when there's simply no way.
- `arrivals` fails when it should on a table that leaves the scale.
- Calls don't become much slower. The times on this page are only measurements.

The tests compare the answers with slow, plain models, on random networks, closures, boats, tides
and jobs.

## Working on the package

Run `stet prove --thorough` and then `stet test --thorough --scripts`, which also runs this page's
examples. NOTES.md has the rules that must always hold. canals.stet names the public types, and each
file in src begins by saying what it's for, so start from src/planner.stet. Sample boats, networks
and tables are in tests/samples.stet.
