# Canals at Every Tide

A Stet package that finds the tides at which a boat can reach each landing of a canal network. A low
bridge stops a boat at high water and a shallow canal at low water, so each canal gets a 64-bit word
with a bit for each level at which it's passable. Spreading those words through the junctions solves
all 64 levels together. Here's part of what demo/main.stet prints:

    Levels of water, from -308 to 971 mm
      Rialto           ################################################################
      Frari            ######################......####################################
      La Fenice        .............################################...................
      Fondamente Nove  ###############################################.................
      Torcello         .....................##########################.................

## Using it

Add the package with `stet add PATH/TO/THIS/FOLDER venice/canals`. Lengths are in millimeters, and
heights are measured from the tide gauge's zero, which is called the datum.

```stet
import venice/canals { Boat, Canal, Network, Planner, Reading, TideTable }

fn main() {
  var network = Network.new()
  rialto = network.add_landing("Rialto")
  frari = network.add_landing("Frari")

  // Its bed is 1 m below the datum, and its lowest bridge is 2 m above.
  rio = network.add_canal(
    Canal { from: rialto, to: frari, seconds: 540, width: 4000, depth: 1000, bridge: 2000 },
  )

  six = Moment.from_seconds(1_799_301_600)
  tides = TideTable.new([
    Reading { time: six, height: 100 },
    Reading { time: six + 1h, height: 450 },
    Reading { time: six + 2h, height: 800 },
  ])

  taxi = Boat { draft: 800, height: 1400, beam: 2300 }
  var planner = Planner.new(network, taxi, tides.scale(), rialto)
  for window in planner.departure_windows(frari, tides) {
    Console.print("Leave from {window.first} to {window.last}")  // From 06:00 to 06:51.
  }

  if planner.route(frari, tides, six + 30m) is some(route) {
    Console.print("Arrive at {route.arrival}")  // At 06:39.
  }

  planner.close(rio)
  if planner.route(frari, tides, six + 30m) is none { Console.print("No route") }
}
```

A `Planner` is for one boat at one junction.

| Call | What it does |
|-|-|
| `levels_at(junction)` | Returns the word of levels at which the boat can get there. `scale.bands(word)` turns it into heights. |
| `reachable_landings(height)` | Returns the landings that it can reach if the water stays at that height. |
| `arrivals(tides, departure)` | Returns the landings that it can reach as the tide moves, and when. |
| `route(junction, tides, departure)` | Returns the quickest route that's passable for the whole trip, or none. |
| `departure_windows(junction, tides)` | Returns the times for which there's such a route. |
| `canal_levels(canal)` | Returns one canal's word of passable levels. |
| `close(canal)`, `reopen(canal)` | Updates the words, searching again only around that canal. |
| `move_to(junction)` | Moves the boat, and keeps the closures. |

- **Scales.** A level is a band of heights, and its bit is only set if the boat fits throughout the
  band. `tides.scale()` covers one table. To keep a planner for later forecasts, give it a wider
  one, such as `Scale.new(-1200, 2000)`.
- **Tide tables.** Between two readings the water may be at any height from one to the other, so
  include each high and low water. A reading every ten minutes gives wider windows than one an hour.
- **Margins.** Any clearance at all counts, so add your safety margin to the boat's dimensions.
- **Failures.** A question fails with a `PlanError` if it needs water that's off the scale, or if
  its departure is outside the table. `route` also fails if the table ends before the boat could
  arrive, and `arrivals` and `departure_windows` leave such trips out.
- **Made-up data.** `import venice/canals/made_up` has `city(seed, rows, columns)` and
  `tides(start, days)`.

## Speed

Build the demo with `stet build demo/main.stet -o tmp/demo`, and the benchmarks in the same way.

bench/office.stet is a dispatch office's work: twelve boats, each with its own planner, take
bookings while canals close and the forecast changes. On one core, 10,000 bookings in a city of
Venice's size take 0.33 s, and 500 in a lagoon of 10,000 junctions take 0.21 s. Without AVX-512 they
take a sixth longer. The peak is 24 MB, and over half of that is the planners' copies of the network.

These are bench/main.stet's times for made-up cities. Venice is about the size of the first.

| Junctions | 576 | 10,000 | 1,000,000 |
|-|-:|-:|-:|
| Make a planner | 60 µs | 1 ms | 500 ms |
| Move the boat | 0.2 µs | 0.3 µs | 6 µs |
| Close and reopen a random canal | 2 µs | 4 µs | 25 µs |
| Cut the whole city off, and reopen it | 9 µs | 6 µs | 25 µs |
| Arrivals at all landings | 9 µs | 0.11 ms | 500 ms |
| A route to the farthest landing | 9 µs | 0.11 ms | 230 ms |
| Its departure windows for a week | 30 µs | 0.5 ms | 5 s |

- The words are spread over the city's main body of water once, so a move or a closure only touches
  what's near it (src/reach.stet). If nearly every canal is one-way, each costs a whole spread.
- Times come from a *race* of sixteen searches in the lanes of a vector (src/race.stet). A lane holds
  up to 18 hours. Longer trips, as in the largest city above, go to Dijkstra's search, and so do the
  arrivals for a table that leaves the scale.
- A week's windows usually take one or two races (src/schedule.stet).
- It's laid out for up to four canals at a junction. More are allowed, but are slower.

## What's proved

These hold for every input, in calls that return:

- Rounding never makes a passage look safer. An open canal's word has exactly the levels in which
  the boat clears the bed, the bridge and the banks at every height.
- Every canal on an offered route is open, and the boat fits it at every height that the table
  forecasts from departure to arrival. The arrival is the departure plus those canals' times, and
  the table covers the trip. This rests on `route` testing each way that the search proposes against
  the canals' own dimensions, which it does on every call.

## What's only tested

The spread and the searches are compared with a plain version (tests/model.tests) on random
networks, closures and tides. It searches one level at a time, and tries every route. They're also
compared, failures included, with the untuned planner (tests/plain.tests) on cities and on odd
networks and tides. test/office.sh checks a digest of the answers to the office's whole load.

- Closing a canal never makes another landing reachable.
- A landing's word has exactly the levels at which open canals lead to it, after any closures.
- A route's canals join up from the boat to its destination, and obey one-way canals. A route is
  found whenever there is one, and it's the quickest.
- The arrivals and the departure windows are exactly those that have a route.

It's checked at run time that an id is in range for its network and that a scale's ends are in
order. Either mistake panics.
