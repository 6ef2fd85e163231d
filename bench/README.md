# How long things take

Build a benchmark with `stet build bench/NAME.stet -o tmp/NAME`, and then run it. The times here are
for made-up cities, on one core. test/speed.sh runs the benchmarks that judge their own results, and
test/office.sh checks a digest of the office's answers.

## Single calls

These are main.stet's times. Venice is about the size of the first city.

| Junctions | 576 | 10,000 | 1,000,000 |
|-|-:|-:|-:|
| Make a planner | 60 µs | 1 ms | 500 ms |
| Move the boat | 0.2 µs | 0.3 µs | 6 µs |
| Close and reopen a random canal | 2 µs | 4 µs | 25 µs |
| Cut the whole city off, and reopen it | 9 µs | 6 µs | 25 µs |
| Arrivals at all landings | 9 µs | 0.11 ms | 500 ms |
| A route to the farthest landing | 9 µs | 0.11 ms | 230 ms |
| Its departure windows for a week | 30 µs | 0.5 ms | 5 s |

The windows are for a reading every ten minutes. Down to a reading every second, times grow about in
step with the table at worst (readings.stet). That includes water that stands still, where eleven
days by the second take 0.1 s (stands.stet).

A trip of more than 18 hours, as in the largest city, needs a slower search, and so do the arrivals
for a table that leaves the scale. Junctions with more than four canals are slower too.

A job of six stops in Venice takes about 1 ms with a week of ten-minute readings, and so do its
windows. The slowest of 300 took under 3 ms (jobs.stet). Six stops take 10 ms among 10,000
junctions, and 14 s among a million. The time grows about in step with the stops, and a question
holds a copy of the planner while it runs.

Filling in a million steps takes under 0.1 s, or 0.25 s from a table of two million readings
(filling.stet).

## A dispatch office

In office.stet, twelve boats, each with its own planner, take bookings while canals close and the
forecast changes. 10,000 bookings in a city of Venice's size take 0.33 s, and 500 in a lagoon of
10,000 junctions take 0.21 s. Without AVX-512 they take a sixth longer. The peak is 31 MB, and most
of that is the planners.

## Storms, and shapes that are slow

These are the times to close canals in the order of their ids, and then to reopen them, on a machine
that's about half as fast as the one above. storms.stet runs the first three.

| City | Canals | Closing | Reopening |
|-|-|-:|-:|
| 100 by 100 | all 17,016 | 0.02 s | 0.03 s |
| 200 by 200 | all 68,460 | 0.1 s | 0.3 s |
| 300 by 300 | every tenth | 0.4 s | 0.4 s |
| 1,000 by 1,000 | every twentieth | 8 s | 3 s |
| 1,000 by 1,000 | all 1,717,731 | 1.5 s | 15 s |

At worst, one change goes through the whole network, and takes a few times as long as a new planner.
That can happen in these cases, whose times are for 90,000 junctions, or two cities of that size.

- **A canal that much of the network depends on.** Closing and reopening the only way into a second
  city takes 25 ms, where a random canal of the two takes 0.2 ms on average. A storm may meet many
  such canals: closing every tenth one in those two cities takes 6 s, and closing all of one city's
  in a random order takes 9 s.
- **A long chain or ring.** There's no short way round, so closing and reopening a canal takes 2 to
  8 ms.
- **A move outside the main body of water** goes through all that the boat can reach without entering
  it. That takes 10 to 40 ms on average if many of the canals are one-way, or if only one-way or
  shallow canals join two large cities.
