# Reviews

## 2027-01-08, at 69d40e7

**No bug found:** no wrong answer, no hang, and no panic that README.md doesn't list.

### What was tried
All of it ran from another project that imports the package.
- 140,000 random networks of up to 80 junctions, with closures and moves, against a separate model
  of levels, routes, arrivals, windows, jobs and filling. It also checked the order of answers, the
  failures of trips, and which extra readings are kept. The inputs had many ties, canals of no time
  or of years, busy junctions, surges off the scale, and tables at both ends of time.
- Every question on filled-in tables of up to a million readings, at steps from 50 ms to ten
  minutes. Chains, stars and tied grids of about 100,000 junctions, and trips among a million. The
  slowest call took 25 s: arrivals along a chain of 100,000 landings, with a reading every second.
- The README's examples, the limit on steps, and the largest heights and dimensions.

### For the owner to decide
Heights are in millimeters. The boat's draft is 800, and in 1 to 5 the scale is from 0 to 639 and
one canal of ten minutes joins Base and Hotel.

1. **A filled-in table can be too low, with no warning.** Take 0 at 06:00, 600 at 12:00 and 0 at
   18:00, but start the table with 300 at 09:00. At a ten-minute step, a boat that only clears 500
   may travel from 10:30 to 10:40. The table then says 475, where the whole tide gives 517.
2. **Filling twice can forget a high water.** 0 at 06:00, 400 at 08:00, 200 at 10:00 and 600 at
   12:00 keeps only its ends at a step of six hours. Filling that in by the hour gives 150 at 08:00.
3. **A filled-in table can have readings that the ticket doesn't list** (NOTES.md's open question).
   The whole tide in 1 gains 600 at 12:00 at a four-hour step. They're worth keeping: with that
   reading left out, the same boat is offered a route at noon.
4. **A plan can leave the boat aground, or adrift,** in ways that the tickets allow. The tide is 400
   at 06:00 and 07:00, 0 at 09:00, and 400 at 11:00 and 14:00, so a berth 601 deep is too shallow
   at 09:00. The boat is ready at 06:00.
   - Base (that depth, stay two hours, longest wait zero) and then Hotel is offered, with the stay
     from 11:00. The boat lies at Base through low water.
   - Hotel (that depth, stay ten minutes) and then Hotel (no depth, earliest 12:00) is offered.
   - Hotel (that depth, stay 50 minutes) is offered, and ends at 07:00 as the ebb begins.
   - Hotel (latest 07:00) and then Base (earliest 14:00), with no wait at either, takes from 06:10
     to 14:00 over the ten-minute canal. Nothing limits how slowly a trip goes.
5. **Two things pass silently.** Five minutes before a table ends, `arrivals` leaves Hotel out as if
   it were cut off, though `route` fails. And `close`, given another network's id, closes whichever
   canal has that number.
6. **The time for windows doesn't always "grow about in step with the table",** as README.md says
   that it does at worst. It grows with the square of a stand of the water. Take -700, then 300 six
   hours later, a stand, and 1,500 six hours after that, on a scale from -800 to 1,600. The boat is
   1,400 high, and three canals join two landings: 600 s, 3,000 deep, bridge at 1,500; 900 s, 800
   deep, bridge at 2,100; and 700 s, 200 deep, no bridge. With a stand of two days, the windows take
   0.16 ms when it's filled in by the minute, and 0.34 s by the second. With eleven days they take
   2.4 ms and 8.7 s. It isn't counted as a bug, since no real tide stands for that long.

## 2027-01-08, at d3ea48f

**One bug, of speed.** No wrong answer or panic was found. This review looked where the one above
didn't, and its list for the owner still stands.

### Bug: closing or reopening many canals takes minutes
**Input.** A city is shut for a storm, and then opened again.

```stet
city = made_up.city(1, 300, 300)
taxi = Boat { draft: 800, height: 1400, beam: 2300 }
var planner = Planner.new(city, taxi, Scale.new(-800, 1600), JunctionId(0))
for id in 0..city.canals.size { planner.close(CanalId(id)) }
for id in 0..city.canals.size { planner.reopen(CanalId(id)) }
```

**Right answer.** Seconds at most. A new planner gives the same words in 25 ms, and the closing takes
0.3 s. README.md says that a closure "only touches what's near it" unless nearly every canal is
one-way, and that one takes 25 µs among a million junctions. Under a tenth of these are one-way.

**What it did.** The reopening took nearly seven minutes, though the words were right afterward.
Closing can be as slow. Here are other sizes, and the same with only every tenth or twentieth id:

| City | Canals closed | New planner | Closing | Reopening |
|-|-|-:|-:|-:|
| 24 by 24 (Venice) | all 938 | 0.1 ms | 1 ms | 10 to 20 ms |
| 100 by 100 (the lagoon) | all 17,016 | 2 ms | 18 ms | 4 to 5 s |
| 200 by 200 | all 68,460 | 16 ms | 81 ms | 85 s |
| 300 by 300 | all 153,941 | 25 ms | 0.3 s | 407 s |
| 300 by 300 | every tenth | 26 ms | 22 s | 21 s |
| 1,000 by 1,000 | every twentieth | 0.4 s | stopped after 15 minutes | |

In the last row, the first 48,000 closures took 1.4 s in all, and those after them about 30 ms each.
Nobody would notice at Venice's size, but in the lagoon each boat's planner pays the 4 to 5 s.

It can also happen with nothing else closed. Take two copies of the 300 by 300 city, and join their
first junctions. If one deep two-way canal joins them, closing and reopening a random canal takes
7 µs, and a random move under 1 µs. If it's a one-way canal each way, they take 12 ms and 6 ms. If
it's a two-way canal that's 700 deep, they take 1.3 ms and 2.5 ms.

### What else was tried
All of it ran from another project that imports the package.
- 3,000 cities of up to 42 by 42 junctions, each against a twin that must give the same answers:
  renumbered, with canals cut in two, the datum moved, the tide upside down, the dates before 1970,
  or time stretched up to 100,000 times. Windows, routes at and just beyond their ends, arrivals,
  plans and refusals all agreed. A sample also passed without AVX-512, and a few as JavaScript.
- Five million closures and moves on one planner, with reopenings. It kept a new planner's words,
  and stayed within 13 MB.
- Noisy tables of up to 864,000 readings, 19 years of ten-minute ones, a job of 2,000 stops, a city
  of canals that take no time, and 2,080 canals side by side, one for each span of levels. The last
  was the slowest, at 6 s for a job of six stops with a reading every second for a week.
- The longest stays and waits, limits at both ends of time, the extreme berth depths, empty and
  Unicode names, and made-up cities of no rows or one.
