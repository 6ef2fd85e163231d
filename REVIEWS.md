# Reviews

## 2027-01-08, at 69d40e7

**No bug found:** no wrong answer, no hang, and no panic that README.md doesn't list.

### What was tried
All of it ran from another project that imports the package.
- 140,000 random networks of up to 80 junctions, with closures and moves, against a separate model
  of levels, routes, arrivals, windows, jobs and filling. It also checked the order of answers, the
  failures of trips, and which extra readings are kept. The inputs had many ties, canals of no time
  or of years, busy junctions, surges off the scale, and tables at both ends of time.
- Every question on filled-in tables of up to a million readings, at steps from 50 ms to ten
  minutes. Chains, stars and tied grids of about 100,000 junctions, and trips among a million. The
  slowest call took 25 s: arrivals along a chain of 100,000 landings, with a reading every second.
- The README's examples, the limit on steps, and the largest heights and dimensions.

### For the owner to decide
Heights are in millimeters. The boat's draft is 800, and in 1 to 5 the scale is from 0 to 639 and
one canal of ten minutes joins Base and Hotel.

1. **A filled-in table can be too low, with no warning.** Take 0 at 06:00, 600 at 12:00 and 0 at
   18:00, but start the table with 300 at 09:00. At a ten-minute step, a boat that only clears 500
   may travel from 10:30 to 10:40. The table then says 475, where the whole tide gives 517.
2. **Filling twice can forget a high water.** 0 at 06:00, 400 at 08:00, 200 at 10:00 and 600 at
   12:00 keeps only its ends at a step of six hours. Filling that in by the hour gives 150 at 08:00.
3. **A filled-in table can have readings that the ticket doesn't list** (NOTES.md's open question).
   The whole tide in 1 gains 600 at 12:00 at a four-hour step. They're worth keeping: with that
   reading left out, the same boat is offered a route at noon.
4. **A plan can leave the boat aground, or adrift,** in ways that the tickets allow. The tide is 400
   at 06:00 and 07:00, 0 at 09:00, and 400 at 11:00 and 14:00, so a berth 601 deep is too shallow
   at 09:00. The boat is ready at 06:00.
   - Base (that depth, stay two hours, longest wait zero) and then Hotel is offered, with the stay
     from 11:00. The boat lies at Base through low water.
   - Hotel (that depth, stay ten minutes) and then Hotel (no depth, earliest 12:00) is offered.
   - Hotel (that depth, stay 50 minutes) is offered, and ends at 07:00 as the ebb begins.
   - Hotel (latest 07:00) and then Base (earliest 14:00), with no wait at either, takes from 06:10
     to 14:00 over the ten-minute canal. Nothing limits how slowly a trip goes.
5. **Two things pass silently.** Five minutes before a table ends, `arrivals` leaves Hotel out as if
   it were cut off, though `route` fails. And `close`, given another network's id, closes whichever
   canal has that number.
6. **The time for windows doesn't always "grow about in step with the table",** as README.md says
   that it does at worst. It grows with the square of a stand of the water. Take -700, then 300 six
   hours later, a stand, and 1,500 six hours after that, on a scale from -800 to 1,600. The boat is
   1,400 high, and three canals join two landings: 600 s, 3,000 deep, bridge at 1,500; 900 s, 800
   deep, bridge at 2,100; and 700 s, 200 deep, no bridge. With a stand of two days, the windows take
   0.16 ms when it's filled in by the minute, and 0.34 s by the second. With eleven days they take
   2.4 ms and 8.7 s. It isn't counted as a bug, since no real tide stands for that long.
