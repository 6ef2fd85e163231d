# Notes

## Rules that must always hold
1. Rounding to a level never makes a passage look safer than it is.
2. The whole of an offered route is passable at every level forecast during the whole of its trip.
3. Closing a canal never makes another landing reachable, a refused job possible, or a job finish
   sooner.
4. A landing is reachable at a level exactly when open canals that are passable at that level lead
   to it, whatever has been closed and reopened before.
5. A boat can leave at any moment of a departure window and get a route, and at no other moment.
6. A plan never strands the boat: every trip is passable throughout, it floats at every berth whose
   depth is given, including the one where it starts, and every stop's times are kept.
7. If any plan exists, one is offered, and none finishes sooner.
8. A filled-in table covers exactly the same time as the old one, and none of its readings is higher
   or lower than both of the old readings around it.
9. A filled-in table forecasts every old reading's height at its time. However often it's filled in
   again, it still forecasts the first table's high and low waters.

## Other rules
- A boat that would exactly touch the bed, a bridge or the banks doesn't pass.
- A boat never stops partway through a trip to wait for the tide.
- A canal's time may be zero. It's the same for every boat, in either direction and at any tide.
- Closing a canal closes it both ways.
- Two canals may have the same name.
- The boat can always reach the junction that it's at. That trip has no legs and takes no time, so a
  boat can't pass the time by going out and back.
- If two routes are equally quick, either may be offered. Landings that are reached at the same
  moment may be listed in either order.
- A tide table is refused if it's empty, or if a reading isn't later than the one before it.
- Filling in refuses a step that isn't positive, even for a table of one reading.
