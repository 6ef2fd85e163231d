# Notes

## Rules that must always hold
1. Rounding to a level never makes a passage look safer than it is.
2. An offered route is passable at every level forecast during the trip.
3. Closing a canal never makes another landing reachable.
4. A landing is reachable at a level exactly when open canals that are passable at that level lead
   to it, whatever has been closed and reopened before.
5. I can leave at any moment of a departure window and get a route, and at no other moment.
6. A plan never strands the boat: every trip is passable throughout, it floats at every berth whose
   depth is given, including the one where it starts, and every stop's times are kept.
7. If any plan exists, one is offered, and none finishes sooner.
8. Closing a canal never makes a refused job possible, or a job finish sooner.
9. A filled-in table covers exactly the same time as the old one, which is left unchanged.
10. No reading of a filled-in table is higher or lower than both of the old readings around it.
11. A filled-in table forecasts every old reading's height at its time. However often it's filled in
    again, it still forecasts the first table's high and low waters.

## Other rules
- A boat that would exactly touch the bed, a bridge or the banks doesn't pass.
- The whole of a route has to be passable for the whole of its trip.
- A boat never waits on the way for the tide to change. In a job, it may wait at a stop or go
  slowly.
- A canal's time is the same for every boat, in either direction and at any tide.
- A canal may take no time.
- A canal may be one-way. Closing a canal closes it both ways.
- The boat can always reach the junction that it's at, by a route with no legs.
- If two routes are equally quick, either may be offered.
- Landings that are reached at the same moment may be listed in either order.
- Two landings can't have the same name. Canals can.
- A tide table is refused if it's empty, or if a reading isn't later than the one before it.
- A job's stops are served in the order that they're given.
- A boat can't pass the time by going out and back: a trip to the junction where it is has no legs
  and takes no time.
- A step that isn't positive is refused even for a table of one reading.
