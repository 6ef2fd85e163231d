# Notes

## Open questions about the spec
- **Are two stops in a row at one junction the same berth?** They're taken to be separate. A stop's
  depth and longest wait apply from its trip's arrival to the next trip's departure, even if those
  trips have no legs. So if it's one berth, give its depth at both stops. Nor does a first stop at
  the boat's own junction limit the wait before the first trip.
- **Must the boat be able to leave its last stop?** It's taken that it needn't, as the job finishes
  when the last stay ends. That berth may dry a moment later, so end a job where the boat can lie.

## Rules that must always hold
1. Rounding to a level never makes a passage look safer than it is.
2. An offered route is passable at every level forecast during the trip.
3. Closing a canal never makes another landing reachable.
4. A landing is reachable at a level exactly when open canals that are passable at that level lead
   to it, whatever has been closed and reopened before.
5. I can leave at any moment of a departure window and get a route, and at no other moment.
6. A plan never strands the boat: every trip is passable throughout, it floats at every berth whose
   depth is given, and every stop's times are kept.
7. If any plan exists, one is offered, and none finishes sooner.
8. Closing a canal never makes a refused job possible, or a job finish sooner.

## Other rules
- A boat that would exactly touch the bed, a bridge or the banks doesn't pass.
- The whole of a route has to be passable for the whole of its trip.
- A boat never waits on the way for the tide to change. In a job, it may wait at a stop or go
  slowly.
- A canal's time is the same for every boat, in either direction and at any tide.
- A canal may take no time.
- A canal may be one-way. Closing a canal closes it both ways.
- The boat can always reach the junction that it's at, by a route with no legs.
- If two routes are equally quick, either may be offered.
- Landings that are reached at the same moment may be listed in either order.
- Two landings can't have the same name. Canals can.
- A tide table is refused if it's empty, or if a reading isn't later than the one before it.
- A job's stops are served in the order that they're given.
- A boat can't pass the time by going out and back: a trip to the junction where it is has no legs
  and takes no time.
