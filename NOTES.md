# Notes

## Open questions about the spec
- **Does "passable at every level forecast during the trip" mean the whole route, or each canal
  while the boat is in it?** It's taken to mean the whole route, for the whole trip, which is the
  safer reading. A boat that runs early or late within the trip's time is still safe, but one that
  could just slip under a bridge before the water rises isn't offered that route.
- **What is forecast between two readings of a tide table?** The spec doesn't say. The water is
  taken to be anywhere between the two heights, and never beyond them. So a table has to include
  each high and low water, and closer readings give wider windows.
- **Should `arrivals` and `departure_windows` say when the table ends too soon?** They leave out a
  trip that would outlast it, so near its end a landing looks cut off when it's only unforecast.
  `route` fails for the same trip. They could fail too, or list such trips apart.
- **Which of two equally quick routes should be offered?** It's taken not to matter. But where many
  canals take no time, the route may wander through far more of them than it needs to. The one with
  the fewest legs, or the widest margin, could be preferred, at some cost in speed.

## Rules that must always hold
1. Rounding to a level never makes a passage look safer than it is.
2. An offered route is passable at every level forecast during the trip.
3. Closing a canal never makes another landing reachable.
4. A landing is reachable at a level exactly when open canals that are passable at that level lead
   to it, whatever has been closed and reopened before.
5. I can leave at any moment of a departure window and get a route, and at no other moment.

## Other rules
- A boat that would exactly touch the bed, a bridge or the banks doesn't pass.
- A boat never waits on the way for the tide to change.
- A canal takes the same time for every boat, in either direction and at any tide.
- A canal may take no time.
- A canal may be one-way. Closing a canal closes it both ways.
- The boat can always reach the junction that it's at, by a route with no legs.
- If two routes are equally quick, either may be offered.
- Landings that are reached at the same moment may be listed in either order.
- Two landings can't have the same name. Canals can.
- A tide table is refused if it's empty, or if a reading isn't later than the one before it.
