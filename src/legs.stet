// What it means for a list of legs to be a way through a network.

import ./levels { Level, Levels, has_all }
import ./network { Canal, CanalId, JunctionId }

// One step of a route: a canal, and the end of it that the boat comes out at.
pub data Leg { canal: CanalId, to: JunctionId }

// Whether a boat may take the canal from one junction to the other.
pub spec fn runs(canal: Canal, from: JunctionId, to: JunctionId) -> Bool {
  (canal.from == from and canal.to == to)
    or (canal.from == to and canal.to == from and not canal.is_one_way)
}

// Where a boat that starts at `origin` is after so many legs.
pub spec fn place_after(legs: [Leg], origin: JunctionId, count: Int) -> JunctionId {
  if 0 < count <= legs.size { legs[count - 1].to } else { origin }
}

// Whether each leg starts where the one before it ended, and obeys a one-way canal.
pub spec fn joins(
  canals: [Canal],
  legs: [Leg],
  origin: JunctionId,
  destination: JunctionId,
) -> Bool {
  place_after(legs, origin, legs.size) == destination and every done, leg in legs {
    Int(leg.canal) < canals.size
      and runs(canals[Int(leg.canal)], place_after(legs, origin, done), leg.to)
  }
}

// Whether a boat that follows the legs never comes back to a junction that it's been at.
pub spec fn never_returns(legs: [Leg], origin: JunctionId) -> Bool {
  every done, leg in legs {
    leg.to != origin and every earlier in 0..done { legs[earlier].to != leg.to }
  }
}

pub spec fn seconds_along(canals: [Canal], legs: [Leg]) -> Int {
  legs.sum(leg => canals.get(Int(leg.canal))?.seconds else 0)
}

// A network as one boat finds it, with each canal's word of levels.
pub spec data Chart { junction_count: Int, canals: List<Canal>, words: List<Levels> }

// Any number of legs, for a claim that there's a way. Unlike a trip, it has no times.
pub spec data Course { legs: List<Leg> }

// Whether the legs join up, and each is a canal that has all the levels and isn't a loop.
pub spec fn Chart.is_way(
  self,
  legs: [Leg],
  from: JunctionId,
  to: JunctionId,
  levels: Levels,
) -> Bool {
  joins(@canals, legs, from, to) and every leg in legs {
    Int(leg.canal) < @words.size
      and has_all(@words[Int(leg.canal)], levels)
      and @canals[Int(leg.canal)].from != @canals[Int(leg.canal)].to
  }
}

pub spec fn Chart.reaches(self, from: JunctionId, to: JunctionId, level: Level) -> Bool {
  opaque

  any course: Course { @is_way(course.legs, from, to, u64(1) << level) }
}

// Whether there's such a way that takes just so many seconds.
pub spec fn Chart.has_way(
  self,
  from: JunctionId,
  to: JunctionId,
  levels: Levels,
  seconds: Int,
) -> Bool {
  opaque

  any course: Course {
    @is_way(course.legs, from, to, levels) and seconds_along(@canals, course.legs) == seconds
  }
}
