// The map: canals, the junctions that they join, and the landings among those.

import ./levels { Height }

// Ids count up from 0, in the order that things were added. Use one only with its own network.
pub type JunctionId = distinct u32
pub type CanalId = distinct u32

// A stretch of water between two junctions, measured in millimeters at its tightest points.
pub data Canal {
  name: Text = "",
  from: JunctionId,
  to: JunctionId,

  // Whether boats may only go from `from` to `to`.
  is_one_way: Bool = false,

  // How long a boat takes from one end to the other.
  seconds: u32,
  width: u32,

  // How far the bed is below the datum. It's negative for a canal that's dry at the datum.
  depth: i32,

  // How far the underside of the lowest bridge is above the datum, or none if there's no bridge.
  // It has no default, so that a bridge can't be left out by accident.
  bridge: Height?,
}

// A junction where passengers can board.
pub data Landing { name: Text, junction: JunctionId }

pub type Network {
  pub readonly junction_count: Size = 0,
  pub readonly canals: List<Canal> = [],
  pub readonly landings: List<Landing> = [],
  junctions_by_name: Map<Text, JunctionId> = Map(),
}
  claim every canal in @canals {
    Int(canal.from) < @junction_count and Int(canal.to) < @junction_count
  }
  claim every landing in @landings { Int(landing.junction) < @junction_count }
  claim every j, landing in @landings {
    every i in 0..j { @landings[i].junction < landing.junction }
  }

  // A name is found exactly when it's a landing's, and leads to that landing. So no two share one.
  claim every landing in @landings { @junctions_by_name.get(landing.name) == landing.junction }
  claim every name, junction in @junctions_by_name { @landings.has(Landing { name, junction }) }

pub type NetworkError = unknown_junction(JunctionId) | repeated_landing(Text)

NetworkError is Shown {
  fn text(self) -> Text {
    match self {
      :unknown_junction(junction) => "the network has no junction {junction}"
      :repeated_landing(name) => "the network already has a landing named {name}"
    }
  }
}

pub fn Network.new() -> Network { Network {} }

pub fn Network.add_junction(edit self) -> JunctionId {
  claim Int(result) == old @junction_count
  claim identical(self, Network { ..old self, junction_count: old @junction_count + 1 })

  junction = JunctionId(@junction_count)
  @junction_count += 1
  junction
}

// Adds a junction that's also a landing.
pub fn Network.add_landing(edit self, name: Str) -> JunctionId fails NetworkError {
  claim fails == any landing in old @landings { landing.name == name }
  claim if succeeds {
    Int(result) == old @junction_count
      and @junction_count == old @junction_count + 1
      and @landings == old @landings + [Landing { name, junction: result }]
      and @canals == old @canals
  } else {
    identical(self, old self)
  }

  if @junctions_by_name.has(name) { fail :repeated_landing(name) }
  junction = @add_junction()
  @landings.push(Landing { name, junction })
  @junctions_by_name[name] = junction
  junction
}

pub fn Network.add_canal(edit self, take canal: Canal) -> CanalId fails NetworkError {
  claim succeeds == ((old self).has_junction(canal.from) and (old self).has_junction(canal.to))
  claim if succeeds {
    Int(result) == old @canals.size and @canals == old @canals + [canal]
  } else {
    identical(self, old self)
  }

  for end in [canal.from, canal.to] {
    if not @has_junction(end) { fail :unknown_junction(end) }
  }

  id = CanalId(@canals.size)
  @canals.push(canal)
  id
}

pub fn Network.has_junction(self, junction: JunctionId) -> Bool { Int(junction) < @junction_count }

pub fn Network.has_canal(self, id: CanalId) -> Bool { Int(id) < @canals.size }

pub fn Network.canal(self, id: CanalId) -> read Canal {
  require @has_canal(id)

  @canals[Int(id)]
}

pub fn Network.find_landing(self, name: Str) -> JunctionId? {
  claim if result is some(junction) {
    @landings.has(Landing { name, junction })
  } else {
    every landing in @landings { landing.name != name }
  }

  @junctions_by_name.get(name)
}
