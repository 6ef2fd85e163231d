// Dijkstra's search, over the canals that are passable at all of some levels.

import ./graph { Graph }
import ./levels { Levels, has_all }
import ./network { CanalId, JunctionId }

const unreached = Int.max_value()

// One step of a route: a canal, and the end of it that the boat comes out at.
pub data Leg { canal: CanalId, to: JunctionId }

// The quickest way to a junction that's been found so far, and its last step.
data Label { seconds: Int, previous: u32, arc: u32 }

data Visit { seconds: Int, junction: u32 }

pub type Search { origin: u32, needed: Levels, labels: List<Label>, visits: Heap<Visit> }

pub fn Search.new(graph: Graph, origin: u32, needed: Levels) -> Search {
  labels = List.filled(graph.junction_count(), Label { seconds: unreached, previous: 0, arc: 0 })
  var search = Search { origin, needed, labels, visits: Heap() }
  search.labels[origin].seconds = 0
  search.visits.push(Visit { seconds: 0, junction: origin }, is_sooner)
  search
}

// Returns the next nearest junction and the time it takes to get there, or none if no more can be
// reached.
pub fn Search.next(edit self, graph: Graph) -> (u32, Int)? {
  loop {
    Visit { seconds, junction } = try @visits.pop(is_sooner)
    if seconds > @labels[junction].seconds { continue }  // A quicker way was found since.

    for index in graph.starts[junction]..graph.starts[junction + 1] {
      arc = graph.arcs[index]
      total = seconds + arc.seconds
      if has_all(arc.levels, @needed) & (total < @labels[arc.to].seconds) {
        @labels[arc.to] = Label { seconds: total, previous: junction, arc: index }
        @visits.push(Visit { seconds: total, junction: arc.to }, is_sooner)
      }
    }

    return (junction, seconds)
  }
}

// Searches until it gets to `destination`, and returns the quickest way there.
pub fn Search.legs_to(edit self, graph: Graph, destination: u32) -> List<Leg>? {
  while (try @next(graph)).0 != destination {}

  var legs = List<Leg>(), junction = destination
  while junction != @origin {
    label = @labels[junction]
    legs.push(Leg { canal: graph.canal_of_arc[label.arc], to: JunctionId(junction) })
    junction = label.previous
  }

  legs.reverse()
  legs
}

fn is_sooner(a: Visit, b: Visit) -> Bool { a.seconds < b.seconds }
