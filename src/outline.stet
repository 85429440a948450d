// Every walk through the word list that a word or a request allows, whatever the rules say.
//
// Where rules delete letters, that can be the whole word list at each point of a word. So this is
// leaner than a lattice, which also has to keep track of the rules.
import graph { Graph }
import ./lattice { Move, Step }
import ./network { Node }

// Each node has a place, apart from the finish. A node's edges are its moves, in their order, and
// `steps` has the step of each edge.
pub data Outline<Place> { places: List<Place?>, graph: Graph, steps: List<Step> }

// Places that have the same key share a node. Their moves have to match one for one, in where they
// lead and in their steps, except that they may take different parts.
pub fn explore<Place: Copy + Owned, K: Key + Copy + Owned>(
  first: Place,
  moves_from: fn(Place) -> List<Move<Place>>,
  key_of: fn(Place) -> K,
) -> Outline<Place> {
  var found = Outline<Place> { places: [first, none], graph: Graph(), steps: [] }
  var nodes: Map<K, u32> = Map.of_pairs([(key_of(first), u32(network.start))])
  while found.graph.node_count < found.places.size {
    if copy found.places[found.graph.node_count] is some(place) {
      for move in moves_from(place) {
        var to: Node = network.finish
        if move.to is some(next) {
          to = nodes.get_or_insert(key_of(next), u32(found.places.size))
          if to == found.places.size { found.places.push(next) }
        }

        found.graph.add(to)
        found.steps.push(move.step)
      }
    }

    found.graph.end_node()
  }

  found
}

pub fn Outline.steps_from(self, node: Node) -> [Step] {
  @steps[@graph.first_edge(node)..@graph.first_edge(node + 1)]
}

// The steps of a walk from the start, given the position of each among its place's moves. They're
// taken again, since a node's own steps may have the parts of another place that shares it.
pub fn Outline.replay<Place: Copy + Owned>(
  self,
  exits: [Size],
  moves_from: fn(Place) -> List<Move<Place>>,
) -> List<Step> {
  var place = copy @places[network.start], steps = List<Step>()
  for exit in exits {
    move = copy moves_from(place else panic("only the last move ends the word"))[exit]
    steps.push(move.step)
    place = move.to
  }

  steps
}
