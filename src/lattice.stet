// The search that analysis and generation share. Each of them only says which steps are possible
// from a place, and this module takes those that the rules allow.
import ./lexicon { PartId }
import ./monitors { Monitors, Standing }
import ./network { Network, Node }
import ./pairs { PairId }

pub type Step = pair(PairId) | part(PartId) | pass

// This is the one definition of what the length limit counts.
pub fn Step.length(self) -> u32 {
  match self {
    :pair(id) => if id == pairs.edge or id == pairs.boundary { 0 } else { 1 }
    :part(_) => 1
    :pass => 0
  }
}

// Returns none if the step breaks a rule.
pub fn Step.standing_after(self, before: Standing, edit rules: Monitors) -> Standing? {
  if self is :pair(id) { rules.advance(before, id) } else { before }
}

// `to` is none for the step that ends the word.
pub data Move<Place> { step: Step, to: Place? }

pub fn end_word<Place>() -> Move<Place> { Move { step: :pair(pairs.edge), to: none } }

pub data Edge { from: Node, to: Node, step: Step }

pub data Position<Place> { place: Place, standing: Standing }

// Every walk from `network.start` to `network.finish` is a word that keeps the rules. Each node has
// a position, apart from the finish.
pub data Lattice<Place> { positions: List<Position<Place>?>, edges: List<Edge> }

pub fn explore<Place: Key + Copy + Owned>(
  first: Place,
  edit rules: Monitors,
  moves_from: fn(Place) -> List<Move<Place>>,
) -> Lattice<Place> {
  start = Position { place: first, standing: rules.start() }
  var positions: List<Position<Place>?> = [start, none], edges = List<Edge>()
  var nodes: Map<Position<Place>, Node> = Map.of_pairs([(start, network.start)]), from: Node = 0
  while from < positions.size {
    if copy positions[from] is some(position) {
      for move in moves_from(position.place) {
        standing = move.step.standing_after(position.standing, edit rules) else continue
        var to = network.finish
        if move.to is some(place) {
          next = Position { place, standing }
          to = nodes.get_or_insert(next, positions.size)
          if to == positions.size { positions.push(next) }
        }

        edges.push(Edge { from, to, step: move.step })
      }
    }

    from += 1
  }

  Lattice { positions, edges }
}

pub fn Lattice.labeled(self, labels_of: fn(Step) -> List<Int>) -> Network {
  var net = Network(@positions.size)
  for edge in @edges {
    net.link(edge.from, edge.to, edge.step.length(), labels_of(edge.step))
  }

  net
}

// Visits each different sequence of parts that's within the limit. Returns true if there are
// others.
pub fn Lattice.each_parts<Place, E>(self, limit: Int, visit: fn([PartId]) fails E) -> Bool {
  net = @labeled(step => if step is :part(id) { [id] } else { [] })
  net.each_sequence(limit, labels => visit(labels.map(label => PartId(label))))
}

// The parts on the walk that first reached a node.
pub fn Lattice.parts_before(self, node: Node) -> List<PartId> {
  var arrivals = Map<Node, Edge>()
  for edge in @edges { _ = arrivals.get_or_insert(edge.to, edge) }

  var parts = List<PartId>(), at = node
  while at != network.start {
    edge = arrivals.get(at) else panic("the node was reached")
    if edge.step is :part(id) { parts.push(id) }
    at = edge.from
  }

  parts.reversed()
}
