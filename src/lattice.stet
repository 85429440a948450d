// The search that analysis and generation share. Each of them only says which steps are possible
// from a place, and this module takes those that the rules allow.
part proofs/lattice

import ./lexicon { PartId }
import ./monitors { Monitors, Standing, States }
import ./network { Network, Node }
import ./pairs { PairId }
import ./rules { Rule }

pub type Step = pair(PairId) | part(PartId) | pass

// This is the one definition of what the length limit counts.
pub fn Step.length(self) -> u32 {
  match self {
    :pair(id) => if id == pairs.edge or id == pairs.boundary { 0 } else { 1 }
    :part(_) => 1
    :pass => 0
  }
}

// Returns none if the step breaks a rule.
pub fn Step.standing_after(self, before: Standing, edit rules: Monitors) -> Standing? {
  claim rules.extends(old rules)
  claim every states: States {
    if (old rules).means(before, states) {
      rules.agrees(result, @states_after(states, rules.rules))
    }
  }

  if self is :pair(id) { rules.advance(before, id) } else { before }
}

// `to` is none for the step that ends the word.
pub data Move<Place> { step: Step, to: Place? }

pub fn end_word<Place>() -> Move<Place> { Move { step: :pair(pairs.edge), to: none } }

pub data Edge { from: Node, to: Node, step: Step }

pub data Position<Place> { place: Place, standing: Standing }

// Every walk from `network.start` to `network.finish` is a word that keeps the rules. Each node has
// a position, apart from the finish.
pub data Lattice<Place> {
  positions: List<Position<Place>?>,
  edges: List<Edge>,
  record: ProofOnly<Record<Place>>,
}

type Nodes<Place> = Map<Position<Place>, Node>

pub fn explore<Place: Key + Copy + Owned>(
  first: Place,
  edit rules: Monitors,
  moves_from: fn(Place) -> List<Move<Place>>,
) -> Lattice<Place> {
  claim identical(rules.rules, old rules.rules) and result.is_explored(first, rules.rules)
  claim every node, position in result.positions {
    if position is some(known) { result.record.moves.get(node) == moves_from(known.place) }
  }

  start = Position { place: first, standing: rules.start() }
  var found = Lattice<Place> {
    positions: [start, none],
    edges: [],
    record: proof_only(first_record<Place>(rules.rules)),
  }

  var nodes: Nodes<Place> = Map.of_pairs([(start, network.start)]), from: Node = 0
  while from < found.positions.size {
    invariant identical(rules.rules, old rules.rules) and found.is_numbered(nodes, rules)
    invariant from == found.record.moves.size and found.is_explored_so_far(first, rules.rules)

    spec before = found
    found.record = proof_only(Record { ..found.record, moves: found.record.moves + [[]] })
    proof node_begins(before, found, first, rules.rules)
    if copy found.positions[from] is some(position) {
      moves = moves_from(position.place)
      for done, move in moves {
        invariant identical(rules.rules, old rules.rules) and found.is_numbered(nodes, rules)
        invariant found.record.moves == before.record.moves + [moves[..done]]
        invariant found.is_explored_so_far(first, rules.rules) and found.extends(before)

        found.try_move(from, position.standing, move, edit nodes, edit rules, proof_only(first))
      }
    }

    from += 1
  }

  found
}

fn Lattice.try_move<Place: Key + Copy + Owned>(
  edit self,
  from: Node,
  before: Standing,
  move: Move<Place>,
  edit nodes: Nodes<Place>,
  edit rules: Monitors,
  first: ProofOnly<Place>,
) {
  proved require @is_numbered(nodes, rules), @is_explored_so_far(first, rules.rules)
  proved require from == @record.moves.size - 1,
    @positions[from] is some(position) and position.standing == before
  claim identical(rules.rules, old rules.rules)
    and @is_numbered(nodes, rules)
    and @extends(old self)
  claim @record.moves == (old @record.moves).with_item_at(from, (old @record.moves)[from] + [move])
  claim @is_explored_so_far(first, rules.rules) by {
    move_is_tried(old self, self, move, first, rules.rules)
  }

  spec states = move.step.states_after(@record.states[from], rules.rules)
  @record = proof_only(
    Record { ..@record, moves: @record.moves.with_item_at(from, @record.moves[from] + [move]) }
  )
  standing = move.step.standing_after(before, edit rules) else return
  spec after = standing
  var to = network.finish
  if move.to is some(place) {
    next = Position { place, standing }
    to = nodes.get_or_insert(next, @positions.size)
    if to == @positions.size {
      @positions.push(next)
      @record = proof_only(Record { ..@record, states: @record.states + [states else never] })
    }

    proof monitors.has_one_meaning(rules, after, @record.states[to], states else never)
  }

  @edges.push(Edge { from, to, step: move.step })
}

pub fn Lattice.labeled(self, labels_of: fn(Step) -> List<Int>) -> Network {
  claim result.arcs.size == @edges.size
  claim every index, edge in @edges { result.arcs[index] == edge.arc(labels_of(edge.step)) }

  var net = Network(@positions.size)
  for done, edge in @edges {
    invariant net.arcs.size == done

    net.link(edge.from, edge.to, edge.step.length(), labels_of(edge.step))
  }

  net
}

// The network's labels are the parts of the lattice's words.
pub fn Lattice.parts(self) -> Network {
  claim every parts: List<Int> {
    every limit: Int {
      network.has_walk(result.arcs, network.start, parts, limit) == @has_parts(parts, limit)
    }
  } by {
    walks_are_steps(self, result, parts, limit, step => step.before_parts([]))
    prove every steps: Steps {
      labels_along(steps.all, step => step.before_parts([])) == parts_of(steps.all)
    } by {
      labels_are_parts(steps.all)
    }
  }

  @labeled(step => if step is :part(id) { [id] } else { [] })
}

// Visits each sequence of parts that a network has within the limit. Returns true if there are
// others.
pub fn each_parts<E>(net: Network, limit: Int, visit: fn([PartId]) fails E) -> Bool {
  claim before network.pass_on(parts, _) {
    network.has_walk(net.arcs, network.start, parts, limit) and not network.pass_on(parts) called
  } except [visit]

  claim if succeeds {
    every parts: List<Int> {
      every length: Int {
        if network.has_walk(net.arcs, network.start, parts, length) {
          network.pass_on(parts) called or (length > limit and result)
        }
      }
    }
  } except [visit]

  net.each_sequence(limit, labels => visit(labels.map(label => PartId(label))))
}

// The parts on the walk that first reached a node.
pub fn Lattice.parts_before(self, node: Node) -> List<PartId> {
  var arrivals = Map<Node, Edge>()
  for edge in @edges { _ = arrivals.get_or_insert(edge.to, edge) }

  var parts = List<PartId>(), at = node
  while at != network.start {
    edge = arrivals.get(at) else panic("the node was reached")
    if edge.step is :part(id) { parts.push(id) }
    at = edge.from
  }

  parts.reversed()
}
