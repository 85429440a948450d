// Why a lattice's walks are just the sequences of moves that every rule accepts.
part of lattice

// For each node, the rules' states and the moves that have been tried.
pub spec data Record<Place> { states: List<States>, moves: List<List<Move<Place>>> }

spec fn first_record<Place>(all: [Rule]) -> Record<Place> {
  Record { states: [monitors.first_states(all), monitors.first_states(all)], moves: [] }
}

spec fn Step.states_after(self, before: States, all: [Rule]) -> States? {
  if self is :pair(id) { monitors.next_states(all, before, id) } else { before }
}

spec fn Lattice.place_at(self, node: Node) -> Place? {
  if node < @positions.size and @positions[node] is some(position) { position.place } else { none }
}

spec fn Lattice.is_numbered<Place: Key + Copy + Owned>(
  self,
  nodes: Nodes<Place>,
  watching: Monitors,
) -> Bool {
  @record.states.size == @positions.size
    and (every position, node in nodes { node < @positions.size and @positions[node] == position })
    and every node, position in @positions {
      if position is some(known) { watching.means(known.standing, @record.states[node]) }
    }
}

spec fn Lattice.extends(self, earlier: Lattice<Place>) -> Bool {
  earlier.positions.size <= @positions.size
    and earlier.record.states.size <= @record.states.size
    and (every node, position in earlier.positions { identical(@positions[node], position) })
    and every node, states in earlier.record.states { @record.states[node] == states }
}

spec fn Lattice.is_edge_for(self, edge: Edge, move: Move<Place>, all: [Rule]) -> Bool {
  edge.from < @record.states.size
    and edge.to < @record.states.size
    and edge.step == move.step
    and identical(@place_at(edge.to), move.to)
    and move.step.states_after(@record.states[edge.from], all) is some(states)
    and (edge.to == network.finish or @record.states[edge.to] == states)
}

spec fn Lattice.has_only_moves(self, all: [Rule]) -> Bool {
  every edge in @edges {
    edge.from < @record.moves.size
      and edge.from != network.finish
      and any move in @record.moves[edge.from] { @is_edge_for(edge, move, all) }
  }
}

spec fn Lattice.has_tried(self, node: Int, move: Move<Place>, all: [Rule]) -> Bool {
  0 <= node < @record.states.size
    and (move.step.states_after(@record.states[node], all) is none
      or any edge in @edges { edge.from == node and @is_edge_for(edge, move, all) })
}

spec fn Lattice.has_right_edges(self, all: [Rule]) -> Bool {
  opaque
  @has_only_moves(all) and every node, moves in @record.moves {
    every move in moves { @has_tried(node, move, all) }
  }
}

spec fn Lattice.is_explored_so_far(self, first: Place, all: [Rule]) -> Bool {
  @record.moves.size <= @positions.size
    and @record.states.size == @positions.size
    and @positions.size > network.finish
    and (every node, position in @positions { (position is none) == (node == network.finish) })
    and @place_at(network.start) is some(place)
    and identical(place, first)
    and @record.states[network.start] == monitors.first_states(all)
    and @has_right_edges(all)
}

pub spec fn Lattice.is_explored(self, first: Place, all: [Rule]) -> Bool {
  @is_explored_so_far(first, all) and @record.moves.size == @positions.size
}

proof fn node_begins<Place>(
  before: Lattice<Place>,
  after: Lattice<Place>,
  first: Place,
  all: [Rule],
) {
  require before.is_explored_so_far(first, all), after.record.moves == before.record.moves + [[]]
  require identical(after.positions, before.positions),
    after.edges == before.edges,
    after.record.states == before.record.states
  claim after.has_right_edges(all)
}

proof fn move_is_tried<Place>(
  before: Lattice<Place>,
  after: Lattice<Place>,
  move: Move<Place>,
  first: Place,
  all: [Rule],
) {
  spec from = before.record.moves.size - 1

  require from >= 0,
    from != network.finish,
    before.is_explored_so_far(first, all),
    after.extends(before)
  require identical(
    after.record.moves,
    before.record.moves.with_item_at(from, before.record.moves[from] + [move]),
  )
  require if move.step.states_after(before.record.states[from], all) is none {
    after.edges == before.edges
  } else {
    after.edges.last() is some(edge)
      and after.edges == before.edges + [edge]
      and edge.from == from
      and after.is_edge_for(edge, move, all)
  }

  claim after.has_right_edges(all)

  unfold before.has_right_edges(all)
  prove every edge in before.edges {
    every other: Move<Place> {
      if before.is_edge_for(edge, other, all) { after.is_edge_for(edge, other, all) }
    }
  }

  prove after.has_only_moves(all)
  prove after.has_tried(from, move, all)
  prove every node, moves in before.record.moves {
    every other in moves { after.has_tried(node, other, all) }
  }
}

// From here on, the lattice is finished.

pub spec data Steps { all: List<Step> }

pub spec fn row_of(steps: [Step]) -> [PairId] {
  first = steps.first() else return []
  if first is :pair(id) { [id] + row_of(steps[1..]) } else { row_of(steps[1..]) }
}

// These steps lead from the node to the finish.
pub spec fn Lattice.has_steps(self, from: Node, steps: [Step]) -> Bool {
  first = steps.first() else return from == network.finish
  any edge in @edges {
    edge.from == from and edge.step == first and @has_steps(edge.to, steps[1..])
  }
}

// These steps lead from the place to the end of the word, if there are no rules.
pub spec fn can_move<Place>(
  from: Place?,
  steps: [Step],
  is_move: fn(Place, Move<Place>) -> Bool,
) -> Bool {
  first = steps.first() else return from is none
  from is some(place) and any move: Move<Place> {
    is_move(place, move) and move.step == first and can_move(move.to, steps[1..], is_move)
  }
}

pub spec fn Lattice.has_moves(self, is_move: fn(Place, Move<Place>) -> Bool) -> Bool {
  every node, moves in @record.moves {
    if node < @positions.size and @place_at(node) is some(place) {
      every move: Move<Place> {
        (any other in moves { identical(other, move) }) == is_move(place, move)
      }
    }
  }
}

proof fn edge_has_move<Place>(
  found: Lattice<Place>,
  first: Place,
  all: [Rule],
  edge: Edge,
  is_move: fn(Place, Move<Place>) -> Bool,
) {
  require found.is_explored(first, all), found.has_moves(is_move), found.edges.has(edge)

  spec move = Move<Place> { step: edge.step, to: found.place_at(edge.to) }
  claim found.is_edge_for(edge, move, all)
    and found.place_at(edge.from) is some(place)
    and is_move(place, move)
}

proof fn steps_from_node<Place>(
  found: Lattice<Place>,
  first: Place,
  all: [Rule],
  node: Node,
  steps: [Step],
  is_move: fn(Place, Move<Place>) -> Bool,
) {
  require found.is_explored(first, all), found.has_moves(is_move), node < found.positions.size
  decreases steps.size
  claim found.has_steps(node, steps)
    == (can_move(found.place_at(node), steps, is_move)
      and monitors.all_keep(all, found.record.states[node], row_of(steps)))

  if steps.first() is some(step) {
    rest = steps[1..]
    prove every to in 0..found.positions.size {
      found.has_steps(to, rest)
        == (can_move(found.place_at(to), rest, is_move)
          and monitors.all_keep(all, found.record.states[to], row_of(rest)))
    } by {
      steps_from_node(found, first, all, to, rest, is_move)
    }

    states = found.record.states[node]
    prove monitors.all_keep(all, states, row_of(steps))
      == (step.states_after(states, all) is some(next)
        and monitors.all_keep(all, next, row_of(rest)))
    prove every edge in found.edges {
      if edge.from == node and edge.step == step and found.has_steps(edge.to, rest) {
        can_move(found.place_at(node), steps, is_move)
          and monitors.all_keep(all, states, row_of(steps))
      }
    } by {
      edge_has_move(found, first, all, edge, is_move)
      prove can_move(found.place_at(edge.to), rest, is_move)
    }

    if found.place_at(node) is some(place) and monitors.all_keep(all, states, row_of(steps)) {
      prove every move: Move<Place> {
        if is_move(place, move) and move.step == step and can_move(move.to, rest, is_move) {
          found.has_steps(node, steps)
        }
      } by {
        prove any other in found.record.moves[node] { identical(other, move) }
        prove found.has_tried(node, move, all) by { unfold found.has_right_edges(all) }
        prove every edge in found.edges {
          if edge.from == node and found.is_edge_for(edge, move, all) {
            found.has_steps(edge.to, rest)
          }
        }
      }
    }
  }
}

pub proof fn steps_are_accepted_moves<Place>(
  found: Lattice<Place>,
  first: Place,
  all: [Rule],
  steps: [Step],
  is_move: fn(Place, Move<Place>) -> Bool,
) {
  require found.is_explored(first, all), found.has_moves(is_move)
  claim found.has_steps(network.start, steps)
    == (can_move(first, steps, is_move)
      and every rule in all { monitors.accepts(rule, row_of(steps)) })

  steps_from_node(found, first, all, network.start, steps, is_move)
  monitors.rules_are_independent(all, row_of(steps))
}
