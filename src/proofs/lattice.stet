// Why a lattice's walks are just the sequences of moves that every rule accepts.
part of lattice

// For each node, the rules' states and the moves that have been tried.
pub spec data Record<Place> { states: List<States>, moves: List<List<Move<Place>>> }

spec fn first_record<Place>(all: [Rule]) -> Record<Place> {
  Record { states: [monitors.first_states(all), monitors.first_states(all)], moves: [] }
}

spec fn Step.states_after(self, before: States, all: [Rule]) -> States? {
  if self is :pair(id) { monitors.next_states(all, before, id) } else { before }
}

spec fn Lattice.place_at(self, node: Node) -> Place? {
  if node < @positions.size and @positions[node] is some(position) { position.place } else { none }
}

spec fn Lattice.is_numbered<Place: Key + Copy + Owned>(
  self,
  nodes: Nodes<Place>,
  watching: Monitors,
) -> Bool {
  @record.states.size == @positions.size
    and (every position, node in nodes { node < @positions.size and @positions[node] == position })
    and every node, position in @positions {
      if position is some(known) { watching.means(known.standing, @record.states[node]) }
    }
}

spec fn Lattice.extends(self, earlier: Lattice<Place>) -> Bool {
  earlier.positions.size <= @positions.size
    and earlier.record.states.size <= @record.states.size
    and (every node, position in earlier.positions { identical(@positions[node], position) })
    and every node, states in earlier.record.states { @record.states[node] == states }
}

spec fn Lattice.is_edge_for(self, edge: Edge, move: Move<Place>, all: [Rule]) -> Bool {
  edge.from < @record.states.size
    and edge.to < @record.states.size
    and edge.step == move.step
    and identical(@place_at(edge.to), move.to)
    and move.step.states_after(@record.states[edge.from], all) is some(states)
    and (edge.to == network.finish or @record.states[edge.to] == states)
}

spec fn Lattice.has_only_moves(self, all: [Rule]) -> Bool {
  every edge in @edges {
    edge.from < @record.moves.size
      and edge.from != network.finish
      and any move in @record.moves[edge.from] { @is_edge_for(edge, move, all) }
  }
}

spec fn Lattice.has_tried(self, node: Int, move: Move<Place>, all: [Rule]) -> Bool {
  0 <= node < @record.states.size
    and (move.step.states_after(@record.states[node], all) is none
      or any edge in @edges { edge.from == node and @is_edge_for(edge, move, all) })
}

spec fn Lattice.has_right_edges(self, all: [Rule]) -> Bool {
  opaque
  @has_only_moves(all) and every node, moves in @record.moves {
    every move in moves { @has_tried(node, move, all) }
  }
}

spec fn Lattice.is_explored_so_far(self, first: Place, all: [Rule]) -> Bool {
  @record.moves.size <= @positions.size
    and @record.states.size == @positions.size
    and @positions.size > network.finish
    and (every node, position in @positions { (position is none) == (node == network.finish) })
    and @place_at(network.start) is some(place)
    and identical(place, first)
    and @record.states[network.start] == monitors.first_states(all)
    and @has_right_edges(all)
}

pub spec fn Lattice.is_explored(self, first: Place, all: [Rule]) -> Bool {
  @is_explored_so_far(first, all) and @record.moves.size == @positions.size
}

proof fn node_begins<Place>(
  before: Lattice<Place>,
  after: Lattice<Place>,
  first: Place,
  all: [Rule],
) {
  require before.is_explored_so_far(first, all), after.record.moves == before.record.moves + [[]]
  require identical(after.positions, before.positions),
    after.edges == before.edges,
    after.record.states == before.record.states
  claim after.has_right_edges(all)
}

proof fn move_is_tried<Place>(
  before: Lattice<Place>,
  after: Lattice<Place>,
  move: Move<Place>,
  first: Place,
  all: [Rule],
) {
  spec from = before.record.moves.size - 1

  require from >= 0,
    from != network.finish,
    before.is_explored_so_far(first, all),
    after.extends(before)
  require identical(
    after.record.moves,
    before.record.moves.with_item_at(from, before.record.moves[from] + [move]),
  )
  require if move.step.states_after(before.record.states[from], all) is none {
    after.edges == before.edges
  } else {
    after.edges.last() is some(edge)
      and after.edges == before.edges + [edge]
      and edge.from == from
      and after.is_edge_for(edge, move, all)
  }

  claim after.has_right_edges(all)

  unfold before.has_right_edges(all)
  prove every edge in before.edges {
    every other: Move<Place> {
      if before.is_edge_for(edge, other, all) { after.is_edge_for(edge, other, all) }
    }
  }

  prove after.has_only_moves(all)
  prove after.has_tried(from, move, all)
  prove every node, moves in before.record.moves {
    every other in moves { after.has_tried(node, other, all) }
  }
}

// From here on, the lattice is finished.

pub spec data Steps { all: List<Step> }

pub spec fn row_of(steps: [Step]) -> [PairId] {
  first = steps.first() else return []
  first.before_row(row_of(steps[1..]))
}

pub spec fn Step.before_row(self, row: [PairId]) -> [PairId] {
  if self is :pair(id) { [id] + row } else { row }
}

// These steps lead from the node to the finish.
pub spec fn Lattice.has_steps(self, from: Node, steps: [Step]) -> Bool {
  first = steps.first() else return from == network.finish
  any edge in @edges {
    edge.from == from and edge.step == first and @has_steps(edge.to, steps[1..])
  }
}

// These steps lead from the place to the end of the word, if there are no rules.
pub spec fn can_move<Place>(
  from: Place?,
  steps: [Step],
  is_move: fn(Place, Move<Place>) -> Bool,
) -> Bool {
  first = steps.first() else return from is none
  from is some(place) and any move: Move<Place> {
    is_move(place, move) and move.step == first and can_move(move.to, steps[1..], is_move)
  }
}

pub spec fn Lattice.has_moves(self, is_move: fn(Place, Move<Place>) -> Bool) -> Bool {
  every node, moves in @record.moves {
    if node < @positions.size and @place_at(node) is some(place) {
      every move: Move<Place> {
        (any other in moves { identical(other, move) }) == is_move(place, move)
      }
    }
  }
}

proof fn edge_has_move<Place>(
  found: Lattice<Place>,
  first: Place,
  all: [Rule],
  edge: Edge,
  is_move: fn(Place, Move<Place>) -> Bool,
) {
  require found.is_explored(first, all), found.has_moves(is_move), found.edges.has(edge)

  spec move = Move<Place> { step: edge.step, to: found.place_at(edge.to) }
  claim found.is_edge_for(edge, move, all)
    and found.place_at(edge.from) is some(place)
    and is_move(place, move)
}

proof fn steps_from_node<Place>(
  found: Lattice<Place>,
  first: Place,
  all: [Rule],
  node: Node,
  steps: [Step],
  is_move: fn(Place, Move<Place>) -> Bool,
) {
  require found.is_explored(first, all), found.has_moves(is_move), node < found.positions.size
  decreases steps.size
  claim found.has_steps(node, steps)
    == (can_move(found.place_at(node), steps, is_move)
      and monitors.all_keep(all, found.record.states[node], row_of(steps)))

  if steps.first() is some(step) {
    rest = steps[1..]
    prove every to in 0..found.positions.size {
      found.has_steps(to, rest)
        == (can_move(found.place_at(to), rest, is_move)
          and monitors.all_keep(all, found.record.states[to], row_of(rest)))
    } by {
      steps_from_node(found, first, all, to, rest, is_move)
    }

    states = found.record.states[node]
    prove monitors.all_keep(all, states, row_of(steps))
      == (step.states_after(states, all) is some(next)
        and monitors.all_keep(all, next, row_of(rest)))
    prove every edge in found.edges {
      if edge.from == node and edge.step == step and found.has_steps(edge.to, rest) {
        can_move(found.place_at(node), steps, is_move)
          and monitors.all_keep(all, states, row_of(steps))
      }
    } by {
      edge_has_move(found, first, all, edge, is_move)
    }

    if found.place_at(node) is some(place) and monitors.all_keep(all, states, row_of(steps)) {
      prove every move: Move<Place> {
        if is_move(place, move) and move.step == step and can_move(move.to, rest, is_move) {
          found.has_steps(node, steps)
        }
      }
    }
  }
}

pub proof fn steps_are_accepted_moves<Place>(
  found: Lattice<Place>,
  first: Place,
  all: [Rule],
  steps: [Step],
  is_move: fn(Place, Move<Place>) -> Bool,
) {
  require found.is_explored(first, all), found.has_moves(is_move)
  claim found.has_steps(network.start, steps)
    == (can_move(first, steps, is_move)
      and every rule in all { monitors.accepts(rule, row_of(steps)) })

  steps_from_node(found, first, all, network.start, steps, is_move)
  monitors.rules_are_independent(all, row_of(steps))
}

// A labeled lattice's walks have the labels and the lengths of its steps.

pub spec fn Edge.arc(self, labels: [Int]) -> network.Arc {
  network.Arc { from: @from, to: @to, length: @step.length(), labels }
}

pub spec fn length_along(steps: [Step]) -> Int {
  first = steps.first() else return 0
  first.length() + length_along(steps[1..])
}

pub spec fn labels_along(steps: [Step], labels_of: fn(Step) -> List<Int>) -> [Int] {
  first = steps.first() else return []
  labels_of(first) + labels_along(steps[1..], labels_of)
}

pub spec fn Lattice.is_labeled(self, net: Network, labels_of: fn(Step) -> List<Int>) -> Bool {
  net.arcs.size == @edges.size
    and every index, edge in @edges { net.arcs[index] == edge.arc(labels_of(edge.step)) }
}

pub spec fn Lattice.has_labels(
  self,
  from: Node,
  labels: [Int],
  limit: Int,
  labels_of: fn(Step) -> List<Int>,
) -> Bool {
  any steps: Steps {
    @has_steps(from, steps.all)
      and labels_along(steps.all, labels_of) == labels
      and length_along(steps.all) <= limit
  }
}

proof fn labels_exist<Place>(
  found: Lattice<Place>,
  from: Node,
  steps: Steps,
  limit: Int,
  labels_of: fn(Step) -> List<Int>,
) {
  require found.has_steps(from, steps.all), length_along(steps.all) <= limit
  claim found.has_labels(from, labels_along(steps.all, labels_of), limit, labels_of)
}

proof fn walk_has_steps<Place>(
  found: Lattice<Place>,
  net: Network,
  walk: [Int],
  from: Node,
  labels: [Int],
  limit: Int,
  labels_of: fn(Step) -> List<Int>,
) {
  require found.is_labeled(net, labels_of), network.is_walk(net.arcs, walk, from, labels, limit)
  decreases walk.size
  claim found.has_labels(from, labels, limit, labels_of)

  if walk.first() is some(number) {
    arc = net.arcs[number]
    later = labels[arc.labels.size..]
    walk_has_steps(found, net, walk[1..], arc.to, later, limit - arc.length, labels_of)
    prove every rest: Steps {
      if found.has_steps(arc.to, rest.all)
          and labels_along(rest.all, labels_of) == later
          and length_along(rest.all) <= limit - arc.length {
        found.has_labels(from, labels, limit, labels_of)
      }
    } by {
      labels_exist(
        found,
        from,
        Steps { all: [found.edges[number].step] + rest.all },
        limit,
        labels_of,
      )
    }
  } else {
    labels_exist(found, from, Steps { all: [] }, limit, labels_of)
  }
}

proof fn steps_have_walk<Place>(
  found: Lattice<Place>,
  net: Network,
  steps: [Step],
  from: Node,
  limit: Int,
  labels_of: fn(Step) -> List<Int>,
) {
  require found.is_labeled(net, labels_of),
    found.has_steps(from, steps),
    length_along(steps) <= limit
  decreases steps.size
  claim network.has_walk(net.arcs, from, labels_along(steps, labels_of), limit)

  if steps.first() is some(step) {
    prove every number, edge in found.edges {
      if edge.from == from and edge.step == step and found.has_steps(edge.to, steps[1..]) {
        network.has_walk(net.arcs, from, labels_along(steps, labels_of), limit)
      }
    } by {
      steps_have_walk(found, net, steps[1..], edge.to, limit - step.length(), labels_of)
      network.walk_grows(net.arcs, number, labels_along(steps[1..], labels_of), limit)
    }
  }
}

pub proof fn walks_are_steps<Place>(
  found: Lattice<Place>,
  net: Network,
  labels: [Int],
  limit: Int,
  labels_of: fn(Step) -> List<Int>,
) {
  require found.is_labeled(net, labels_of)
  claim network.has_walk(net.arcs, network.start, labels, limit)
    == found.has_labels(network.start, labels, limit, labels_of)

  prove every walk: network.Walk {
    if network.is_walk(net.arcs, walk.arcs, network.start, labels, limit) {
      found.has_labels(network.start, labels, limit, labels_of)
    }
  } by {
    walk_has_steps(found, net, walk.arcs, network.start, labels, limit, labels_of)
  }

  prove every steps: Steps {
    if found.has_steps(network.start, steps.all) and length_along(steps.all) <= limit {
      network.has_walk(net.arcs, network.start, labels_along(steps.all, labels_of), limit)
    }
  } by {
    steps_have_walk(found, net, steps.all, network.start, limit, labels_of)
  }
}

// What a sequence of moves yields.

pub spec fn parts_of(steps: [Step]) -> [Int] {
  first = steps.first() else return []
  first.before_parts(parts_of(steps[1..]))
}

pub spec fn Step.before_parts(self, parts: [Int]) -> List<Int> {
  if self is :part(id) { [Int(id)] + parts } else { parts }
}

pub spec fn Lattice.has_parts(self, parts: [Int], limit: Int) -> Bool {
  any steps: Steps {
    @has_steps(network.start, steps.all)
      and parts_of(steps.all) == parts
      and length_along(steps.all) <= limit
  }
}

proof fn labels_are_parts(steps: [Step]) {
  claim labels_along(steps, step => step.before_parts([])) == parts_of(steps)
}

// Some moves end the word from here, with these parts and pairs, and within the limit.
pub spec fn can_yield<Place>(
  from: Place?,
  parts: [Int],
  row: [PairId],
  limit: Int,
  is_move: fn(Place, Move<Place>) -> Bool,
) -> Bool {
  opaque
  any steps: Steps {
    can_move(from, steps.all, is_move)
      and parts_of(steps.all) == parts
      and row_of(steps.all) == row
      and length_along(steps.all) <= limit
  }
}

pub proof fn steps_yield<Place>(
  from: Place?,
  steps: Steps,
  limit: Int,
  is_move: fn(Place, Move<Place>) -> Bool,
) {
  require can_move(from, steps.all, is_move), length_along(steps.all) <= limit
  claim can_yield(from, parts_of(steps.all), row_of(steps.all), limit, is_move)
}

pub proof fn last_move_yields<Place>(
  from: Place,
  limit: Int,
  is_move: fn(Place, Move<Place>) -> Bool,
) {
  require is_move(from, end_word()), limit >= 0
  claim can_yield(from, [], [pairs.edge], limit, is_move)

  steps_yield(from, Steps { all: [:pair(pairs.edge)] }, limit, is_move)
}

pub proof fn move_yields<Place>(
  from: Place,
  move: Move<Place>,
  parts: [Int],
  row: [PairId],
  limit: Int,
  is_move: fn(Place, Move<Place>) -> Bool,
) {
  require is_move(from, move), can_yield(move.to, parts, row, limit - move.step.length(), is_move)

  spec all_parts = move.step.before_parts(parts)
  spec whole_row = move.step.before_row(row)
  claim can_yield(from, all_parts, whole_row, limit, is_move)

  unfold can_yield(move.to, parts, row, limit - move.step.length(), is_move)
  prove every rest: Steps {
    if can_move(move.to, rest.all, is_move)
        and parts_of(rest.all) == parts
        and row_of(rest.all) == row
        and length_along(rest.all) <= limit - move.step.length() {
      can_yield(from, all_parts, whole_row, limit, is_move)
    }
  } by {
    steps_yield(from, Steps { all: [move.step] + rest.all }, limit, is_move)
  }
}
