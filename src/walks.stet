// Chooses among the walks that a search has found through a word, by the swaps that they take and
// the marks that they ignore.
import graph
import ./generation
import ./grammar { Grammar }
import ./lattice { Edge, Lattice }
import ./lexicon { PartId }
import ./network { Node }
import ./preparation { Margins, Word }
import ./ranking { Cost, Ranked, SwapNetwork }
import ./word_list { Place }

// A word's lattice, with what each edge costs. `into` files the edges by where they lead, and by
// the part that they take, if any.
pub type Walks {
  grammar: read Grammar,
  found: read Lattice<Place>,
  word: read Word,
  into: Map<(Node, PartId?), List<(Edge, Cost)>>,
}

pub fn Walks.new(loaded: Grammar, found: Lattice<Place>, word: Word) -> Walks {
  var into = Map<(Node, PartId?), List<(Edge, Cost)>>()
  for edge in found.edges {
    cost = Cost { swaps: swaps_on(edge, loaded, found, word), length: edge.step.length() }
    into.get_or_insert((edge.to, part_on(edge)), []).push((edge, cost))
  }

  Walks { grammar: loaded, found, word, into }
}

fn part_on(edge: Edge) -> PartId? {
  if edge.step is :part(id) { id } else { none }
}

// A step takes a swap if the word doesn't have just what it writes.
fn swaps_on(edge: Edge, loaded: Grammar, found: Lattice<Place>, word: Word) -> u32 {
  (:pair(pair), some(from), some(to)) =
    (edge.step, found.positions[edge.from], found.positions[edge.to]) else return 0
  start = ignored_on(edge, loaded, found, word) else from.place.offset
  if word.text.bytes[start..to.place.offset] == loaded.written(pair) { 0 } else { 1 }
}

// The bytes before a walk's first letter, or after its end. It's none for any other step.
fn ignored_on(edge: Edge, loaded: Grammar, found: Lattice<Place>, word: Word) -> Size? {
  (:pair(pair), some(from)) = (edge.step, found.positions[edge.from]) else return none
  to = found.positions[edge.to] else return word.text.size - from.place.offset
  if from.place.offset > 0 or to.place.offset == 0 { return none }
  letter = loaded.pairs.all[pair].written else panic("only a letter matches anything")
  word.start_of(letter, loaded.written(pair), to.place.offset)
}

// The network's labels are the parts of the word's readings.
pub fn Walks.parts(self) -> SwapNetwork {
  var net = SwapNetwork(@found.positions.size)
  for (_, part), edges in @into {
    labels: List<Int> = if part is some(id) { [id] } else { [] }
    for (edge, cost) in edges { net.link(edge.from, edge.to, cost, labels) }
  }

  net
}

// What a reading leaves out of the word: as much as it can with its fewest swaps, first at the
// start and then at the end.
pub fn Walks.ignored_by(self, parts: [PartId], limit: Int) -> Margins {
  if @word.margins.is_empty() { return Margins {} }
  widest_margins(@along(parts, edge => @margin_labels(edge)), limit)
}

// The same, of all the readings and with no limit.
pub fn Walks.ignored_by_any(self) -> Margins {
  var net = SwapNetwork(@found.positions.size)
  for _, edges in @into {
    for (edge, cost) in edges {
      net.link(edge.from, edge.to, Cost { swaps: cost.swaps }, @margin_labels(edge))
    }
  }

  widest_margins(net, limit: 0)
}

// These are negated, since a network's first sequence has the lowest labels.
fn Walks.margin_labels(self, edge: Edge) -> List<Int> {
  if ignored_on(edge, @grammar, @found, @word) is some(size) { [-size] } else { [] }
}

fn widest_margins(net: SwapNetwork, limit: Int) -> Margins {
  best = net.first_sequence(limit) else panic("a reading has a walk")
  [before, after] = best.labels else panic("a walk has a first letter and an end")
  Margins { before: -before, after: -after }
}

// The labels are the spelling's characters.
pub fn Walks.best_spelling(self, parts: [PartId], ignored: Margins, limit: Int) -> Ranked {
  net = @along(parts, edge => {
    wanted = if edge.to == network.finish { ignored.after } else { ignored.before }
    if ignored_on(edge, @grammar, @found, @word) is some(size) and size != wanted { return none }
    generation.written_chars(@grammar, edge.step)
  })

  net.first_sequence(limit) else panic("a reading has a spelling")
}

// The walks that have these parts, less the edges whose labels are none. Each node is one of the
// lattice's, with the number of parts before it. They're found from the end, since a part's edge
// comes after its letters, and going forward would try the letters of every other reading.
fn Walks.along(self, parts: [PartId], labels_of: fn(Edge) -> List<Int>?) -> SwapNetwork {
  last = (network.finish, parts.size)
  var net = SwapNetwork(2), pending: List<((Node, Size), Node)> = [(last, network.finish)]
  var nodes: Map<(Node, Size), Node> =
    Map.of_pairs([((network.start, 0), network.start), (last, network.finish)])
  while pending.pop() is some(((node, count), to)) {
    var ways_in: List<(PartId?, Size)> = [(none, count)]
    if count > 0 { ways_in.push((parts[count - 1], count - 1)) }
    for (part, count_before) in ways_in {
      for (edge, cost) in @into.get((node, part)) else [] {
        labels = labels_of(edge) else continue
        before = (edge.from, count_before)
        from = nodes.get_or_insert_by(before, () => {
          added = net.add_node()
          pending.push((before, added))
          added
        })

        net.link(from, to, cost, labels)
      }
    }
  }

  net
}

// The parts on the walk that takes the fewest swaps to any of these nodes. In a tie, it goes to the
// first of them.
pub fn parts_with_fewest_swaps(
  loaded: Grammar,
  found: Lattice<Place>,
  word: Word,
  nodes: [Node],
) -> List<PartId> {
  ends = found.edges.map(edge => (Int(edge.from), Int(edge.to)))
  net = graph.Network.from_edges(found.positions.size, ends)
    else panic("edges join nodes of the lattice")
  costs = found.edges.map(edge => swaps_on(edge, loaded, found, word))
  paths = net.shortest_paths([network.start], costs)
  node = nodes.min_by(node => paths.cost(node) else panic("the node was reached"))
    else panic("there's a node")
  path = paths.path(node) else panic("the node was reached")
  path.edges.filter_map(index => part_on(found.edges[index]))
}
