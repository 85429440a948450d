// Lists the different sequences of labels on the paths through a network, up to a length.
//
// Many paths may have the same labels, and loops give endless paths. So this follows all the paths
// that share a start together, and never enters a branch that can't finish within the limit. Each
// sequence is found once, and is passed on before the next is looked for.
import graph

pub type Node = Size

pub const start: Node = 0
pub const finish: Node = 1

data Link { from: Node, to: Node, length: u32, label: Int? }

pub type Network { node_count: Size, links: List<Link> = [] }

pub fn Network.new(node_count: Size) -> Network {
  require node_count > finish

  Network { node_count }
}

// A loop that has labels must have some length, or there would be no end to the sequences.
pub fn Network.link(edit self, from: Node, to: Node, length: u32, labels: [Int]) {
  var last = from
  for label in labels.first_items(max(labels.size - 1, 0)) {
    @links.push(Link { from: last, to: @node_count, length: 0, label })
    last = @node_count
    @node_count += 1
  }

  @links.push(Link { from: last, to, length, label: labels.last() })
}

// The links that can lead to the finish, and the least length that it takes from each node.
type Trimmed { links_from: List<List<Link>>, remaining: List<Int?> }

fn Network.trimmed(self) -> Trimmed {
  backward = graph.Network.from_edges(
    @node_count,
    @links.map(link => (Int(link.to), Int(link.from))),
  ) else panic("links join nodes of the network")
  paths = backward.shortest_paths([finish], @links.map(link => link.length))
  remaining = List.filled_by(@node_count, node => paths.cost(node))
  var links_from = List.filled(@node_count, List<Link>())
  for link in @links {
    if remaining[link.to] is not none { links_from[link.from].push(link) }
  }

  Trimmed { links_from, remaining }
}

// The nodes that one sequence of labels leads to, each with the least length that gets there.
type Reach = Map<Node, Int>

fn offer(edit reach: Reach, node: Node, length: Int) -> ignorable Bool {
  is_shorter = if reach.get(node) is some(known) { length < known } else { true }
  if is_shorter { reach[node] = length }
  is_shorter
}

fn Trimmed.follow_unlabeled(self, edit reach: Reach) {
  var pending = Deque<Node>()
  for node, _ in reach { pending.push_back(node) }
  while pending.pop_front() is some(node) {
    length = reach.get(node) else panic("a pending node was reached")
    for link in @links_from[node] {
      if link.label is none and offer(edit reach, link.to, length + link.length) {
        pending.push_back(link.to)
      }
    }
  }
}

// `depth` is the number of labels before this one.
data Branch { depth: Size, label: Int, reach: Reach }

fn Trimmed.branches(self, reach: Reach, depth: Size) -> List<Branch> {
  var by_label = Map<Int, Reach>()
  for node, length in reach {
    for link in @links_from[node] {
      label = link.label else continue
      offer(edit by_label.get_or_insert(label, Map()), link.to, length + link.length)
    }
  }

  by_label.map((label, next) => Branch { depth, label, reach: next })
}

fn Trimmed.can_finish(self, reach: Reach, limit: Int) -> Bool {
  reach.any((node, length) => @remaining[node] is some(rest) and length + rest <= limit)
}

// Visits each sequence whose shortest path is within the limit, in the order of a dictionary.
// Returns true if there are others.
pub fn Network.each_sequence<E>(self, limit: Int, visit: fn([Int]) fails E) -> Bool {
  trimmed = @trimmed()
  var labels = List<Int>(), pending = List<Branch>(), has_longer = false
  var reach: Reach = Map.of_pairs([(start, 0)])
  loop {
    trimmed.follow_unlabeled(edit reach)
    if reach.get(finish) is some(length) {
      if length <= limit { visit(labels) } else { has_longer = true }
    }

    for branch in trimmed.branches(reach, labels.size).sorted_by(branch => -branch.label) {
      if trimmed.can_finish(branch.reach, limit) { pending.push(branch) } else { has_longer = true }
    }

    next = pending.pop() else return has_longer
    labels.truncate(next.depth)
    labels.push(next.label)
    reach = next.reach
  }
}
