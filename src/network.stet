// Lists the different sequences of labels on the paths through a network, up to a length.
//
// Many paths may have the same labels, and loops give endless paths. So this follows all the paths
// that share a start together, and never enters a branch that can't finish within the limit. Each
// sequence is found once, and is passed on before the next is looked for.
part proofs/arcs, proofs/network

import graph

pub type Node = Size

pub const start: Node = 0
pub const finish: Node = 1

data Link { from: Node, to: Node, length: u32, label: Int? }

// One call of `link`. If it has several labels, it's kept as a chain of links through new nodes.
pub spec data Arc { from: Node, to: Node, length: Int, labels: List<Int> }

// The numbers of some arcs, in order.
pub spec data Walk { arcs: List<Int> }

// The arcs lead from this node to the finish, with just these labels and at most this length.
pub spec fn is_walk(all: [Arc], walk: [Int], from: Node, labels: [Int], limit: Int) -> Bool {
  number = walk.first() else return from == finish and labels.is_empty() and limit >= 0
  if not (0 <= number < all.size) { return false }
  arc = all[number]
  arc.from == from
    and is_start_of(arc.labels, labels)
    and is_walk(all, walk[1..], arc.to, labels[arc.labels.size..], limit - arc.length)
}

pub spec fn is_start_of(labels: [Int], longer: [Int]) -> Bool {
  labels.size <= longer.size and longer[..labels.size] == labels
}

pub spec fn has_walk(all: [Arc], from: Node, labels: [Int], limit: Int) -> Bool {
  opaque
  any walk: Walk { is_walk(all, walk.arcs, from, labels, limit) }
}

pub type Network {
  node_count: Size,
  links: List<Link> = [],
  pub readonly first_count: Size,  // of the nodes that the caller can link
  pub readonly arcs: ProofOnly<List<Arc>> = proof_only([]),
  tails: ProofOnly<List<Arc>> = proof_only([]),  // what's left of its arc, from each new node
}
  claim finish < @first_count and @node_count == @first_count + @tails.size
  claim has_only_arcs(@links, @first_count, @arcs, @tails) and has_all_arcs(@links, @arcs)

pub fn Network.new(node_count: Size) -> Network {
  require node_count > finish
  claim result.first_count == node_count and result.arcs.is_empty()

  Network { node_count, first_count: node_count }
}

// A loop that has labels must have some length, or there would be no end to the sequences.
pub fn Network.link(edit self, from: Node, to: Node, length: u32, labels: [Int]) {
  require from < @first_count, to < @first_count
  claim @first_count == old @first_count and @arcs == old @arcs + [Arc { from, to, length, labels }]

  spec arc = Arc { from, to, length, labels }
  proof arc_begins(@links, @first_count, @arcs, @tails, arc)
  @arcs = proof_only(@arcs + [arc])
  var last = from
  for done, label in labels.first_items(max(labels.size - 1, 0)) {
    invariant is_partway(@links, @first_count, old @arcs, @tails, arc, done, last)

    @links.push(Link { from: last, to: @node_count, length: 0, label })
    @tails = proof_only(@tails + [arc.tail(done + 1, @node_count)])
    last = @node_count
    @node_count += 1
  }

  closing = Link { from: last, to, length, label: labels.last() }
  proof arc_ends(@links, @first_count, old @arcs, @tails, arc, max(labels.size - 1, 0), closing)
  @links.push(closing)
}

// The links that can lead to the finish, and the least length that it takes from each node. A
// node's links are in order, with the shortest way to the finish first.
//
// A path over the limit only matters until one sequence is known to be hidden. Then the limit
// becomes the `cutoff`, and links that can only lead past it are no longer looked at.
type Trimmed {
  links_from: List<List<Link>>,
  remaining: List<Int?>,
  cutoff: Int? = none,
  all: ProofOnly<List<Link>>,
}

// The least length from the start of a link to the finish.
fn Link.least_length(self, remaining: [Int?]) -> Int {
  claim least_from(remaining, @to) is some(rest) and result == @length + rest

  @length + (remaining[@to] else panic("the link can lead to the finish"))
}

// The links to try from a node, once it has been reached with this length.
fn Trimmed.open_links(self, node: Node, length: Int) -> [Link] {
  proved require @is_faithful()
  claim result.size <= @exits(node).size and result == @exits(node)[..result.size]
  claim every index, link in @exits(node) {
    if @is_open(link, length) { index < result.size }
  }

  links = @links_from[node][..]
  cutoff = @cutoff else return links
  count = links.partition_point(link => length + link.least_length(@remaining) <= cutoff)
  prove if count < links.size { not @is_open(links[count], length) }
  links[..count]
}

fn Network.remaining(self) -> List<Int?> {
  claim result.size == @node_count and never_overestimates(result, @links)

  edges = @links.map(link => (Int(link.to), Int(link.from)))
  backward =
    graph.Network.from_edges(@node_count, edges) else panic("links join nodes of the network")
  lengths = @links.map(link => link.length)
  paths = backward.shortest_paths([finish], lengths)
  remaining = List.filled_by(@node_count, node => paths.cost(node))

  // The library's claims leave open that a length is so large that it counts as no path.
  if @links.any(link => remaining[link.to] is not none and remaining[link.from] is none) {
    panic("no path is too long to measure")
  }

  remaining
}

fn Network.trimmed(self) -> Trimmed {
  claim result.all == @links and result.is_faithful() and result.cutoff is none

  remaining = @remaining()
  var links_from = List.filled(@node_count, List<Link>())
  for link in @links {
    if remaining[link.to] is not none { links_from[link.from].push(link) }
  }

  for edit links in links_from { links.sort_by(link => link.least_length(remaining)) }
  Trimmed { links_from, remaining, all: proof_only(@links) }
}

// The nodes that one sequence of labels leads to, each with the least length that gets there.
type Reach = Map<Node, Int>

fn offer(edit reach: Reach, node: Node, length: Int) -> ignorable Bool {
  is_shorter = if reach.get(node) is some(known) { length < known } else { true }
  if is_shorter { reach[node] = length }
  is_shorter
}

fn Trimmed.follow_unlabeled(self, edit reach: Reach, labels: ProofOnly<List<Int>>) {
  proved require @is_faithful(), is_reached(@all, labels, reach)
  claim is_reached(@all, labels, reach) and @is_settled(reach) and improves(reach, old reach)

  var pending = Deque<Node>()
  for node, _ in reach { pending.push_back(node) }
  while pending.pop_front() is some(node) {
    invariant every other, known in reach {
      pending.items().has(other) or @has_followed(reach, other, known)
    }

    @follow_from(node, edit reach, edit pending, labels)
  }
}

fn Trimmed.follow_from(
  self,
  node: Node,
  edit reach: Reach,
  edit pending: Deque<Node>,
  labels: ProofOnly<List<Int>>,
) {
  proved require @is_faithful(), is_reached(@all, labels, reach)
  claim is_reached(@all, labels, reach) and improves(reach, old reach)
  claim (old reach).get(node) is some(known) and @has_followed(reach, node, known)
  claim every other in (old pending).items() { pending.items().has(other) }
  claim every other, known in reach {
    pending.items().has(other) or (old reach).get(other) == known
  }

  length = reach.get(node) else panic("a pending node was reached")
  for link in @open_links(node, length) {
    invariant is_reached(@all, labels, reach) and improves(reach, old reach)

    proof leads_further(@all, labels, length, link)
    if link.label is none and offer(edit reach, link.to, length + link.length) {
      pending.push_back(link.to)
    }
  }
}

// `depth` is the number of labels before this one, and `labels` has those and this one.
data Branch { depth: Size, label: Int, reach: Reach, labels: ProofOnly<List<Int>> }

fn Branch.new(before: [Int], label: Int, reach: Reach) -> Branch {
  Branch { depth: before.size, label, reach, labels: proof_only(before + [label]) }
}

fn offer_under(edit by_label: Map<Int, Reach>, label: Int, node: Node, length: Int) {
  claim is_offered(by_label, label, node, length)
  claim every other, reach in old by_label {
    by_label.get(other) is some(now) and improves(now, reach)
  }

  claim every other, reach in by_label {
    every to, known in reach {
      (other, to, known) == (label, node, length)
        or ((old by_label).get(other) is some(before) and before.get(to) == known)
    }
  }

  offer(edit by_label.get_or_insert(label, Map()), node, length)
}

fn Trimmed.reach_by_label(self, reach: Reach, labels: ProofOnly<List<Int>>) -> Map<Int, Reach> {
  proved require @is_faithful(), is_reached(@all, labels, reach)
  claim every label, next in result { is_reached(@all, labels + [label], next) }
  claim every node, length in reach { @has_offered(result, node, length) }

  var by_label = Map<Int, Reach>()
  for node, length in reach {
    invariant every label, next in by_label { is_reached(@all, labels + [label], next) }
    invariant every other, known in reach {
      _rest.has(other) or @has_offered(by_label, other, known)
    }

    spec before = by_label
    links = @open_links(node, length)
    for index, link in links {
      invariant every label, next in by_label { is_reached(@all, labels + [label], next) }
      invariant every label, next in before {
        by_label.get(label) is some(now) and improves(now, next)
      }

      invariant are_offered(by_label, links[..index], length)

      proof leads_further(@all, labels, length, link)
      label = link.label else continue
      offer_under(edit by_label, label, link.to, length + link.length)
    }
  }

  by_label
}

// The branch for the lowest label comes last.
fn Trimmed.branches(self, reach: Reach, labels: [Int]) -> List<Branch> {
  proved require @is_faithful(), is_reached(@all, labels, reach)
  claim @has_branched(reach, result) and are_branches(@all, labels, result)

  by_label = @reach_by_label(reach, proof_only(labels))
  all = by_label.map((label, next) => Branch(labels, label, next))

  all.sorted_by(branch => -branch.label)
}

fn Trimmed.can_finish(self, reach: Reach, limit: Int) -> Bool {
  claim result == @might_finish(reach, limit)

  reach.any((node, length) => @remaining[node] is some(rest) and length + rest <= limit)
}

// The branches that can finish within the limit, and whether there may be others.
fn Trimmed.branches_within(self, reach: Reach, labels: [Int], limit: Int) -> (List<Branch>, Bool) {
  proved require @is_faithful(), is_reached(@all, labels, reach), @is_settled(reach)
  proved require @is_before_cutoff(limit)
  claim are_branches(@all, labels, result.0)
  claim hands_over(@all, labels, reach, result.0, result.1, limit)

  var kept = @branches(reach, labels)
  spec all = kept
  count = kept.size
  kept.retain(branch => @can_finish(branch.reach, limit))

  has_others = kept.size < count or @cutoff is not none
  proof branches_take_over(self, labels, reach, all, kept, has_others, limit)
  (kept, has_others)
}

// Claims can't name the calls of a callback, so they name those of this function.
fn pass_on<E>(labels: [Int], visit: fn([Int]) fails E) { visit(labels) }

// Visits each sequence whose shortest path is within the limit, in the order of a dictionary.
// Returns true if there are others.
pub fn Network.each_sequence<E>(self, limit: Int, visit: fn([Int]) fails E) -> Bool {
  claim before pass_on(found, _) {
    has_walk(@arcs, start, found, limit) and not pass_on(found) called
  } except [visit]

  claim if succeeds {
    every wanted: List<Int> {
      every length: Int {
        if has_walk(@arcs, start, wanted, length) {
          pass_on(wanted) called or (length > limit and result)
        }
      }
    }
  } except [visit]

  var trimmed = @trimmed()
  var labels = List<Int>(), pending = List<Branch>(), has_longer = false
  var reach: Reach = Map.of_pairs([(start, 0)])
  spec var visited: List<List<Int>> = []
  loop {
    invariant trimmed.cutoff == if has_longer { limit } else { none }

    // The labels really lead to these nodes, so whatever is visited has a path.
    invariant is_reached(@links, labels, reach)
    invariant is_stack(@links, visited, labels, pending) and is_new(visited, labels, pending)

    // A sequence that has a path is visited, is still to come, or was reported as too long.
    invariant misses_nothing(@links, limit, visited, has_longer, labels, reach, pending)
    invariant every found: List<Int> { visited.has(found) == (pass_on(found) called) }

    spec (seed, earlier, had_longer) = (reach, visited, has_longer)
    trimmed.follow_unlabeled(edit reach, proof_only(labels))
    if reach.get(finish) is some(length) {
      if length <= limit {
        proof leads_to_finish(@links, labels, length, limit)
        proof routes_are_walks(self, labels, limit)
        pass_on(labels, visit)
        spec visited = visited + [labels]
      } else {
        has_longer = true
      }
    }

    (branches, has_others) = trimmed.branches_within(reach, labels, limit)
    if has_others { has_longer = true }
    proof {
      stack_grows(@links, earlier, visited, labels, pending, branches)
      following_misses_nothing(@links, limit, earlier, had_longer, labels, seed, reach, pending)
      branching_misses_nothing(
        @links, limit, earlier, visited, had_longer, has_others, has_longer, labels, reach, pending,
        branches,
      )
    }

    if has_longer { trimmed.cutoff = limit }
    pending.append(branches)
    spec stack = pending
    next = pending.pop() else {
      proof search_ends(self, limit, visited, has_longer)
      return has_longer
    }

    proof { stack_shrinks(@links, visited, labels, stack) }

    labels.truncate(next.depth)
    labels.push(next.label)
    reach = next.reach
  }
}
