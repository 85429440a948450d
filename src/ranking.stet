// Lists the different sequences of labels on the paths through a network, fewest swaps first.
//
// As in network.stet, paths that share their labels are followed together, and no branch is entered
// in vain. But here a path has two costs, and the one with the fewest swaps may be over the length
// limit. So a node keeps each pair of costs that no other beats in both.
import ./network { Node, finish, start }

pub data Cost { swaps: Int = 0, length: Int = 0 }

data Link { to: Node, cost: Cost, label: Int? }

pub type SwapNetwork { links_from: List<List<Link>> }

// `swaps` is the fewest that any path within the limit has for these labels.
pub data Ranked { swaps: Int, labels: List<Int> }

pub fn SwapNetwork.new(node_count: Size) -> SwapNetwork {
  require node_count > finish

  SwapNetwork { links_from: List.filled(node_count, List<Link>()) }
}

pub fn SwapNetwork.add_node(edit self) -> Node {
  @links_from.push([])
  @links_from.size - 1
}

// A loop that has labels must have some length, or there would be no end to the sequences.
pub fn SwapNetwork.link(edit self, from: Node, to: Node, cost: Cost, labels: [Int]) {
  var last = from
  for label in labels.first_items(max(labels.size - 1, 0)) {
    next = @add_node()
    @links_from[last].push(Link { to: next, cost: Cost {}, label })
    last = next
  }

  @links_from[last].push(Link { to, cost, label: labels.last() })
}

// A node, and what it cost to get there.
data Arrival { swaps: Int = 0, length: Int = 0, node: Node }

Arrival is Ordered

fn Arrival.after(self, link: Link) -> Arrival {
  Arrival { swaps: @swaps + link.cost.swaps, length: @length + link.cost.length, node: link.to }
}

// The arrivals that the seeds lead to, fewest swaps first. One with more swaps is only kept if it's
// shorter than the earlier ones at its node.
fn spread(
  take seeds: List<Arrival>,
  links_from: [List<Link>],
  is_open: fn(Link, Arrival) -> Bool,
) -> List<Arrival> {
  var queue = Heap.of(seeds, (a, b) => a < b), shortest = Map<Node, Int>(), kept = List<Arrival>()
  while queue.pop((a, b) => a < b) is some(arrival) {
    if shortest.get(arrival.node) is some(known) and known <= arrival.length { continue }
    shortest[arrival.node] = arrival.length
    kept.push(arrival)
    for link in links_from[arrival.node] {
      next = arrival.after(link)
      if is_open(link, next) { queue.push(next, (a, b) => a < b) }
    }
  }

  kept
}

// `remaining` has what it can cost to finish from each node, fewest swaps first.
type Search { links_from: [List<Link>], remaining: List<List<Cost>>, limit: Int }

fn Search.new(links_from: [List<Link>], limit: Int) -> Search {
  var links_to = List.filled(links_from.size, List<Link>())
  for from, links in links_from {
    for link in links { links_to[link.to].push(Link { ..link, to: from }) }
  }

  var remaining = List.filled(links_from.size, List<Cost>())
  for arrival in spread([Arrival { node: finish }], links_to, (_, next) => next.length <= limit) {
    remaining[arrival.node].push(Cost { swaps: arrival.swaps, length: arrival.length })
  }

  Search { links_from, remaining, limit }
}

// The fewest swaps of a whole path that begins like this. It's none if they're all over the limit.
fn Search.fewest_swaps(self, arrival: Arrival) -> Int? {
  rest = try @remaining[arrival.node].first_where(rest => arrival.length + rest.length <= @limit)
  arrival.swaps + rest.swaps
}

// `depth` is the number of labels before this one, and `swaps` is the fewest of any path through
// it.
data Branch { depth: Size, label: Int, seeds: List<Arrival>, swaps: Int }

// The branches that can finish within the limit. The one for the lowest label comes last.
fn Search.branches(self, reach: [Arrival], depth: Size) -> List<Branch> {
  var by_label = Map<Int, Branch>()
  for arrival in reach {
    for link in @links_from[arrival.node] {
      label = link.label else continue
      next = arrival.after(link)
      swaps = @fewest_swaps(next) else continue
      edit branch = by_label.get_or_insert(label, Branch { depth, label, seeds: [], swaps })
      branch.seeds.push(next)
      branch.swaps = min(branch.swaps, swaps)
    }
  }

  by_label.values().sorted_by(branch => -branch.label)
}

// Visits the sequences whose fewest swaps are just these. Returns the next number that any has.
fn Search.each_with<E>(self, swaps: Int, visit: fn(Ranked) fails E) -> Int? {
  var labels = List<Int>(), pending = List<Branch>(), higher = Set<Int>()
  var seeds: List<Arrival> = [Arrival { node: start }]
  loop {
    reach = spread(seeds, @links_from, (link, next) => {
      link.label is none and @fewest_swaps(next) is not none
    })

    if reach.first_where(arrival => arrival.node == finish) is some(end) {
      if end.swaps == swaps { visit(Ranked { swaps, labels: copy labels }) }
      if end.swaps > swaps { higher.add(end.swaps) }
    }

    for branch in take @branches(reach, labels.size) {
      if branch.swaps > swaps { higher.add(branch.swaps) } else { pending.push(branch) }
    }

    next = pending.pop() else return higher.keys().min()
    labels.truncate(next.depth)
    labels.push(next.label)
    seeds = next.seeds
  }
}

// Visits each sequence that has a path within the limit, by its swaps and then in the order of a
// dictionary. There may be too many to sort, so each number of swaps gets a search of its own.
pub fn SwapNetwork.each_sequence<E>(self, limit: Int, visit: fn(Ranked) fails E) {
  search = Search(@links_from, limit)
  var next = search.fewest_swaps(Arrival { node: start })
  while next is some(swaps) { next = search.each_with(swaps, visit) }
}

pub fn SwapNetwork.first_sequence(self, limit: Int) -> Ranked? {
  @each_sequence(limit, first => fail first) catch first { return first }
  none
}
