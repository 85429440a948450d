// Why `each_sequence` visits the labels of every path that's within the limit, and only once.
part of network

// The links that lead from a node to the finish.
spec data Route { from: Node, links: List<Link> }

spec fn Link.labels(self) -> [Int] {
  if @label is some(label) { [label] } else { [] }
}

spec fn is_route(all: [Link], from: Node, links: [Link]) -> Bool {
  first = links.first() else return from == finish
  all.has(first) and first.from == from and is_route(all, first.to, links[1..])
}

spec fn labels_on(links: [Link]) -> [Int] {
  first = links.first() else return []
  first.labels() + labels_on(links[1..])
}

spec fn length_of(links: [Link]) -> Int {
  claim result >= 0

  first = links.first() else return 0
  first.length + length_of(links[1..])
}

spec fn has_route(all: [Link], from: Node, labels: [Int], limit: Int) -> Bool {
  opaque
  any route: Route {
    route.from == from
      and is_route(all, from, route.links)
      and labels_on(route.links) == labels
      and length_of(route.links) <= limit
  }
}

// Trimming loses no route.

spec fn least_from(remaining: [Int?], node: Node) -> Int? {
  if node < remaining.size { remaining[node] } else { none }
}

spec fn never_overestimates(remaining: [Int?], all: [Link]) -> Bool {
  least_from(remaining, finish) == 0 and every link in all {
    if least_from(remaining, link.to) is some(rest) {
      least_from(remaining, link.from) is some(least) and least <= link.length + rest
    }
  }
}

spec fn has_only_exits(links_from: [List<Link>], all: [Link]) -> Bool {
  every node, exits in links_from {
    every link in exits { all.has(link) and link.from == node }
  }
}

spec fn is_kept(link: Link, links_from: [List<Link>], remaining: [Int?]) -> Bool {
  least_from(remaining, link.to) is none
    or (link.from < links_from.size and links_from[link.from].has(link))
}

spec fn Trimmed.is_faithful(self) -> Bool {
  never_overestimates(@remaining, @all)
    and has_only_exits(@links_from, @all)
    and (every link in @all { is_kept(link, @links_from, @remaining) })
    and every exits in @links_from { are_in_order(exits, @remaining) }
}

spec fn Link.least(self, remaining: [Int?]) -> Int { @length + (least_from(remaining, @to) else 0) }

spec fn are_in_order(exits: [Link], remaining: [Int?]) -> Bool {
  every j in 0..exits.size {
    every i in 0..j { exits[i].least(remaining) <= exits[j].least(remaining) }
  }
}

spec fn Trimmed.is_before_cutoff(self, length: Int) -> Bool {
  if @cutoff is some(cutoff) { length <= cutoff } else { true }
}

spec fn Trimmed.exits(self, node: Node) -> [Link] {
  if node < @links_from.size { @links_from[node] } else { [] }
}

spec fn Trimmed.is_open(self, link: Link, length: Int) -> Bool {
  @is_before_cutoff(length + link.least(@remaining))
}

proof fn trimming_keeps(trimmed: Trimmed, all: [Link], from: Node, links: [Link]) {
  require trimmed.is_faithful(), all == trimmed.all, is_route(all, from, links)
  claim least_from(trimmed.remaining, from) is some(least) and least <= length_of(links)
  claim if links.first() is some(first) {
    trimmed.exits(from).has(first) and first.least(trimmed.remaining) <= length_of(links)
  }

  if links.first() is some(first) { trimming_keeps(trimmed, all, first.to, links[1..]) }
}

// Nothing false is visited.

// The labels lead from the start to this node, so any route from it completes them.
spec fn leads_to(all: [Link], labels: [Int], node: Node, length: Int) -> Bool {
  opaque
  every route: Route {
    if route.from == node and is_route(all, node, route.links) {
      has_route(all, start, labels + labels_on(route.links), length + length_of(route.links))
    }
  }
}

spec fn is_reached(all: [Link], labels: [Int], reach: Reach) -> Bool {
  every node, length in reach { leads_to(all, labels, node, length) }
}

proof fn leads_further(all: [Link], labels: [Int], length: Int, link: Link) {
  require all.has(link), leads_to(all, labels, link.from, length)
  claim leads_to(all, labels + link.labels(), link.to, length + link.length)

  prove every route: Route {
    if is_route(all, link.to, route.links) {
      has_route(
        all,
        start,
        labels + link.labels() + labels_on(route.links),
        length + link.length + length_of(route.links),
      )
    }
  } by {
    completes(all, labels, length, Route { from: link.from, links: [link] + route.links })
  }
}

proof fn completes(all: [Link], labels: [Int], length: Int, route: Route) {
  require leads_to(all, labels, route.from, length), is_route(all, route.from, route.links)
  claim has_route(all, start, labels + labels_on(route.links), length + length_of(route.links))
}

proof fn leads_to_finish(all: [Link], labels: [Int], length: Int, limit: Int) {
  require leads_to(all, labels, finish, length), length <= limit
  claim has_route(all, start, labels, limit)

  completes(all, labels, length, Route { from: finish, links: [] })
}

// Nothing is missed.

// From one of these nodes, the labels in `rest` finish a path whose length is at most `total`.
spec fn can_spell(all: [Link], reach: Reach, rest: [Int], total: Int) -> Bool {
  opaque
  any route: Route {
    spells_from(all, reach, route, total) and labels_on(route.links) == rest
  }
}

spec fn spells_from(all: [Link], reach: Reach, route: Route, total: Int) -> Bool {
  is_route(all, route.from, route.links)
    and is_within(reach, route.from, total - length_of(route.links))
}

spec fn is_within(reach: Reach, node: Node, length: Int) -> Bool {
  reach.get(node) is some(known) and known <= length
}

spec fn Trimmed.has_followed(self, reach: Reach, node: Node, length: Int) -> Bool {
  every link in @exits(node) {
    if link.label is none and @is_open(link, length) {
      is_within(reach, link.to, length + link.length)
    }
  }
}

spec fn Trimmed.has_branched(self, reach: Reach, branches: [Branch]) -> Bool {
  every node, length in reach {
    every link in @exits(node) {
      if link.label is some(label) and @is_open(link, length) {
        any branch in branches {
          branch.label == label and is_within(branch.reach, link.to, length + link.length)
        }
      }
    }
  }
}

// A route either ends without another label, or goes on in the branch for its next one.
proof fn route_goes_on(
  trimmed: Trimmed,
  all: [Link],
  reach: Reach,
  branches: [Branch],
  route: Route,
  total: Int,
) {
  require trimmed.is_faithful(), all == trimmed.all, spells_from(all, reach, route, total)
  require every node, length in reach { trimmed.has_followed(reach, node, length) }
  require trimmed.has_branched(reach, branches), trimmed.is_before_cutoff(total)
  decreases route.links.size
  claim goes_on(all, reach, branches, labels_on(route.links), total)

  trimming_keeps(trimmed, all, route.from, route.links)
  if route.links.first() is some(first) {
    rest = Route { from: first.to, links: route.links[1..] }
    if first.label is none { route_goes_on(trimmed, all, reach, branches, rest, total) }
  }
}

spec fn goes_on(all: [Link], reach: Reach, branches: [Branch], rest: [Int], total: Int) -> Bool {
  if rest.is_empty() { return is_within(reach, finish, total) }
  any branch in branches {
    branch.label == rest[0] and can_spell(all, branch.reach, rest[1..], total)
  }
}

proof fn pruning_is_safe(trimmed: Trimmed, all: [Link], reach: Reach, rest: [Int], total: Int) {
  require trimmed.is_faithful(), all == trimmed.all, can_spell(all, reach, rest, total)
  claim any node, length in reach {
    least_from(trimmed.remaining, node) is some(least) and length + least <= total
  }

  prove every route: Route {
    if spells_from(all, reach, route, total) {
      least_from(trimmed.remaining, route.from) is some(least)
        and is_within(reach, route.from, total - least)
    }
  } by {
    trimming_keeps(trimmed, all, route.from, route.links)
  }
}

spec fn Trimmed.might_finish(self, reach: Reach, limit: Int) -> Bool {
  any node, length in reach {
    least_from(@remaining, node) is some(least) and length + least <= limit
  }
}

spec fn improves(reach: Reach, before: Reach) -> Bool {
  every node, length in before { is_within(reach, node, length) }
}

spec fn Trimmed.is_settled(self, reach: Reach) -> Bool {
  every node, length in reach { @has_followed(reach, node, length) }
}

spec fn is_offered(by_label: Map<Int, Reach>, label: Int, node: Node, length: Int) -> Bool {
  by_label.get(label) is some(reach) and is_within(reach, node, length)
}

spec fn are_offered(by_label: Map<Int, Reach>, links: [Link], length: Int) -> Bool {
  every link in links {
    if link.label is some(label) { is_offered(by_label, label, link.to, length + link.length) }
  }
}

spec fn Trimmed.has_offered(self, by_label: Map<Int, Reach>, node: Node, length: Int) -> Bool {
  every link in @exits(node) {
    if link.label is some(label) and @is_open(link, length) {
      is_offered(by_label, label, link.to, length + link.length)
    }
  }
}

spec fn are_branches(all: [Link], labels: [Int], branches: [Branch]) -> Bool {
  (every branch in branches {
    branch.depth == labels.size
      and branch.labels == labels + [branch.label]
      and is_reached(all, branch.labels, branch.reach)
  })
    and every j in 0..branches.size {
      every i in 0..j { branches[i].label != branches[j].label }
    }
}

// Some labels, and a length within which a path has them.
spec data Goal { labels: List<Int>, length: Int }

spec fn is_ahead(all: [Link], labels: [Int], reach: Reach, goal: Goal) -> Bool {
  opaque
  is_start_of(labels, goal.labels)
    and can_spell(all, reach, goal.labels[labels.size..], goal.length)
}

spec fn is_pending(all: [Link], pending: [Branch], goal: Goal) -> Bool {
  any branch in pending { is_ahead(all, branch.labels, branch.reach, goal) }
}

spec fn hands_over(
  all: [Link],
  labels: [Int],
  reach: Reach,
  kept: [Branch],
  has_others: Bool,
  limit: Int,
) -> Bool {
  opaque
  every goal: Goal {
    if is_ahead(all, labels, reach, goal) {
      (goal.labels == labels and is_within(reach, finish, goal.length))
        or (has_others and goal.length > limit)
        or is_pending(all, kept, goal)
    }
  }
}

proof fn goal_goes_on(
  trimmed: Trimmed,
  labels: [Int],
  reach: Reach,
  branches: [Branch],
  goal: Goal,
) {
  require trimmed.is_faithful(), trimmed.is_settled(reach), trimmed.has_branched(reach, branches)
  require are_branches(trimmed.all, labels, branches), is_ahead(trimmed.all, labels, reach, goal)
  require trimmed.is_before_cutoff(goal.length)
  claim (goal.labels == labels and is_within(reach, finish, goal.length))
    or any branch in branches {
      is_ahead(trimmed.all, branch.labels, branch.reach, goal)
        and trimmed.might_finish(branch.reach, goal.length)
    }

  all = trimmed.all
  rest = goal.labels[labels.size..]
  prove every route: Route {
    if spells_from(all, reach, route, goal.length) and labels_on(route.links) == rest {
      goes_on(all, reach, branches, rest, goal.length)
    }
  } by {
    route_goes_on(trimmed, all, reach, branches, route, goal.length)
  }

  if not rest.is_empty() {
    prove every branch in branches {
      if branch.label == rest[0] and can_spell(all, branch.reach, rest[1..], goal.length) {
        is_ahead(all, branch.labels, branch.reach, goal)
          and trimmed.might_finish(branch.reach, goal.length)
      }
    } by {
      pruning_is_safe(trimmed, all, branch.reach, rest[1..], goal.length)
    }
  }
}

proof fn branches_take_over(
  trimmed: Trimmed,
  labels: [Int],
  reach: Reach,
  branches: [Branch],
  kept: [Branch],
  has_others: Bool,
  limit: Int,
) {
  require trimmed.is_faithful(), trimmed.is_settled(reach), trimmed.has_branched(reach, branches)
  require are_branches(trimmed.all, labels, branches)
  require trimmed.is_before_cutoff(limit), has_others or trimmed.cutoff is none
  require every branch in branches {
    (any other in kept { identical(other, branch) })
      or (has_others and not trimmed.might_finish(branch.reach, limit))
  }

  claim hands_over(trimmed.all, labels, reach, kept, has_others, limit)

  prove every goal: Goal {
    if is_ahead(trimmed.all, labels, reach, goal) {
      (goal.labels == labels and is_within(reach, finish, goal.length))
        or (has_others and goal.length > limit)
        or is_pending(trimmed.all, kept, goal)
    }
  } by {
    if trimmed.is_before_cutoff(goal.length) {
      goal_goes_on(trimmed, labels, reach, branches, goal)
    }
  }
}

// A goal is open until it's visited, or is over the limit when that has been noted.
spec fn is_open(
  all: [Link],
  limit: Int,
  visited: [List<Int>],
  has_longer: Bool,
  goal: Goal,
) -> Bool {
  has_route(all, start, goal.labels, goal.length)
    and not visited.has(goal.labels)
    and not (has_longer and goal.length > limit)
}

spec fn misses_nothing(
  all: [Link],
  limit: Int,
  visited: [List<Int>],
  has_longer: Bool,
  labels: [Int],
  reach: Reach,
  pending: [Branch],
) -> Bool {
  opaque
  every goal: Goal {
    if is_open(all, limit, visited, has_longer, goal) {
      is_ahead(all, labels, reach, goal) or is_pending(all, pending, goal)
    }
  }
}

spec fn all_are_pending(
  all: [Link],
  limit: Int,
  visited: [List<Int>],
  has_longer: Bool,
  pending: [Branch],
) -> Bool {
  opaque
  every goal: Goal {
    if is_open(all, limit, visited, has_longer, goal) { is_pending(all, pending, goal) }
  }
}

proof fn following_misses_nothing(
  all: [Link],
  limit: Int,
  visited: [List<Int>],
  has_longer: Bool,
  labels: [Int],
  seed: Reach,
  reach: Reach,
  pending: [Branch],
) {
  require misses_nothing(all, limit, visited, has_longer, labels, seed, pending),
    improves(reach, seed)
  claim misses_nothing(all, limit, visited, has_longer, labels, reach, pending)
}

proof fn branching_misses_nothing(
  all: [Link],
  limit: Int,
  earlier: [List<Int>],
  visited: [List<Int>],
  had_longer: Bool,
  has_others: Bool,
  has_longer: Bool,
  labels: [Int],
  reach: Reach,
  pending: [Branch],
  kept: [Branch],
) {
  require misses_nothing(all, limit, earlier, had_longer, labels, reach, pending)
  require hands_over(all, labels, reach, kept, has_others, limit)
  require visited == if is_within(reach, finish, limit) { earlier + [labels] } else { earlier }
  require has_longer
    == (had_longer or has_others or (reach.has(finish) and not is_within(reach, finish, limit)))
  claim all_are_pending(all, limit, visited, has_longer, pending + kept)
}

proof fn search_ends(net: Network, limit: Int, visited: [List<Int>], has_longer: Bool) {
  require all_are_pending(net.links, limit, visited, has_longer, [])
  claim every labels: List<Int> {
    every length: Int {
      if has_walk(net.arcs, start, labels, length) {
        visited.has(labels) or (length > limit and has_longer)
      }
    }
  } by {
    routes_are_walks(net, labels, length)
  }
}

// Nothing is visited twice.

// Each pending branch leaves the current labels at its depth, for sequences that no other has.
spec fn is_stack(all: [Link], visited: [List<Int>], labels: [Int], pending: [Branch]) -> Bool {
  opaque
  (every branch in pending {
    is_reached(all, branch.labels, branch.reach)
      and branch.depth <= labels.size
      and branch.labels == labels[..branch.depth] + [branch.label]
      and every earlier in visited { not is_start_of(branch.labels, earlier) }
  })
    and every j in 0..pending.size {
      every i in 0..j {
        pending[i].depth <= pending[j].depth
          and not is_start_of(pending[i].labels, pending[j].labels)
      }
    }
}

spec fn is_new(visited: [List<Int>], labels: [Int], pending: [Branch]) -> Bool {
  (every earlier in visited { not is_start_of(labels, earlier) }) and every branch in pending {
    branch.depth < labels.size and labels[branch.depth] != branch.label
  }
}

proof fn stack_grows(
  all: [Link],
  earlier: [List<Int>],
  visited: [List<Int>],
  labels: [Int],
  pending: [Branch],
  branches: [Branch],
) {
  require is_stack(all, earlier, labels, pending), is_new(earlier, labels, pending)
  require are_branches(all, labels, branches), visited == earlier or visited == earlier + [labels]
  claim is_stack(all, visited, labels, pending + branches)
}

proof fn stack_shrinks(all: [Link], visited: [List<Int>], labels: [Int], stack: [Branch]) {
  require is_stack(all, visited, labels, stack)
  claim if stack.last() is some(top) {
    top.depth <= labels.size
      and top.labels == labels[..top.depth] + [top.label]
      and is_reached(all, top.labels, top.reach)
      and is_stack(all, visited, top.labels, stack[..stack.size - 1])
      and is_new(visited, top.labels, stack[..stack.size - 1])
  }
}
