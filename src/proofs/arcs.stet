// Why the routes along a network's links are just the walks along the arcs that it was given.
part of network

spec fn Arc.tail(self, done: Int, from: Node) -> Arc {
  require 0 <= done <= @labels.size

  Arc { ..self, from, labels: @labels[done..] }
}

// Nothing is left of an arc at one of the caller's nodes.
spec fn tail_at(first_count: Size, tails: [Arc], node: Node) -> Arc {
  if 0 <= node - first_count < tails.size { return tails[node - first_count] }
  Arc { from: node, to: node, length: 0, labels: [] }
}

// With what's left after it, the link makes an arc, or else what's left at its own node.
spec fn Link.is_of_arc(self, first_count: Size, arcs: [Arc], tails: [Arc]) -> Bool {
  rest = tail_at(first_count, tails, @to)
  whole = Arc {
    from: @from,
    to: rest.to,
    length: @length + rest.length,
    labels: @labels() + rest.labels,
  }

  @to < first_count + tails.size and is_known(first_count, arcs, tails, whole)
}

spec fn is_known(first_count: Size, arcs: [Arc], tails: [Arc], arc: Arc) -> Bool {
  if arc.from < first_count { return arcs.has(arc) }
  arc.from < first_count + tails.size and tails[arc.from - first_count] == arc
}

spec fn has_only_arcs(links: [Link], first_count: Size, arcs: [Arc], tails: [Arc]) -> Bool {
  opaque
  every link in links { link.is_of_arc(first_count, arcs, tails) }
}

// The links of `chain` lead from one node to the other.
spec fn is_chain(all: [Link], chain: [Link], from: Node, to: Node) -> Bool {
  first = chain.first() else return from == to
  all.has(first) and first.from == from and is_chain(all, chain[1..], first.to, to)
}

spec fn Arc.is_kept_as(self, all: [Link], chain: Route) -> Bool {
  is_chain(all, chain.links, @from, @to)
    and labels_on(chain.links) == @labels
    and length_of(chain.links) == @length
}

spec fn Arc.is_kept_in(self, all: [Link]) -> Bool {
  opaque
  any chain: Route { @is_kept_as(all, chain) }
}

spec fn has_all_arcs(links: [Link], arcs: [Arc]) -> Bool {
  opaque
  every arc in arcs { arc.is_kept_in(links) }
}

proof fn chain_stays(all: [Link], chain: [Link], from: Node, to: Node, link: Link) {
  require is_chain(all, chain, from, to)
  claim is_chain(all + [link], chain, from, to)
  claim if link.from == to { is_chain(all + [link], chain + [link], from, link.to) }
  claim labels_on(chain + [link]) == labels_on(chain) + link.labels()
  claim length_of(chain + [link]) == length_of(chain) + link.length

  if chain.first() is some(first) { chain_stays(all, chain[1..], first.to, to, link) }
}

proof fn arcs_stay(all: [Link], arcs: [Arc], link: Link) {
  require has_all_arcs(all, arcs)
  claim has_all_arcs(all + [link], arcs)

  prove every arc in arcs { arc.is_kept_in(all + [link]) } by {
    prove every chain: Route {
      if arc.is_kept_as(all, chain) { arc.is_kept_as(all + [link], chain) }
    } by {
      chain_stays(all, chain.links, arc.from, arc.to, link)
    }
  }
}

proof fn arc_grows(all: [Link], head: Arc, link: Link, longer: Arc) {
  require head.is_kept_in(all), link.from == head.to
  require longer == Arc {
    ..head,
    to: link.to,
    length: head.length + link.length,
    labels: head.labels + link.labels(),
  }

  claim longer.is_kept_in(all + [link])

  prove every chain: Route {
    if head.is_kept_as(all, chain) {
      longer.is_kept_as(all + [link], Route { ..chain, links: chain.links + [link] })
    }
  } by {
    chain_stays(all, chain.links, head.from, head.to, link)
  }
}

// The first `done` labels of a new arc have their links, which end at `last`.
spec fn is_partway(
  links: [Link],
  first_count: Size,
  arcs: [Arc],
  tails: [Arc],
  arc: Arc,
  done: Int,
  last: Node,
) -> Bool {
  opaque
  0 <= done <= arc.labels.size
    and has_only_arcs(links, first_count, arcs + [arc], tails)
    and has_all_arcs(links, arcs)
    and is_known(first_count, arcs + [arc], tails, arc.tail(done, last))
    and Arc { ..arc, to: last, length: 0, labels: arc.labels[..done] }.is_kept_in(links)
}

proof fn arc_begins(links: [Link], first_count: Size, arcs: [Arc], tails: [Arc], arc: Arc) {
  require has_only_arcs(links, first_count, arcs, tails),
    has_all_arcs(links, arcs),
    arc.from < first_count
  claim is_partway(links, first_count, arcs, tails, arc, 0, arc.from)

  prove Arc { ..arc, to: arc.from, length: 0, labels: arc.labels[..0] }.is_kept_as(links, Route {
    from: arc.from,
    links: [],
  })
}

proof fn arc_ends(
  links: [Link],
  first_count: Size,
  arcs: [Arc],
  tails: [Arc],
  arc: Arc,
  done: Int,
  link: Link,
) {
  require is_partway(links, first_count, arcs, tails, arc, done, link.from)
  require 0 <= done <= arc.labels.size, link.labels() == arc.labels[done..]
  require link.to == arc.to, link.to < first_count, link.length == arc.length
  claim has_only_arcs(links + [link], first_count, arcs + [arc], tails)
  claim has_all_arcs(links + [link], arcs + [arc])

  arcs_stay(links, arcs, link)
  arc_grows(links, Arc { ..arc, to: link.from, length: 0, labels: arc.labels[..done] }, link, arc)
}

proof fn chain_joins_route(all: [Link], chain: [Link], from: Node, to: Node, rest: [Link]) {
  require is_chain(all, chain, from, to), is_route(all, to, rest)
  claim is_route(all, from, chain + rest)
  claim labels_on(chain + rest) == labels_on(chain) + labels_on(rest)
  claim length_of(chain + rest) == length_of(chain) + length_of(rest)

  if chain.first() is some(first) { chain_joins_route(all, chain[1..], first.to, to, rest) }
}

proof fn route_exists(all: [Link], route: Route, limit: Int) {
  require is_route(all, route.from, route.links), length_of(route.links) <= limit
  claim has_route(all, route.from, labels_on(route.links), limit)
}

proof fn walk_is_route(
  links: [Link],
  arcs: [Arc],
  walk: [Int],
  from: Node,
  labels: [Int],
  limit: Int,
) {
  require has_all_arcs(links, arcs), is_walk(arcs, walk, from, labels, limit)
  claim has_route(links, from, labels, limit)

  if walk.first() is some(number) {
    arc = arcs[number]
    later = labels[arc.labels.size..]
    walk_is_route(links, arcs, walk[1..], arc.to, later, limit - arc.length)
    prove every chain: Route {
      every rest: Route {
        if arc.is_kept_as(links, chain)
            and is_route(links, arc.to, rest.links)
            and labels_on(rest.links) == later
            and length_of(rest.links) <= limit - arc.length {
          has_route(links, from, labels, limit)
        }
      }
    } by {
      chain_joins_route(links, chain.links, from, arc.to, rest.links)
      route_exists(links, Route { from, links: chain.links + rest.links }, limit)
    }

    prove arc.is_kept_in(links)
    unfold arc.is_kept_in(links)
    unfold has_route(links, arc.to, later, limit - arc.length)
  } else {
    route_exists(links, Route { from, links: [] }, limit)
  }
}

pub proof fn walk_ends(arcs: [Arc], limit: Int) {
  require limit >= 0
  claim has_walk(arcs, finish, [], limit)
}

pub proof fn walk_grows(arcs: [Arc], number: Int, labels: [Int], limit: Int) {
  require 0 <= number < arcs.size,
    has_walk(arcs, arcs[number].to, labels, limit - arcs[number].length)
  claim has_walk(arcs, arcs[number].from, arcs[number].labels + labels, limit)

  arc = arcs[number]
  prove every rest: Walk {
    if is_walk(arcs, rest.arcs, arc.to, labels, limit - arc.length) {
      has_walk(arcs, arc.from, arc.labels + labels, limit)
    }
  } by {
    walk_exists(arcs, Walk { arcs: [number] + rest.arcs }, arc.from, arc.labels + labels, limit)
  }
}

proof fn walk_exists(arcs: [Arc], walk: Walk, from: Node, labels: [Int], limit: Int) {
  require is_walk(arcs, walk.arcs, from, labels, limit)
  claim has_walk(arcs, from, labels, limit)
}

// From a new node, a route has to finish its arc first.
proof fn route_is_walk(net: Network, from: Node, links: [Link], limit: Int) {
  require is_route(net.links, from, links), length_of(links) <= limit

  spec tail = tail_at(net.first_count, net.tails, from)
  claim is_start_of(tail.labels, labels_on(links))
    and has_walk(net.arcs, tail.to, labels_on(links)[tail.labels.size..], limit - tail.length)

  if links.first() is some(first) {
    route_is_walk(net, first.to, links[1..], limit - first.length)
    rest = tail_at(net.first_count, net.tails, first.to)
    later = labels_on(links[1..])[rest.labels.size..]
    whole = Arc {
      from,
      to: rest.to,
      length: first.length + rest.length,
      labels: first.labels() + rest.labels,
    }

    if from < net.first_count {
      prove every number, arc in net.arcs {
        if arc == whole { has_walk(net.arcs, from, labels_on(links), limit) }
      } by {
        walk_grows(net.arcs, number, later, limit)
      }
    }
  }
}

proof fn routes_are_walks(net: Network, labels: [Int], limit: Int) {
  claim has_route(net.links, start, labels, limit) == has_walk(net.arcs, start, labels, limit)

  prove every walk: Walk {
    if is_walk(net.arcs, walk.arcs, start, labels, limit) {
      has_route(net.links, start, labels, limit)
    }
  } by {
    walk_is_route(net.links, net.arcs, walk.arcs, start, labels, limit)
  }

  prove every route: Route {
    if is_route(net.links, start, route.links) and length_of(route.links) <= limit {
      has_walk(net.arcs, start, labels_on(route.links), limit)
    }
  } by {
    route_is_walk(net, start, route.links, limit)
  }
}
