import random

fn sequences(net: SwapNetwork, limit: Int) -> List<(Int, List<Int>)> {
  var found = List<(Int, List<Int>)>()
  net.each_sequence(limit, ranked => found.push((ranked.swaps, ranked.labels)))
  found
}

test "a sequence is listed once, with the fewest swaps of its paths within the limit" {
  var net = SwapNetwork(3)
  net.link(start, 2, Cost { swaps: 0, length: 5 }, [4, 5])
  net.link(start, 2, Cost { swaps: 3, length: 1 }, [4, 5])
  net.link(2, finish, Cost { swaps: 0, length: 3 }, [])
  net.link(2, finish, Cost { swaps: 1, length: 1 }, [])
  net.link(start, finish, Cost { swaps: 2, length: 2 }, [9])
  expect sequences(net, 8) == [(0, [4, 5]), (2, [9])]
  expect sequences(net, 6) == [(1, [4, 5]), (2, [9])]
  expect sequences(net, 4) == [(2, [9]), (3, [4, 5])]
  expect sequences(net, 2) == [(2, [9]), (4, [4, 5])]
  expect sequences(net, 1).is_empty()
}

test "the first sequence is found at once, though 2^60 others come before it in a dictionary" {
  var net = SwapNetwork(2), last = start
  for _ in 0..60 {
    next = net.add_node()
    for label in 0..3 {
      net.link(last, next, Cost { swaps: 3 - label, length: 1 }, [label])
    }

    last = next
  }

  net.link(last, finish, Cost {}, [])
  expect net.first_sequence(60) == Ranked { swaps: 60, labels: List.filled(60, 2) }
  expect net.first_sequence(59) is none
}

test "the sequences are those of all the paths" (seed: Int) {
  var rng = random.new(seed), net = SwapNetwork(4), links = List<(Node, Node, Cost, List<Int>)>()
  for _ in 0..10 {
    (from, to) = (Node(rng.below(4)), Node(rng.below(4)))
    cost = Cost { swaps: rng.below(3), length: rng.below(3) + if from < to { 0 } else { 1 } }
    labels: List<Int> = List.filled_by(rng.below(3), _ => rng.below(2))
    net.link(from, to, cost, labels)
    links.push((from, to, cost, labels))
  }

  limit = rng.below(5)
  var fewest = Map<List<Int>, Int>(), paths: List<(Node, Cost, List<Int>)> = [(start, Cost {}, [])]
  while paths.pop() is some((node, so_far, labels)) {
    if node == finish {
      fewest[labels] = min(so_far.swaps, fewest.get(labels) else so_far.swaps)
    }

    for (from, to, cost, more) in links {
      total = Cost { swaps: so_far.swaps + cost.swaps, length: so_far.length + cost.length }
      if from == node and total.length <= limit { paths.push((to, total, labels + more)) }
    }
  }

  expect sequences(net, limit) == fewest.map((labels, swaps) => (swaps, labels)).sorted()
}
