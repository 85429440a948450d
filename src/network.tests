fn sequences(net: Network, limit: Int) -> (List<List<Int>>, Bool) {
  var found = List<List<Int>>()
  has_longer = net.each_sequence(limit, labels => found.push(copy labels))
  (found, has_longer)
}

test "a loop is followed as far as the limit" {
  var net = Network(2)
  net.link(start, start, 1, [7])
  net.link(start, finish, 1, [])
  expect sequences(net, 3) == ([[], [7], [7, 7]], true)
  expect sequences(net, 0) == ([], true)
}

test "a sequence is listed once, and a longer path for it hides nothing" {
  var net = Network(3)
  net.link(start, finish, 9, [4, 5])
  net.link(start, 2, 1, [4])
  net.link(2, finish, 1, [5])
  expect sequences(net, each(2, 9)) == ([[4, 5]], false)
  expect sequences(net, 1) == ([], true)
}

test "loops that lead nowhere cost nothing" {
  var net = Network(3)
  net.link(start, 2, 1, [])
  for label in 0..5 { net.link(2, 2, 1, [label]) }
  expect sequences(net, 1000) == ([], false)
}

type SmallNode = Size where it < 4
data SmallLink { from: SmallNode, to: SmallNode, is_long: Bool, label: Bool? }

test "the sequences are those of all the paths" (links: [SmallLink; 7]) {
  var net = Network(4)
  for link in links {
    labels: List<Int> = if link.label is some(is_one) {
      [if is_one { 1 } else { 0 }]
    } else {
      []
    }

    net.link(link.from, link.to, if link.is_long { 2 } else { 1 }, labels)
  }

  limit = 5
  var expected = Set<List<Int>>(), paths: List<(Node, Int, List<Int>)> = [(start, 0, [])]
  while paths.pop() is some((node, length, labels)) {
    if node == finish { expected.add(labels) }
    for link in net.links.filter(link => link.from == node and length + link.length <= limit) {
      more: List<Int> = if link.label is some(label) { [label] } else { [] }
      paths.push((link.to, length + link.length, labels + more))
    }
  }

  (found, has_longer) = sequences(net, limit)
  expect found == expected.keys().sorted()

  // If there is a longer sequence, a few more links are enough to reach it.
  expect has_longer == (sequences(net, limit + 8).0 != found or sequences(net, 30).0 != found)
}

// Each of many first labels may end the sequence, or be followed by any of as many others that the
// limit hides. Those come at once, or after a link with no label, as a part follows its letters.
// This times out if they are looked at for each first label.
test "what the limit hides isn't tried again for each sequence that's shown" {
  count = 50_000
  (is_label_last, is_end_first, is_hidden_late) =
    (each(false, true), each(false, true), each(false, true))
  var net = Network(3 + count)
  if is_end_first { net.link(2, finish, 1, []) }
  for label in 0..count {
    net.link(start, 2, 1, [label])
    (near, far): (List<Int>, List<Int>) = if is_label_last { ([], [label]) } else { ([label], []) }
    net.link(2, 3 + label, if is_hidden_late { 0 } else { 2 }, near)
    net.link(3 + label, finish, if is_hidden_late { 2 } else { 0 }, far)
  }

  if not is_end_first { net.link(2, finish, 1, []) }
  expect sequences(net, 2) == (List.filled_by<List<Int>>(count, label => [label]), true)
}
