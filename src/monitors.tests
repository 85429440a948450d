import ./grammar { Grammar }
import ./rules { Operator }

fn with_rule(rule: Str) -> Grammar {
  grammar.read("letters a b\npairs a:b 0:a 0:b\nstart end\nrule tried\n  {rule}")
}

fn is_broken(edit monitors: Monitors, row: [PairId]) -> Bool {
  var standing = monitors.start()
  for pair in row[1..] { standing = monitors.advance(standing, pair) else return true }
  false
}

// Every row of up to `length` pairs, between two edges.
fn all_rows(pair_count: Int, length: Int) -> List<List<PairId>> {
  var rows: List<List<PairId>> = [[]], at = 0
  while rows[at].size < length {
    for pair in 1..pair_count { rows.push(rows[at] + [Size(pair)]) }
    at += 1
  }

  rows.map(row => [pairs.edge] + row + [pairs.edge])
}

test "a monitor agrees with looking at the whole word, for every short word" {
  center = each("a:b", "0:a", "a:b 0:b")
  context =
    each("_", "# _", "_ # a", "b _ b", "_ ?* b #", "a: _ ; _ (+) :a :a", "a :a* _ \\a* b ; b _ #")
  loaded = with_rule("{center} {each(Operator.all).sign} {context}")
  var monitors = Monitors(loaded.rules, loaded.pairs.all.size)
  for row in all_rows(loaded.pairs.all.size, 4) {
    expect (row, is_broken(edit monitors, row))
      == (row, not loaded.rules[0].violations(row).is_empty())
  }
}

test "pairs for different underlying letters mean the same in one rule as in two" {
  (one, other) = each(("a:b", "0:a"), ("b:b", "0:a 0:b"), ("a:b", "b:b"))
  rest = "{each(Operator.all).sign} {each("# _", "a: _", "_ :b", "b _ ? ; _ + a")}"
  together = with_rule("{one} {other} {rest}")
  apart = with_rule("{one} {rest}\nrule other\n  {other} {rest}")
  count = together.pairs.all.size
  var as_one = Monitors(together.rules, count), as_two = Monitors(apart.rules, count)
  for row in all_rows(count, 4) {
    expect (row, is_broken(edit as_one, row)) == (row, is_broken(edit as_two, row))
  }
}

test "a context with billions of states costs only those that are reached" {
  loaded = with_rule("a:b <=> _ {"? ".repeat(40)} b")
  var monitors = Monitors(loaded.rules, loaded.pairs.all.size)
  (a, b): (PairId, PairId) = (2, 3)
  expect is_broken(edit monitors, [pairs.edge] + List.filled(41, a) + [b, pairs.edge])
  expect not is_broken(edit monitors, [pairs.edge] + List.filled(40, a) + [b, pairs.edge])
}
