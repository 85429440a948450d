const a = 2
const b = 3

fn one(pair: PairId) -> Pattern { :one(BitSet.of([pair])) }

fn holds(all: [Context], before: [PairId], following: [PairId]) -> Bool {
  compiled = Contexts(all)
  var left = compiled.left_at_start()
  for pair in before { left = compiled.read_left(left, pair) }
  compiled.hold(left, following)
}

test "a left side has to end at the place, and a right side has to begin there" {
  all = [Context { left: :sequence([one(a), :repeated(one(b))]), right: one(a) }]
  expect holds(all, [b, a], [a, b]) and holds(all, [a, b, b], [a])
  expect not holds(all, [b, b], [a]) and not holds(all, [a], [b, a]) and not holds(all, [a], [])
}

test "the sides of different contexts aren't mixed" {
  all = [Context { left: one(a), right: one(a) }, Context { left: one(b), right: one(b) }]
  expect holds(all, [a], [a]) and holds(all, [b], [b])
  expect not holds(all, [a], [b]) and not holds(all, [b], [a])
}

test "a left side can name the start of the word" {
  all = [Context { left: one(pairs.edge), right: :sequence([]) }]
  expect holds(all, [], []) and not holds(all, [a], [])
}

test "repeating what may be empty doesn't loop" {
  maybe_b: Pattern = :choice([one(b), :sequence([])])
  all = [Context { left: :sequence([]), right: :sequence([:repeated(maybe_b), one(a)]) }]
  expect holds(all, [], [b, b, a]) and not holds(all, [], [b, b])
}
