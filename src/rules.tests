import ./alphabet { Alphabet }
import ./contexts { Context }
import ./pairs { Pair }

// Each pair is named by one character: a is a:a, b is b:b, c is a:b, d is 0:a and e is 0:b.
const names = "#+abdec"

fn ids_of(row: Str) -> List<PairId> {
  row.bytes.map(name => names.find(name) else panic("no such pair"))
}

// Applies a rule whose context is between two b's.
fn violation(center: Str, operator: Operator, row: Str) -> Violation? {
  var letters = Alphabet.new()
  for letter in ["a", "b"] { letters.add(letter, false) }
  possible = Pairs(letters, [
    Pair { under: :letter(0), written: 1 },
    Pair { under: :nothing, written: 0 },
    Pair { under: :nothing, written: 1 },
  ])
  b: contexts.Pattern = :one(BitSet.of(ids_of("b")))
  context = Context { left: b, right: b }
  rule = Rule("", 1, BitSet.of(ids_of(center)), operator, [context], possible)
  found = rule.violations(ids_of(row))
  expect found.size <= 1
  found.first()
}

test "each operator, with its pair and another, in and out of context" {
  rows = ["#bcb#", "#bab#", "#bca#", "#baa#"]
  banned = Violation { column: 2, fault: :banned_in_context }
  outside = Violation { column: 2, fault: :outside_context }
  expect rows.map(row => violation("c", :only, row)) == [none, none, outside, none]
  expect rows.map(row => violation("c", :always, row)) == [none, banned, none, none]
  expect rows.map(row => violation("c", :exactly, row)) == [none, banned, outside, none]
  expect rows.map(row => violation("c", :prohibited, row)) == [banned, none, none, none]
}

test "a forced insertion can't be left out or replaced" {
  expect violation("d", :exactly, "#bdb#") is none
  expect violation("d", :exactly, "#abb#") == Violation { column: 3, fault: :missing_insertion }
  expect violation("d", :exactly, "#beb#") == Violation { column: 2, fault: :banned_in_context }
  expect violation("d", :only, "#bb#") is none
}
