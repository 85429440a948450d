// What a two-level rule means.
import bitset { BitSet }
import ./contexts { Contexts, Progress }
import ./pairs { PairId, Pairs }

// `restricts`: the rule's pairs are found only in its contexts.
// `forces`: in its contexts, their underlying letters are written in no other way.
// `forbids`: they're never found in its contexts.
pub table Operator | sign: Str | restricts: Bool | forces: Bool | forbids: Bool {
  only             | "=>"      | true            | false        | false
  always           | "<="      | false           | true         | false
  exactly          | "<=>"     | true            | true         | false
  prohibited       | "/<="     | false           | false        | true
}

pub type Rule {
  pub readonly name: Text,
  pub readonly line: Int,
  pub readonly contexts: Contexts,
  pub readonly center: BitSet,  // the pairs before the operator
  pub readonly operator: Operator,
  banned: BitSet,  // the pairs that mustn't be found in a context
  forced_insertions: BitSet,
}

pub type Fault = outside_context | banned_in_context | missing_insertion

// `column` is the offending pair's index, or that of the pair that a missing letter should precede.
pub data Violation { column: Size, fault: Fault }

pub fn Rule.new(
  name: Str,
  line: Int,
  center: BitSet,
  operator: Operator,
  all: [contexts.Context],
  possible: Pairs,
) -> Rule {
  unders = center.list().map(id => possible.all[id].under)
  var banned = BitSet()
  for id, pair in possible.all {
    is_banned = if center.has(id) {
      operator.forbids
    } else {
      operator.forces and unders.has(pair.under)
    }

    if is_banned { banned.add(id) }
  }

  forced_insertions =
    BitSet.of(possible.with_under(:nothing).filter(id => operator.forces and center.has(id)))
  Rule { name, line, contexts: Contexts(all), center, operator, banned, forced_insertions }
}

// The two differ at most in their names and lines.
pub spec fn Rule.says_the_same_as(self, other: Rule) -> Bool {
  identical(self, Rule { ..other, name: @name, line: @line })
}

pub fn Rule.needs_context(self, pair: PairId) -> Bool { @operator.restricts and @center.has(pair) }

pub fn Rule.bans_in_context(self, pair: PairId) -> Bool { @banned.has(pair) }

// A rule that forces an insertion is broken by any gap where its context holds, unless the pair on
// one side of that gap is the insertion. This says whether a pair is such an excuse.
pub fn Rule.excuses_gap(self, pair: PairId) -> Bool {
  @forced_insertions.is_empty() or @forced_insertions.has(pair)
}

// Finds the places where a whole word breaks the rule. The row includes both of its edges.
pub fn Rule.violations(self, row: [PairId]) -> List<Violation> {
  var found = List<Violation>(), left = @contexts.left_at_start()
  for column in 1..row.size {
    if @fault_at(row, column, left) is some(fault) { found.push(Violation { column, fault }) }
    left = @contexts.read_left(left, row[column])
  }

  found
}

fn Rule.fault_at(self, row: [PairId], column: Size, left: Progress) -> Fault? {
  pair = row[column]
  is_bare_gap = not @excuses_gap(row[column - 1]) and not @excuses_gap(pair)
  if is_bare_gap and @contexts.hold(left, row[column..]) { return :missing_insertion }
  following = row[column + 1..]
  if @needs_context(pair) and not @contexts.hold(left, following) { return :outside_context }
  if @bans_in_context(pair) and @contexts.hold(left, following) { return :banned_in_context }
  none
}
