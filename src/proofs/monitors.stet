// Why the monitors, with their numbered states and their memory, let through just the words that
// each rule accepts by itself.
part of monitors

spec fn is_outcome(
  rule: Rule,
  states: [State],
  from: Int,
  pair: PairId,
  treatment: Treatment,
  to: StateId?,
) -> Bool {
  if not (0 <= from < states.size) { return false }
  next = next_state(rule, states[from], pair, treatment)
  if to is some(id) { id < states.size and next == states[id] } else { next is none }
}

spec fn is_right(
  outcome: Outcome,
  rule: Rule,
  states: [State],
  pair_count: Size,
  slot: Int,
) -> Bool {
  if outcome is :not_worked_out { return true }
  treatment: Treatment = if slot % 2 == 0 { :judged } else { :let_off }
  to: StateId? = if outcome is :state(id) { id } else { none }
  slot >= 0
    and pair_count > 0
    and is_outcome(rule, states, slot / 2 / pair_count, slot / 2 % pair_count, treatment, to)
}

spec fn Monitor.leads(
  self,
  from: StateId,
  pair: PairId,
  treatment: Treatment,
  to: StateId?,
) -> Bool {
  is_outcome(@rule, @states, from, pair, treatment, to)
}

// A state keeps its number for good.
spec fn Monitor.extends(self, earlier: Monitor) -> Bool {
  identical(@rule, earlier.rule)
    and @pair_count == earlier.pair_count
    and earlier.states.size <= @states.size
    and every id, state in earlier.states { @states[id] == state }
}

spec fn are_monitors_of(all: [Monitor], watched: [Rule]) -> Bool {
  all.size == watched.size and every index, monitor in all {
    identical(monitor.rule, watched[index])
      and monitor.states.first() == first_state(watched[index])
  }
}

// A state for each rule.
pub spec data States { all: List<State> }

// The standing has the numbers of these states.
pub spec fn Monitors.means(self, standing: Standing, states: States) -> Bool {
  standing.size == @all.size
    and states.all.size == @all.size
    and every index, monitor in @all { monitor.states.get(standing[index]) == states.all[index] }
}

pub spec fn Monitors.agrees(self, standing: Standing?, states: States?) -> Bool {
  if standing is some(ids) { states is some(meant) and @means(ids, meant) } else { states is none }
}

pub spec fn Monitors.extends(self, earlier: Monitors) -> Bool {
  identical(@rules, earlier.rules) and every standing: Standing {
    every states: States {
      if earlier.means(standing, states) { @means(standing, states) }
    }
  }
}

pub proof fn has_one_meaning(all: Monitors, standing: Standing, one: States, other: States) {
  require all.means(standing, one), all.means(standing, other)
  claim one == other
}

pub spec fn first_states(all: [Rule]) -> States {
  States { all: all.map(rule => first_state(rule)) }
}

pub spec fn next_states(all: [Rule], states: States, pair: PairId) -> States? {
  opaque

  claim match result {
    some(next) => states.all.size == all.size
      and next.all.size == all.size
      and every index, rule in all {
        next_state(rule, states.all[index], pair, :judged) == next.all[index]
      }
    none => states.all.size != all.size
      or any index, rule in all { next_state(rule, states.all[index], pair, :judged) is none }
  }

  if states.all.size != all.size { return none }
  var next: List<State> = []
  for index, rule in all {
    state = next_state(rule, states.all[index], pair, :judged) else return none
    next = next + [state]
  }

  States { all: next }
}

pub spec fn all_keep(all: [Rule], states: States, row: [PairId]) -> Bool {
  pair = row.first() else return true
  next_states(all, states, pair) is some(next) and all_keep(all, next, row[1..])
}

proof fn each_rule_keeps(all: [Rule], states: States, row: [PairId]) {
  require states.all.size == all.size
  decreases row.size
  claim all_keep(all, states, row)
    == every index, rule in all { keeps(rule, states.all[index], row) }

  if row.first() is some(pair) and next_states(all, states, pair) is some(next) {
    each_rule_keeps(all, next, row[1..])
  }
}

// Running all the rules at once is the same as asking each of them.
pub proof fn rules_are_independent(all: [Rule], row: [PairId]) {
  claim all_keep(all, first_states(all), row) == every rule in all { accepts(rule, row) }

  each_rule_keeps(all, first_states(all), row)
}

proof fn same_rule_keeps(rule: Rule, other: Rule, state: State, row: [PairId]) {
  require rule.says_the_same_as(other)
  decreases row.size
  claim keeps(rule, state, row) == keeps(other, state, row)

  if row.first() is some(pair) {
    if next_state(rule, state, pair, :judged) is some(next) {
      same_rule_keeps(rule, other, next, row[1..])
    }
  }
}

// A rule's name and line have no bearing on what it accepts.
pub proof fn same_rule_accepts(rule: Rule, other: Rule, row: [PairId]) {
  require rule.says_the_same_as(other)
  claim accepts(rule, row) == accepts(other, row)

  same_rule_keeps(rule, other, first_state(rule), row)
}
