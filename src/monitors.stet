// Enforces all the rules at once, a pair at a time, so that a search can drop an attempt as soon as
// it goes wrong.
//
// Each rule has a deterministic automaton of its own. Its states are only worked out as words reach
// them, since a rule with a long context can have far too many to list.
part proofs/monitors

import ./contexts { Progress, has_matched }
import ./pairs { PairId }
import ./rules { Rule }

// All that one rule needs to remember about the pairs so far.
pub type State {
  left: Progress,
  required: List<Progress>,  // each of these right sides has yet to match
  forbidden: Progress,       // none of these may ever match
  is_gap_excused: Bool,      // by the last pair
}

fn first_state(rule: Rule) -> State {
  State {
    left: rule.contexts.left_at_start(),
    required: [],
    forbidden: [],
    is_gap_excused: rule.excuses_gap(pairs.edge),
  }
}

// A pair that's let off can't break a rule itself, but is still a context for the pairs around it.
pub type Treatment = judged | let_off

// Returns none if the rule is now broken, whatever follows.
fn next_state(rule: Rule, state: State, pair: PairId, treatment: Treatment) -> State? {
  starting: Progress = if treatment is :judged { rule.contexts.start_right(state.left) } else { [] }

  // A gap's right side begins with this pair, and the pair's own begins after it.
  is_gap_excused = rule.excuses_gap(pair)
  var before = copy state.forbidden
  if not state.is_gap_excused and not is_gap_excused { before.extend(starting) }
  var forbidden = rule.contexts.read_right(before, pair)
  if rule.bans_in_context(pair) { forbidden.extend(starting) }
  if has_matched(before) or has_matched(forbidden) { return none }

  var required = state.required.map(right => rule.contexts.read_right(right, pair))
  if treatment is :judged and rule.needs_context(pair) { required.push(starting) }
  required.retain(right => not has_matched(right))
  if required.any(right => right.is_empty() or pair == pairs.edge) { return none }

  forbidden.sort()
  forbidden.dedup()
  required.sort()
  required.dedup()
  State { left: rule.contexts.read_left(state.left, pair), required, forbidden, is_gap_excused }
}

// The rule's automaton gets from this state to the end of the row.
spec fn keeps(rule: Rule, state: State, row: [PairId]) -> Bool {
  pair = row.first() else return true
  next_state(rule, state, pair, :judged) is some(next) and keeps(rule, next, row[1..])
}

// One rule, by itself, lets a word through. The row has the word's last edge, but not its first.
pub spec fn accepts(rule: Rule, row: [PairId]) -> Bool { keeps(rule, first_state(rule), row) }

// The number of a rule's state. Its first state is 0.
pub type StateId = u32

type Outcome = not_worked_out | broken | state(StateId)

type Monitor {
  rule: Rule,
  pair_count: Size,
  states: List<State> = [],
  ids: Map<State, StateId> = Map(),
  outcomes: List<Outcome> = [],  // by state, then pair, then treatment
}
  claim @outcomes.size == @states.size * @pair_count * 2
  claim every state, id in @ids { @states.get(id) == state }
  // What's remembered is what `next_state` would say.
  claim every slot, outcome in @outcomes { is_right(outcome, @rule, @states, @pair_count, slot) }

fn Monitor.new(rule: Rule, pair_count: Size) -> Monitor {
  claim identical(result.rule, rule) and result.states == [first_state(rule)]

  var monitor = Monitor { rule, pair_count }
  _ = monitor.id_of(first_state(rule))
  monitor
}

fn Monitor.id_of(edit self, state: State) -> StateId {
  claim @states.get(result) == state and @extends(old self)
  claim @states == old @states or @states == old @states + [state]

  if @ids.get(state) is some(known) { return known }
  id = StateId(@states.size)
  @states.push(state)
  @ids[state] = id
  @outcomes.grow_by(@pair_count * Treatment.all.size, :not_worked_out)
  id
}

fn Monitor.advance(edit self, from: StateId, pair: PairId, treatment: Treatment) -> StateId? {
  require pair < @pair_count
  claim @extends(old self) and @leads(from, pair, treatment, result)

  slot = (Int(from) * @pair_count + pair) * Treatment.all.size + Int(treatment)
  if @outcomes[slot] is :not_worked_out {
    next = next_state(@rule, @states[from], pair, treatment)
    outcome: Outcome = if next is some(state) { :state(@id_of(state)) } else { :broken }
    @outcomes[slot] = outcome
  }

  if @outcomes[slot] is :state(to) { to } else { none }
}

// Where an attempt stands with each rule.
pub type Standing = List<StateId>

pub type Monitors { all: List<Monitor>, pub readonly rules: ProofOnly<List<Rule>> }
  claim are_monitors_of(@all, @rules)

pub fn Monitors.new(all: [Rule], pair_count: Size) -> Monitors {
  claim identical(result.rules, all)

  Monitors { all: all.map(rule => Monitor(rule, pair_count)), rules: proof_only(all) }
}

// The standing after the word's first edge. Its last edge is passed to `advance`, as any pair is.
pub fn Monitors.start(self) -> Standing {
  claim @means(result, first_states(@rules))

  List.filled(@all.size, StateId(0))
}

// Returns none if any rule is now broken.
pub fn Monitors.advance(
  edit self,
  standing: Standing,
  pair: PairId,
  treatment: Treatment = :judged,
) -> Standing? {
  claim @extends(old self)
  claim every before: States {
    if treatment is :judged and (old self).means(standing, before) {
      @agrees(result, next_states(@rules, before, pair))
    }
  }

  var next = copy standing
  for index, edit id in next {
    invariant every done in 0..index {
      done < @all.size and @all[done].leads(standing[done], pair, treatment, next[done])
    }

    id = try @all[index].advance(id, pair, treatment)
  }

  next
}
