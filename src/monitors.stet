// Enforces all the rules at once, a pair at a time, so that a search can drop an attempt as soon as
// it goes wrong.
//
// Each rule has a deterministic automaton of its own. Its states are only worked out as words reach
// them, since a rule with a long context can have far too many to list.
import ./contexts { Progress, has_matched }
import ./pairs { PairId }
import ./rules { Rule }

// All that one rule needs to remember about the pairs so far.
data State {
  left: Progress,
  required: List<Progress>,  // each of these right sides has yet to match
  forbidden: Progress,       // none of these may ever match
  is_gap_excused: Bool,      // by the last pair
}

fn first_state(rule: Rule) -> State {
  State {
    left: rule.contexts.left_at_start(),
    required: [],
    forbidden: [],
    is_gap_excused: rule.excuses_gap(pairs.edge),
  }
}

// Returns none if the rule is now broken, whatever follows.
fn next_state(rule: Rule, state: State, pair: PairId) -> State? {
  starting = rule.contexts.start_right(state.left)

  // A gap's right side begins with this pair, and the pair's own begins after it.
  is_gap_excused = rule.excuses_gap(pair)
  var before = copy state.forbidden
  if not state.is_gap_excused and not is_gap_excused { before.extend(starting) }
  var forbidden = rule.contexts.read_right(before, pair)
  if rule.bans_in_context(pair) { forbidden.extend(starting) }
  if has_matched(before) or has_matched(forbidden) { return none }

  var required = state.required.map(right => rule.contexts.read_right(right, pair))
  if rule.needs_context(pair) { required.push(starting) }
  required.retain(right => not has_matched(right))
  if required.any(right => right.is_empty() or pair == pairs.edge) { return none }

  forbidden.sort()
  forbidden.dedup()
  required.sort()
  required.dedup()
  State { left: rule.contexts.read_left(state.left, pair), required, forbidden, is_gap_excused }
}

// The number of a rule's state. A rule that's broken stays broken.
pub type StateId = u32

const broken: StateId = 0
const first: StateId = 1

type Monitor {
  rule: Rule,
  pair_count: Size,
  states: List<State?> = [],  // none for `broken`
  ids: Map<State?, StateId> = Map(),
  moves: List<StateId?> = [],  // a row for each state, with none for what isn't worked out yet
}

fn Monitor.new(rule: Rule, pair_count: Size) -> Monitor {
  var monitor = Monitor { rule, pair_count }
  _ = monitor.id_of(none)
  _ = monitor.id_of(first_state(rule))
  monitor
}

fn Monitor.id_of(edit self, state: State?) -> StateId {
  if @ids.get(state) is some(known) { return known }
  id = StateId(@states.size)
  @states.push(state)
  @ids[state] = id
  @moves.grow_by(@pair_count, none)
  id
}

fn Monitor.advance(edit self, from: StateId, pair: PairId) -> StateId {
  slot = Int(from) * @pair_count + pair
  if @moves[slot] is some(known) { return known }
  next: State? = if @states[from] is some(state) { next_state(@rule, state, pair) } else { none }
  to = @id_of(next)
  @moves[slot] = to
  to
}

// Where an attempt stands with each rule.
pub type Standing = List<StateId>

pub type Monitors { all: List<Monitor> }

pub fn Monitors.new(all: [Rule], pair_count: Size) -> Monitors {
  Monitors { all: all.map(rule => Monitor(rule, pair_count)) }
}

pub fn Monitors.without_rules() -> Monitors { Monitors { all: [] } }

// The standing after the word's first edge. Its last edge is passed to `advance`, as any pair is.
pub fn Monitors.start(self) -> Standing { List.filled(@all.size, first) }

pub fn Monitors.advance(edit self, standing: Standing, pair: PairId) -> Standing {
  var next = copy standing
  for index, edit id in next { id = @all[index].advance(id, pair) }
  next
}

pub fn broken_count(standing: Standing) -> Size { standing.count(id => id == broken) }
