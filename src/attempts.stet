// Finds the attempt that came nearest to being a reading, and the rules that blocked it.
import ./lattice { Move, Step }
import ./lexicon { PartId }
import ./monitors { Monitors, Standing }
import ./network
import ./outline { Outline }
import ./pairs { PairId }
import ./rules { Rule, Violation }

// Nearer attempts have lower scores: first the number of places where a rule is broken, and then
// the length. Both add up along the word, so the nearest attempt is a shortest path. Counting the
// different rules that are broken would mean searching every subset of the rules.
pub type Score = (u32, u32)

// `row` includes both of the word's edges.
pub data Attempt { parts: List<PartId>, row: List<PairId>, score: Score }

// `rule` is an index into the grammar's rules.
pub data Blockage { rule: Size, violation: Violation }

// A search meets the same few standings at many nodes, so it knows them by number.
type StandingId = u32

// A rule may only turn out to be broken at a pair when more of the word has been read. So each pair
// is tried twice: judged, for nothing, and let off, for one place.
data Ways { judged: StandingId?, let_off: StandingId? = none }

type Standings {
  ids: Map<Standing, StandingId> = Map(),
  ways: List<List<Ways?>> = [],  // by standing and then pair, once they've been worked out
}

fn Standings.id_of(edit self, standing: Standing) -> StandingId {
  id = @ids.get_or_insert(standing, StandingId(@ids.size))
  @ways.grow_to(@ids.size, [])
  id
}

fn Standings.ways_past(edit self, step: Step, before: StandingId, edit rules: Monitors) -> Ways {
  :pair(pair) = step else return Ways { judged: before }
  @ways[before].grow_to(pair + 1, none)
  if @ways[before][pair] is some(known) { return known }
  judged = rules.advance(@ids.key_at(before), pair, :judged).map(next => @id_of(next))
  let_off = rules.advance(@ids.key_at(before), pair, :let_off).map(next => @id_of(next))
  ways = Ways { judged, let_off: if let_off == judged { none } else { let_off } }
  @ways[before][pair] = ways
  ways
}

// A partial attempt. It extends the trail `previous`, by the move at position `exit` from there.
data Trail { node: u32, standing: StandingId, score: Score, previous: u32 = 0, exit: u32 = 0 }

// The trails that have been found. Their order settles ties, and it follows the word list and the
// pairs, and never the rules. There are few different scores, so each has a queue of its own.
type Search {
  trails: List<Trail> = [],
  best: Map<(u32, StandingId), Score> = Map(),
  queues: Map<Score, Deque<Size>> = Map(),
  scores: Heap<Score> = Heap(),
}

// A trail is dropped unless it's nearer than those that got to the same node and standing before.
fn Search.add(edit self, trail: Trail) {
  count = @best.size
  best = @best.position_or_insert((trail.node, trail.standing), trail.score)
  if best < count and @best.value_at(best) <= trail.score { return }
  @best.value_at(best) = trail.score

  edit queue = @queues.get_or_insert_by(trail.score, () => {
    @scores.push(trail.score, (a, b) => a < b)
    Deque()
  })

  queue.push_back(@trails.size)
  @trails.push(trail)
}

fn Search.next(edit self) -> Size? {
  while copy @scores.peek() is some(score) {
    if @queues[score].pop_front() is some(index) { return index }
    @scores.pop((a, b) => a < b)
    @queues.swap_remove(score)
  }

  none
}

// `moves_from` has the moves that the outline was made from. Returns none if it has no way to its
// finish.
pub fn nearest<Place: Copy + Owned>(
  all: Outline<Place>,
  edit rules: Monitors,
  moves_from: fn(Place) -> List<Move<Place>>,
) -> Attempt? {
  can_finish = all.graph.reversed().reached([network.finish])
  var search = Search {}, standings = Standings {}
  search.add(Trail {
    node: u32(network.start),
    standing: standings.id_of(rules.start()),
    score: (0, 0),
  })

  while search.next() is some(previous) {
    Trail { node, standing: before, score: (places, length), .. } = copy search.trails[previous]
    if node == network.finish { return retrace(search.trails, previous, all, moves_from) }
    steps = all.steps_from(node)
    for exit, to in all.graph.successors(node) {
      if not can_finish[to] { continue }
      ways = standings.ways_past(steps[exit], before, edit rules)
      for cost, way in [ways.judged, ways.let_off] {
        standing = way else continue
        score = (places + u32(cost), length + steps[exit].length())
        search.add(Trail { node: to, standing, score, previous: u32(previous), exit: u32(exit) })
      }
    }
  }

  none
}

fn retrace<Place: Copy + Owned>(
  trails: [Trail],
  last: Size,
  all: Outline<Place>,
  moves_from: fn(Place) -> List<Move<Place>>,
) -> Attempt {
  var exits = List<Size>(), at = last
  while at != 0 {
    exits.push(trails[at].exit)
    at = trails[at].previous
  }

  var attempt = Attempt { parts: [], row: [pairs.edge], score: trails[last].score }
  for step in all.replay(exits.reversed(), moves_from) {
    match step {
      :pair(pair) => attempt.row.push(pair)
      :part(part) => attempt.parts.push(part)
      :pass => {}
    }
  }

  attempt
}

// Every place where the attempt breaks a rule, from left to right.
pub fn Attempt.blockages(self, all: [Rule]) -> List<Blockage> {
  var found = List<Blockage>()
  for index, rule in all {
    for violation in rule.violations(@row) { found.push(Blockage { rule: index, violation }) }
  }

  places = Set.of(found.map(blockage => blockage.violation.column))
  if places.size != @score.0 { panic("the monitors and the rules agree on what's broken") }
  found.sorted_by(blockage => blockage.violation.column)
}
