// Finds the attempt that came nearest to being a reading, and the rules that blocked it.
import graph
import ./lattice { Lattice, Step }
import ./lexicon { PartId }
import ./monitors { Monitors, Standing }
import ./network { Node }
import ./pairs { PairId }
import ./rules { Rule, Violation }

// Nearer attempts have lower scores: first the number of places where a rule is broken, and then
// the length. Both add up along the word, so the nearest attempt is a shortest path. Counting the
// different rules that are broken would mean searching every subset of the rules.
pub type Score = (Int, Int)

// `row` includes both of the word's edges.
pub data Attempt { parts: List<PartId>, row: List<PairId>, score: Score }

// `rule` is an index into the grammar's rules.
pub data Blockage { rule: Size, violation: Violation }

// The last step of a partial attempt, and the index of the trail that it extends.
data Trail { node: Node, standing: Standing, score: Score, step: Step, previous: Size? }

// The trails that have been found. Their order settles ties, and it follows the word list and the
// pairs, and never the rules.
type Search { trails: List<Trail> = [], queue: Heap<(Score, Size)> = Heap() }

fn Search.add(edit self, take trail: Trail) {
  @queue.push((trail.score, @trails.size), (a, b) => a < b)
  @trails.push(trail)
}

fn Search.next(edit self) -> Size? { (try @queue.pop((a, b) => a < b)).1 }

// `all` has to be explored with no rules. Returns none if it has no way to its finish.
pub fn nearest<Place>(all: Lattice<Place>, edit monitored: Monitors) -> Attempt? {
  exits = useful_exits(all)
  var search = Search {}, visited = Set<(Node, Standing)>()
  search.add(Trail {
    node: network.start,
    standing: monitored.start(),
    score: (0, 0),
    step: :pair(pairs.edge),
    previous: none,
  })

  while search.next() is some(index) {
    Trail { node, standing: before, score: (places, length), .. } = copy search.trails[index]
    if node == network.finish { return retrace(search.trails, index) }
    if not visited.add((node, before)) { continue }
    for edge in exits[node] {
      for (standing, cost) in ways_past(edge.step, before, edit monitored) {
        score = (places + cost, length + edge.step.length())
        search.add(Trail { node: edge.to, standing, score, step: edge.step, previous: index })
      }
    }
  }

  none
}

// A rule may only turn out to be broken at a pair when more of the word has been read. So each pair
// is tried twice: judged, for nothing, and let off, for one place.
fn ways_past(step: Step, before: Standing, edit monitored: Monitors) -> List<(Standing, Int)> {
  :pair(pair) = step else return [(before, 0)]
  judged = monitored.advance(before, pair, :judged)
  let_off = monitored.advance(before, pair, :let_off)
  var ways = List<(Standing, Int)>()
  if judged is some(standing) { ways.push((standing, 0)) }
  if let_off is some(standing) and let_off != judged { ways.push((standing, 1)) }
  ways
}

// For each node, the edges from it that can lead to the finish.
fn useful_exits<Place>(all: Lattice<Place>) -> List<List<lattice.Edge>> {
  backward = graph.Graph.from_edges(
    all.positions.size,
    all.edges.map(edge => (Int(edge.to), Int(edge.from))),
  ) else panic("edges join nodes of the lattice")
  can_finish = backward.reached([network.finish])
  var exits = List.filled(all.positions.size, List<lattice.Edge>())
  for edge in all.edges {
    if can_finish[edge.to] { exits[edge.from].push(edge) }
  }

  exits
}

fn retrace(trails: [Trail], last: Size) -> Attempt {
  var attempt = Attempt { parts: [], row: [], score: trails[last].score }, at: Size? = last
  while at is some(index) {
    match trails[index].step {
      :pair(pair) => attempt.row.push(pair)
      :part(part) => attempt.parts.push(part)
      :pass => {}
    }

    at = trails[index].previous
  }

  attempt.row.reverse()
  attempt.parts.reverse()
  attempt
}

// Every place where the attempt breaks a rule, from left to right.
pub fn Attempt.blockages(self, all: [Rule]) -> List<Blockage> {
  var found = List<Blockage>()
  for index, rule in all {
    for violation in rule.violations(@row) { found.push(Blockage { rule: index, violation }) }
  }

  places = Set.of(found.map(blockage => blockage.violation.column))
  if places.size != @score.0 { panic("the monitors and the rules agree on what's broken") }
  found.sorted_by(blockage => blockage.violation.column)
}
