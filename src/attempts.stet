// Finds the attempt that came nearest to being a reading, and the rules that blocked it.
import graph
import ./lattice { Lattice, Step }
import ./lexicon { PartId }
import ./monitors { Monitors, Standing, broken_count }
import ./network { Node }
import ./pairs { PairId }
import ./rules { Rule, Violation }

// Nearer attempts have lower scores: first the number of rules broken, and then the length.
pub type Score = (Int, Int)

// `row` includes both of the word's edges.
pub data Attempt { parts: List<PartId>, row: List<PairId>, score: Score }

// `rule` is an index into the grammar's rules.
pub data Blockage { rule: Size, violation: Violation }

// The last step of a partial attempt, and the index of the trail that it extends.
data Trail { node: Node, standing: Standing, length: Int, step: Step, previous: Size? }

// The index settles ties, by the order of the word list and the pairs, and never that of the rules.
type Queued = (Score, Size)

// `all` has to be explored with no rules. Returns none if it has no way to its finish.
pub fn nearest<Place>(all: Lattice<Place>, edit monitored: Monitors) -> Attempt? {
  exits = useful_exits(all)
  var trails: List<Trail> = [
    Trail {
      node: network.start,
      standing: monitored.start(),
      length: 0,
      step: :pair(pairs.edge),
      previous: none,
    },
  ]
  var queue = Heap<Queued>(), visited = Set<(Node, Standing)>()
  queue.push(((0, 0), 0), (a, b) => a < b)
  while queue.pop((a, b) => a < b) is some((score, index)) {
    trail = trails[index]
    if trail.node == network.finish { return retrace(trails, index, score) }
    if not visited.add((trail.node, trail.standing)) { continue }
    for edge in exits[trail.node] {
      standing = edge.step.standing_after(trail.standing, edit monitored)
      length = trail.length + edge.step.length()
      queue.push(((broken_count(standing), length), trails.size), (a, b) => a < b)
      trails.push(Trail { node: edge.to, standing, length, step: edge.step, previous: index })
    }
  }

  none
}

// For each node, the edges from it that can lead to the finish.
fn useful_exits<Place>(all: Lattice<Place>) -> List<List<lattice.Edge>> {
  backward = graph.Graph.from_edges(
    all.positions.size,
    all.edges.map(edge => (Int(edge.to), Int(edge.from))),
  ) else panic("edges join nodes of the lattice")
  can_finish = backward.reached([network.finish])
  var exits = List.filled(all.positions.size, List<lattice.Edge>())
  for edge in all.edges {
    if can_finish[edge.to] { exits[edge.from].push(edge) }
  }

  exits
}

fn retrace(trails: [Trail], last: Size, score: Score) -> Attempt {
  var attempt = Attempt { parts: [], row: [], score }, at: Size? = last
  while at is some(index) {
    match trails[index].step {
      :pair(pair) => attempt.row.push(pair)
      :part(part) => attempt.parts.push(part)
      :pass => {}
    }

    at = trails[index].previous
  }

  attempt.row.reverse()
  attempt.parts.reverse()
  attempt
}

// Where the attempt first breaks each rule that it breaks, from left to right.
pub fn Attempt.blockages(self, all: [Rule]) -> List<Blockage> {
  var found = List<Blockage>()
  for index, rule in all {
    if rule.first_violation(@row) is some(violation) {
      found.push(Blockage { rule: index, violation })
    }
  }

  if found.size != @score.0 { panic("the monitors and the rules agree on what's broken") }
  found.sorted_by(blockage => blockage.violation.column)
}
