// The contexts of one rule, compiled together into a nondeterministic automaton over pairs.
import bitset { BitSet }
import ./pairs { PairId }

// A regular expression over pairs. `one` matches a single pair that's in its set.
pub type Pattern = one(BitSet) | sequence(List<Pattern>) | choice(List<Pattern>) | repeated(Pattern)

pub data Context { left: Pattern, right: Pattern }

// Returns the pairs that a pattern matches, if it's just a choice among single pairs.
pub fn Pattern.single_pairs(self) -> BitSet? {
  match self {
    :one(members) => members
    :sequence(items) => if items.size == 1 { items[0].single_pairs() } else { none }
    :choice(options) => {
      var members = BitSet()
      for option in options { members.add_all(try option.single_pairs()) }
      members
    }
    :repeated(_) => none
  }
}

type Node = read(BitSet, Size) | fork(List<Size>) | done

// How far matching has got: the nodes that it may be at, sorted so that equal sets compare equal.
pub type Progress = List<Size>

data Junction { left_end: Size, right_start: Size }

pub type Contexts { nodes: List<Node>, left_starts: List<Size>, junctions: List<Junction> }

// All right sides end at this node, since it doesn't matter which context held.
const right_end = 0

pub fn Contexts.new(all: [Context]) -> Contexts {
  var compiled = Contexts { nodes: [:done], left_starts: [], junctions: [] }
  for context in all {
    left_end = compiled.add(:done)
    left_start = compiled.compile(context.left, left_end)
    right_start = compiled.compile(context.right, right_end)
    compiled.left_starts.push(left_start)
    compiled.junctions.push(Junction { left_end, right_start })
  }

  compiled
}

fn Contexts.add(edit self, take node: Node) -> Size {
  @nodes.push(node)
  @nodes.size - 1
}

// Returns a node from which matching `pattern` leads to `next`.
fn Contexts.compile(edit self, pattern: Pattern, next: Size) -> Size {
  match pattern {
    :one(members) => @add(:read(members, next))
    :sequence(items) => {
      var start = next
      for item in reverse items { start = @compile(item, start) }
      start
    }
    :choice(options) => {
      starts = options.map(option => @compile(option, next))
      @add(:fork(starts))
    }
    :repeated(body) => {
      start = @add(:fork([]))
      body_start = @compile(body, start)
      @nodes[start] = :fork([body_start, next])
      start
    }
  }
}

// Follows the forks from the nodes in `pending`.
fn Contexts.settle(self, take pending: List<Size>) -> Progress {
  var seen = BitSet(), settled = List<Size>()
  while pending.pop() is some(id) {
    if not seen.add(id) { continue }
    if @nodes[id] is :fork(targets) { pending.extend(targets) } else { settled.push(id) }
  }

  settled.sorted()
}

fn Contexts.after(self, progress: [Size], pair: PairId) -> List<Size> {
  var targets = List<Size>()
  for id in progress {
    if @nodes[id] is :read(members, next) and members.has(pair) { targets.push(next) }
  }

  targets
}

// The progress of the left sides, when only the word's first edge has been read.
pub fn Contexts.left_at_start(self) -> Progress { @read_left(@settle(@left_starts), pairs.edge) }

// A left side may begin anywhere, so each one starts again after every pair.
pub fn Contexts.read_left(self, left: Progress, pair: PairId) -> Progress {
  @settle(@after(left, pair) + @left_starts)
}

// Starts the right side of each context whose left side ends here.
pub fn Contexts.start_right(self, left: Progress) -> Progress {
  ended = @junctions.filter(junction => left.has(junction.left_end))
  @settle(ended.map(junction => junction.right_start))
}

// The result is empty once no right side can match.
pub fn Contexts.read_right(self, right: Progress, pair: PairId) -> Progress {
  @settle(@after(right, pair))
}

pub fn has_matched(right: Progress) -> Bool { right.has(right_end) }

// Says whether a context holds, given the progress of the left sides and the pairs to the right.
pub fn Contexts.hold(self, left: Progress, following: [PairId]) -> Bool {
  var right = @start_right(left)
  for pair in following {
    if right.is_empty() or has_matched(right) { break }
    right = @read_right(right, pair)
  }

  has_matched(right)
}
