// The pairs that a grammar allows. A word is a row of pairs, whose upper halves are its underlying
// form and whose lower halves are what's written.
import unicode
import ./alphabet { Alphabet, LetterId }

pub type PairId = Size

// `nothing` is the upper half of an inserted letter. A `boundary` stands between two parts, and an
// `edge` at each end of the word.
pub type Under = edge | boundary | nothing | letter(LetterId)

// `written` is none if nothing is written.
pub data Pair { under: Under, written: LetterId? }

pub const edge: PairId = 0
pub const boundary: PairId = 1

pub type Pairs { pub readonly all: List<Pair>, by_under: Map<Under, List<PairId>> }
  claim has_fixed_pairs(@all) and is_index(@by_under, @all)

// No other pair is for an edge or a boundary, and those two write nothing.
spec fn has_fixed_pairs(all: [Pair]) -> Bool {
  all.size > boundary
    and all[edge].written is none
    and all[boundary].written is none
    and every id, pair in all {
      (pair.under is :edge) == (id == edge) and (pair.under is :boundary) == (id == boundary)
    }
}

spec fn is_index(by_under: Map<Under, List<PairId>>, all: [Pair]) -> Bool {
  (every under, ids in by_under {
    every id in ids { id < all.size and all[id].under == under }
  })
    and every id, pair in all {
      by_under.get(pair.under) is some(ids) and any known in ids { known == id }
    }
}

// Every letter that isn't abstract may be written as itself. The ids don't depend on the order of
// `declared`, so nothing that follows them depends on the order of the rules.
pub fn Pairs.new(letters: Alphabet, declared: [Pair]) -> Pairs {
  proved require every pair in declared { pair.under is :letter(_) | :nothing }

  Pairs.in_order(letters, by_rank(declared))
}

fn by_rank(declared: [Pair]) -> List<Pair> { declared.sorted_by(pair => pair.rank()) }

// Moving a rule moves the pairs that it declares, and that changes no pair's id.
pub proof fn ids_ignore_order(letters: Alphabet, declared: [Pair], moved: [Pair]) {
  require every pair in declared { pair.under is :letter(_) | :nothing }
  require is_permutation(declared, moved)
  claim Pairs(letters, declared).all == Pairs(letters, moved).all

  permutation_sorted(by_rank(declared), by_rank(moved), (a, b) => a.rank() < b.rank())
}

fn Pairs.in_order(letters: Alphabet, declared: [Pair]) -> Pairs {
  proved require every pair in declared { pair.under is :letter(_) | :nothing }

  var all: List<Pair> = [
    Pair { under: :edge, written: none },
    Pair { under: :boundary, written: none },
  ]
  for id, letter in letters.letters {
    if not letter.is_abstract { all.push(Pair { under: :letter(id), written: id }) }
  }

  for pair in declared { all.push_unique(pair) }

  var by_under = Map<Under, List<PairId>>()
  for id, pair in all {
    invariant is_index(by_under, all[..id])

    by_under.get_or_insert(pair.under, []).push(id)
  }

  Pairs { all, by_under }
}

fn Pair.rank(self) -> (Int, Int) {
  (if @under is :letter(id) { id } else { -1 }, if @written is some(id) { id } else { -1 })
}

// The ways in which an underlying letter may be written.
pub fn Pairs.with_under(self, under: Under) -> [PairId] {
  claim every id: PairId {
    result.has(id) == (id < @all.size and @all[id].under == under)
  }

  @by_under.get(under) else []
}

pub fn Pair.under_text(self, letters: Alphabet) -> Text {
  match @under {
    :edge => "#"
    :boundary => "+"
    :nothing => "0"
    :letter(id) => unicode.nfc(letters.letters[id].text)
  }
}

pub fn Pair.written_text(self, letters: Alphabet) -> Text {
  if @written is some(id) { return unicode.nfc(letters.letters[id].text) }
  if @under is :edge { "#" } else { "0" }
}

pub fn Pair.text(self, letters: Alphabet) -> Text {
  "{@under_text(letters)}:{@written_text(letters)}"
}

test "pairs are numbered in the same way, whatever order they're declared in" {
  var letters = Alphabet.new()
  letters.add("a", false)
  letters.add("A", true)
  declared: List<Pair> = [
    Pair { under: :letter(1), written: 0 },
    Pair { under: :letter(0), written: 0 },
    Pair { under: :nothing, written: 0 },
    Pair { under: :letter(1), written: none },
  ]
  pairs = Pairs(letters, if each(true, false) { declared } else { declared.reversed() })
  expect pairs.all.map(pair => pair.text(letters)).join(" ") == "#:# +:0 a:a 0:a A:0 A:a"
  expect pairs.with_under(:letter(1)) == [4, 5] and pairs.with_under(:letter(9)).is_empty()
}
