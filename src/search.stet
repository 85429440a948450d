// Walks the word list along a word, with or without the rules watching.
part of word_list

// A boundary goes before a part only if some letters came before it.
pub type Spot = before(class: ClassId, needs_boundary: Bool) | inside(branch: Size)

// `offset` is how many bytes of the word have been matched, with any marks before them.
pub data Place { spot: Spot, offset: Size }

const first_place = Place { spot: :before(start_class, false), offset: 0 }

pub fn WordList.explore(self, word: Word, edit rules: Monitors) -> Lattice<Place> {
  claim identical(rules.rules, old rules.rules) and result.is_explored(first_place, rules.rules)
  claim result.has_moves((from, move) => @is_move(word, from, move))

  lattice.explore(first_place, edit rules, place => @moves(word, place))
}

pub fn WordList.moves(self, word: Word, place: Place) -> List<Move<Place>> {
  claim every move: Move<Place> { result.has(move) == @is_move(word, place, move) }

  var moves = List<Move<Place>>()
  offset = place.offset
  match place.spot {
    :before(class, _) if class == end_class => {
      if word.may_end_at(offset) { moves.push(lattice.end_word()) }
      @add_spellings(edit moves, word, offset, :nothing, place.spot)
    }
    :before(class, needs_boundary) => {
      skips = @grammar.lexicon.classes[class].skips_to
      for done, next in skips {
        invariant every move: Move<Place> {
          moves.has(move) == is_skip_move(skips[..done], needs_boundary, offset, move)
        }

        moves.push(Move { step: :pass, to: Place { spot: :before(next, needs_boundary), offset } })
      }

      // The entries at a root have no letters, so the rules never see them.
      @add_entries(edit moves, class, needs_boundary, offset)
      step: Step = if needs_boundary { :pair(pairs.boundary) } else { :pass }
      moves.push(Move { step, to: Place { spot: :inside(class), offset } })
    }
    :inside(branch) => {
      is_root = branch < @grammar.lexicon.classes.size
      if not is_root { @add_entries(edit moves, branch, true, offset) }
      children = @branches[branch].children
      moves.reserve(2 * children.size)
      spec before = moves
      for done, (letter, child) in children {
        invariant every move: Move<Place> {
          moves.has(move)
            == (before.has(move) or @is_letter_move(word, offset, children[..done], move))
        }

        @add_spellings(edit moves, word, offset, :letter(letter), :inside(child))
      }

      @add_spellings(edit moves, word, offset, :nothing, place.spot)
    }
  }

  moves
}

fn WordList.add_entries(
  self,
  edit moves: List<Move<Place>>,
  branch: Size,
  needs_boundary: Bool,
  offset: Size,
) {
  claim branch < @branches.size
  claim every move: Move<Place> {
    moves.has(move)
      == ((old moves).has(move)
        or is_entry_move(@branches[branch].entries, needs_boundary, offset, move))
  }

  entries = @branches[branch].entries
  for entry in entries {
    spec before = moves
    for count, next in entry.next {
      invariant every move: Move<Place> {
        moves.has(move)
          == (before.has(move)
            or is_entry_move(
              [Entry { ..entry, next: entry.next[..count] }],
              needs_boundary,
              offset,
              move,
            ))
      }

      to = Place { spot: :before(next, needs_boundary), offset }
      moves.push(Move { step: :part(entry.part), to })
    }
  }
}

// Adds a move for each way of writing `under` that the word has at `offset`. The word isn't split
// into letters first, since two letters that meet may look like a third.
fn WordList.add_spellings(
  self,
  edit moves: List<Move<Place>>,
  word: Word,
  offset: Size,
  under: Under,
  spot: Spot,
) {
  claim every move: Move<Place> {
    moves.has(move) == ((old moves).has(move) or @is_spelling_move(word, offset, under, spot, move))
  }

  ids = @grammar.pairs.with_under(under)
  for done, pair in ids {
    invariant every move: Move<Place> {
      moves.has(move)
        == ((old moves).has(move)
          or (@is_spelling_move(word, offset, under, spot, move)
            and move.step is :pair(id)
            and ids[..done].has(id)))
    }

    spec before = moves
    for start in offset..word.last_start(offset) + 1 {
      invariant every move: Move<Place> {
        moves.has(move)
          == (before.has(move) or any earlier: Size {
            offset <= earlier < start
              and @is_match_move(
                word,
                pair,
                earlier,
                if earlier == offset { earlier } else { earlier + 1 },
                spot,
                move,
              )
          })
      }

      // Only a step that matches something can pass over marks.
      least_end = if start == offset { start } else { start + 1 }
      @add_matches(edit moves, word, pair, start, least_end, spot)
    }
  }
}

// Adds a move for each piece of the word from `start` that's what the pair writes, or a way to type
// that.
fn WordList.add_matches(
  self,
  edit moves: List<Move<Place>>,
  word: Word,
  pair: PairId,
  start: Size,
  least_end: Size,
  spot: Spot,
) {
  claim every move: Move<Place> {
    moves.has(move)
      == ((old moves).has(move) or @is_match_move(word, pair, start, least_end, spot, move))
  }

  text = @grammar.written(pair)
  if word.text.bytes[start..].starts_with(text) and start + text.size >= least_end {
    moves.push(Move { step: :pair(pair), to: Place { spot, offset: start + text.size } })
  }

  stretches = word.stretches_at(start)
  for stretch in stretches {
    if @grammar.pairs.all[pair].written == stretch.letter and stretch.end >= least_end {
      moves.push(Move { step: :pair(pair), to: Place { spot, offset: stretch.end } })
    }
  }
}

// Without the rules, any root fits anywhere if its letters can be deleted. Most of a large tree is
// the same few endings, so each of its `shapes` is only walked once at each offset.
pub fn WordList.outline(self, word: Word, shapes: [Size]) -> Outline<Place> {
  outline.explore(first_place, place => @moves(word, place), place => place.key(shapes))
}

// Two places only have the same key if they're equal, or are inside branches of one shape at one
// offset. It's two numbers, since that's much quicker to look up than a Place.
//
// A shape's number is never negative, which leaves the negative ones for the spots before a class.
// Each class has two of those, without a boundary and with one: -1 and -2 for class 0, -3 and -4
// for class 1, and so on.
fn Place.key(self, shapes: [Size]) -> (i32, u32) {
  match @spot {
    :inside(branch) => (i32(shapes[branch]), u32(@offset))
    :before(class, needs_boundary) => (i32(-1 - 2 * class - Int(needs_boundary)), u32(@offset))
  }
}
