// Takes written words apart, by walking the word list along the word while the rules watch.
part explanations, lookup, proofs/analysis, proofs/trees

import graph
import unicode
import ./alphabet { LetterId }
import ./attempts { Attempt }
import ./characters { Character }
import ./generation
import ./grammar { Grammar }
import ./lattice { Edge, Lattice, Move, Position, Step }
import ./lexicon { ClassId, Entry, Lexicon, PartId, end_class, start_class }
import ./monitors { Monitors }
import ./network { Node }
import ./outline { Outline }
import ./pairs { PairId, Under }
import ./preparation { Margins, Word }
import ./ranking { Cost, Ranked, SwapNetwork }
import ./readings
import ./swaps { Swap }

// Each class is a tree of its forms, whose root has the class's own number.
data Branch { children: List<(LetterId, Size)> = [], entries: List<Entry> = [] }

// A boundary goes before a part only if some letters came before it.
type Spot = before(class: ClassId, needs_boundary: Bool) | inside(branch: Size)

// `offset` is how many bytes of the word have been matched, with any marks before them.
data Place { spot: Spot, offset: Size }

type WordList {
  grammar: read Grammar,
  branches: List<Branch>,
  origins: ProofOnly<List<Origin>> = proof_only([]),
}
  claim are_trees(@grammar.lexicon, @branches, @origins)

pub type Analyzer {
  pub readonly grammar: read Grammar,
  words: WordList,
  rules: Monitors,
  written: Set<Character>,
  shapes: List<Size> = [],  // of the branches, once a word has needed explaining
}
  claim identical(@rules.rules, @grammar.rules)
  claim identical(@words.grammar, @grammar) and @words.is_complete()
  claim every id in 0..@grammar.pairs.all.size {
    characters.are_among(utf8_chars(readings.written_by(@grammar, id)), @written)
  }

pub spec fn Analyzer.are_written(self, codes: [Int]) -> Bool {
  characters.are_among(codes, @written)
}

pub fn Analyzer.new(loaded: Grammar) -> Analyzer {
  var written = Set<Character>()
  for id, _ in loaded.pairs.all {
    invariant every done in 0..id {
      characters.are_among(utf8_chars(readings.written_by(loaded, done)), written)
    }

    written.extend(characters.split(loaded.written(id)))
  }

  Analyzer {
    grammar: loaded,
    written,
    rules: Monitors(loaded.rules, loaded.pairs.all.size),
    words: WordList(loaded),
  }
}

fn WordList.new(loaded: Grammar) -> WordList {
  claim identical(result.grammar, loaded) and result.is_complete()

  classes = loaded.lexicon.classes
  var words = WordList { grammar: loaded, branches: List.filled(classes.size, Branch {}) }
  for root, class in classes {
    spec before = words.branches
    for done, entry in class.entries {
      invariant identical(words.grammar, loaded) and has_grown(words.branches, before)
      invariant has_entries(loaded.lexicon, words.branches, root, class.entries[..done])

      words.add(root, entry)
    }
  }

  words
}

fn WordList.add(edit self, root: ClassId, entry: Entry) {
  proved require @grammar.lexicon.classes.get(root) is some(class) and class.entries.has(entry)
  claim identical(@grammar, old @grammar) and has_grown(@branches, old @branches)
  claim has_entries(@grammar.lexicon, @branches, root, [entry])

  loaded = @grammar
  letters = loaded.lexicon.parts[entry.part].letters
  var at = root
  for done, letter in letters {
    invariant @origin(at) == Origin { class: root, letters: letters[..done] }

    spec (parent, before) = (at, @branches)
    at = @child_of(at, letter)
    proof descent_stays(@branches, before, root, letters[..done], parent)
    proof descent_goes_on(@branches, root, letters[..done], parent, (letter, at))
  }

  @branches[at].entries.push(entry)
}

fn WordList.child_of(edit self, parent: Size, letter: LetterId) -> Size {
  claim identical(@grammar, old @grammar) and has_grown(@branches, old @branches)
  claim parent < @branches.size and @branches[parent].children.has((letter, result))
  claim @origin(parent) == (old self).origin(parent)

  if @branches[parent].children.first_where(child => child.0 == letter) is some(known) {
    return known.1
  }

  spec origin = @origin(parent)
  child = @branches.size
  @branches.push(Branch {})
  @branches[parent].children.push((letter, child))
  @origins = proof_only(@origins + [Origin { ..origin, letters: origin.letters + [letter] }])
  child
}

const first_place = Place { spot: :before(start_class, false), offset: 0 }

fn WordList.explore(self, word: Word, edit rules: Monitors) -> Lattice<Place> {
  claim identical(rules.rules, old rules.rules) and result.is_explored(first_place, rules.rules)
  claim result.has_moves((from, move) => @is_move(word, from, move))

  lattice.explore(first_place, edit rules, place => @moves(word, place))
}

fn WordList.moves(self, word: Word, place: Place) -> List<Move<Place>> {
  claim every move: Move<Place> { result.has(move) == @is_move(word, place, move) }

  var moves = List<Move<Place>>()
  offset = place.offset
  match place.spot {
    :before(class, _) if class == end_class => {
      if word.may_end_at(offset) { moves.push(lattice.end_word()) }
      @add_spellings(edit moves, word, offset, :nothing, place.spot)
    }
    :before(class, needs_boundary) => {
      skips = @grammar.lexicon.classes[class].skips_to
      for done, next in skips {
        invariant every move: Move<Place> {
          moves.has(move) == is_skip_move(skips[..done], needs_boundary, offset, move)
        }

        moves.push(Move { step: :pass, to: Place { spot: :before(next, needs_boundary), offset } })
      }

      // The entries at a root have no letters, so the rules never see them.
      @add_entries(edit moves, class, needs_boundary, offset)
      step: Step = if needs_boundary { :pair(pairs.boundary) } else { :pass }
      moves.push(Move { step, to: Place { spot: :inside(class), offset } })
    }
    :inside(branch) => {
      is_root = branch < @grammar.lexicon.classes.size
      if not is_root { @add_entries(edit moves, branch, true, offset) }
      children = @branches[branch].children
      moves.reserve(2 * children.size)
      spec before = moves
      for done, (letter, child) in children {
        invariant every move: Move<Place> {
          moves.has(move)
            == (before.has(move) or @is_letter_move(word, offset, children[..done], move))
        }

        @add_spellings(edit moves, word, offset, :letter(letter), :inside(child))
      }

      @add_spellings(edit moves, word, offset, :nothing, place.spot)
    }
  }

  moves
}

fn WordList.add_entries(
  self,
  edit moves: List<Move<Place>>,
  branch: Size,
  needs_boundary: Bool,
  offset: Size,
) {
  claim branch < @branches.size
  claim every move: Move<Place> {
    moves.has(move)
      == ((old moves).has(move)
        or is_entry_move(@branches[branch].entries, needs_boundary, offset, move))
  }

  entries = @branches[branch].entries
  for entry in entries {
    spec before = moves
    for count, next in entry.next {
      invariant every move: Move<Place> {
        moves.has(move)
          == (before.has(move)
            or is_entry_move(
              [Entry { ..entry, next: entry.next[..count] }],
              needs_boundary,
              offset,
              move,
            ))
      }

      to = Place { spot: :before(next, needs_boundary), offset }
      moves.push(Move { step: :part(entry.part), to })
    }
  }
}

// Adds a move for each way of writing `under` that the word has at `offset`. The word isn't split
// into letters first, since two letters that meet may look like a third.
fn WordList.add_spellings(
  self,
  edit moves: List<Move<Place>>,
  word: Word,
  offset: Size,
  under: Under,
  spot: Spot,
) {
  claim every move: Move<Place> {
    moves.has(move) == ((old moves).has(move) or @is_spelling_move(word, offset, under, spot, move))
  }

  ids = @grammar.pairs.with_under(under)
  for done, pair in ids {
    invariant every move: Move<Place> {
      moves.has(move)
        == ((old moves).has(move)
          or (@is_spelling_move(word, offset, under, spot, move)
            and move.step is :pair(id)
            and ids[..done].has(id)))
    }

    spec before = moves
    for start in offset..word.last_start(offset) + 1 {
      invariant every move: Move<Place> {
        moves.has(move)
          == (before.has(move) or any earlier: Size {
            offset <= earlier < start
              and @is_match_move(
                word,
                pair,
                earlier,
                if earlier == offset { earlier } else { earlier + 1 },
                spot,
                move,
              )
          })
      }

      // Only a step that matches something can pass over marks.
      least_end = if start == offset { start } else { start + 1 }
      @add_matches(edit moves, word, pair, start, least_end, spot)
    }
  }
}

// Adds a move for each piece of the word from `start` that's what the pair writes, or a way to type
// that.
fn WordList.add_matches(
  self,
  edit moves: List<Move<Place>>,
  word: Word,
  pair: PairId,
  start: Size,
  least_end: Size,
  spot: Spot,
) {
  claim every move: Move<Place> {
    moves.has(move)
      == ((old moves).has(move) or @is_match_move(word, pair, start, least_end, spot, move))
  }

  text = @grammar.written(pair)
  if word.text.bytes[start..].starts_with(text) and start + text.size >= least_end {
    moves.push(Move { step: :pair(pair), to: Place { spot, offset: start + text.size } })
  }

  stretches = word.stretches_at(start)
  for stretch in stretches {
    if @grammar.pairs.all[pair].written == stretch.letter and stretch.end >= least_end {
      moves.push(Move { step: :pair(pair), to: Place { spot, offset: stretch.end } })
    }
  }
}

// Every search begins here. Only `lookup` passes any swaps.
pub fn Analyzer.prepare(self, typed: Str, all: [Swap] = []) -> Word {
  from typed
  spec codes = utf8_chars(unicode.nfd(typed))
  claim if @are_written(codes) { utf8_chars(result.text) == codes }
  claim if all.is_empty() { result.stretches.is_empty() }

  Word(typed, @written, all)
}

// The lattice's walks are the word's readings.
fn Analyzer.readings_of(edit self, word: Word) -> Lattice<Place> {
  claim identical(@grammar, old @grammar)
  claim every parts: List<Int> {
    every limit: Int {
      result.has_parts(parts, limit) == readings.is_typed_reading(@grammar, parts, word, limit)
    }
  } by {
    labels_are_readings(@words, word, result, parts, limit)
  }

  @words.explore(word, edit @rules)
}

// Visits each reading that's within the limit, with the word less the marks that it ignores.
// Returns true if there are others.
pub fn Analyzer.each_reading<E>(
  edit self,
  word: Word,
  limit: Int,
  visit: fn(Str, [PartId]) fails E,
) -> Bool {
  proved require word.stretches.is_empty()

  // Whatever is visited is a reading within the limit, and hasn't been visited before.
  claim before network.pass_on(parts, _) {
    readings.is_pasted_reading(old @grammar, parts, word.text, word.margins, limit)
      and not network.pass_on(parts) called
  } except [visit]

  // Every reading is visited, unless it's over the limit and the caller is told.
  claim if succeeds {
    every parts: List<Int> {
      every length: Int {
        if readings.is_pasted_reading(old @grammar, parts, word.text, word.margins, length) {
          network.pass_on(parts) called or (length > limit and result)
        }
      }
    }
  } except [visit]

  prove every parts: List<Int> {
    every length: Int {
      readings.is_typed_reading(@grammar, parts, word, length)
        == readings.is_pasted_reading(@grammar, parts, word.text, word.margins, length)
    }
  } by {
    readings.without_swaps(@grammar, parts, word, length)
  }

  found = @readings_of(word)
  if word.margins.is_empty() {
    return lattice.each_parts(found.parts(), limit, parts => visit(word.typed, parts))
  }

  walks = Walks(@grammar, found, word)
  lattice.each_parts(found.parts(), limit, parts => {
    visit(word.typed_without(walks.ignored_by(parts, limit)), parts)
  })
}

// Branches have the same shape if the same letters lead from them to the same classes, in the same
// order. Each shape is named by one of its branches. A class's root has a shape of its own.
fn WordList.shapes(self) -> List<Size> {
  var shapes: List<Size> = List.filled_by(@branches.size, id => id)
  var named = Map<(List<(LetterId, Size)>, List<ClassId>), Size>()

  // A branch comes before its children.
  for id in reverse @grammar.lexicon.classes.size..@branches.size {
    children = @branches[id].children.map(((letter, child)) => (letter, shapes[child]))
    followers = @branches[id].entries.flat_map(entry => entry.next)
    shapes[id] = named.get_or_insert((children, followers), id)
  }

  shapes
}

// It's two numbers, since that's much quicker to look up than a Place.
fn Place.key(self, shapes: [Size]) -> (i32, u32) {
  match @spot {
    :inside(branch) => (i32(shapes[branch]), u32(@offset))
    :before(class, needs_boundary) => (i32(-1 - 2 * class - Int(needs_boundary)), u32(@offset))
  }
}
