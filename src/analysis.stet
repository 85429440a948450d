// Takes written words apart, by walking the word list along the word while the rules watch.
part explanations, lookup

import unicode
import ./alphabet
import ./attempts { Attempt }
import ./characters { Character }
import ./generation
import ./grammar { Grammar }
import ./lattice { Lattice, Position }
import ./lexicon { PartId }
import ./monitors { Monitors }
import ./network { Node }
import ./outline { Outline }
import ./pairs
import ./preparation { Word }
import ./readings
import ./swaps { Swap }
import ./walks { Walks, parts_with_fewest_swaps }
import ./word_list { Place, WordList }

pub type Analyzer {
  pub readonly grammar: read Grammar,
  words: WordList,
  rules: Monitors,
  written: Set<Character>,
  shapes: List<Size> = [],  // of the branches, once a word has needed explaining
}
  claim identical(@rules.rules, @grammar.rules)
  claim identical(@words.grammar, @grammar) and @words.is_complete()
  claim every id in 0..@grammar.pairs.all.size {
    characters.are_among(utf8_chars(readings.written_by(@grammar, id)), @written)
  }

pub spec fn Analyzer.are_written(self, codes: [Int]) -> Bool {
  characters.are_among(codes, @written)
}

pub fn Analyzer.new(loaded: Grammar) -> Analyzer {
  var written = Set<Character>()
  for id, _ in loaded.pairs.all {
    invariant every done in 0..id {
      characters.are_among(utf8_chars(readings.written_by(loaded, done)), written)
    }

    written.extend(characters.split(loaded.written(id)))
  }

  Analyzer {
    grammar: loaded,
    written,
    rules: Monitors(loaded.rules, loaded.pairs.all.size),
    words: WordList(loaded),
  }
}

// Every search begins here. Only `lookup` passes any swaps.
pub fn Analyzer.prepare(self, typed: Str, swaps: [Swap] = []) -> Word {
  from typed
  spec codes = utf8_chars(unicode.nfd(typed))
  claim if @are_written(codes) { utf8_chars(result.text) == codes }
  claim if swaps.is_empty() { result.stretches.is_empty() }

  Word(typed, @written, swaps)
}

// The lattice's walks are the word's readings.
fn Analyzer.readings_of(edit self, word: Word) -> Lattice<Place> {
  claim identical(@grammar, old @grammar)
  claim every parts: List<Int> {
    every limit: Int {
      result.has_parts(parts, limit) == readings.is_typed_reading(@grammar, parts, word, limit)
    }
  } by {
    word_list.labels_are_readings(@words, word, result, parts, limit)
  }

  @words.explore(word, edit @rules)
}

// Visits each reading that's within the limit, with the word less the marks that it ignores.
// Returns true if there are others.
pub fn Analyzer.each_reading<E>(
  edit self,
  word: Word,
  limit: Int,
  visit: fn(Str, [PartId]) fails E,
) -> Bool {
  proved require word.stretches.is_empty()

  // Whatever is visited is a reading within the limit, and hasn't been visited before.
  claim before network.pass_on(parts, _) {
    readings.is_pasted_reading(old @grammar, parts, word.text, word.margins, limit)
      and not network.pass_on(parts) called
  } except [visit]

  // Every reading is visited, unless it's over the limit and the caller is told.
  claim if succeeds {
    every parts: List<Int> {
      every length: Int {
        if readings.is_pasted_reading(old @grammar, parts, word.text, word.margins, length) {
          network.pass_on(parts) called or (length > limit and result)
        }
      }
    }
  } except [visit]

  prove every parts: List<Int> {
    every length: Int {
      readings.is_typed_reading(@grammar, parts, word, length)
        == readings.is_pasted_reading(@grammar, parts, word.text, word.margins, length)
    }
  } by {
    readings.without_swaps(@grammar, parts, word, length)
  }

  found = @readings_of(word)
  if word.margins.is_empty() {
    return lattice.each_parts(found.parts(), limit, parts => visit(word.typed, parts))
  }

  walks = Walks(@grammar, found, word)
  lattice.each_parts(found.parts(), limit, parts => {
    visit(word.typed_without(walks.ignored_by(parts, limit)), parts)
  })
}

// The word less the marks that its best reading ignores, however long that is. It has to have one.
pub fn Analyzer.word_read(edit self, word: Word) -> Text {
  if word.margins.is_empty() { return word.typed }
  found = @readings_of(word)
  word.typed_without(Walks(@grammar, found, word).ignored_by_any())
}
