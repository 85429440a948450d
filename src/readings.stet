// What a reading is. Nothing here runs: analysis and generation are each proved against these
// definitions, which know nothing of how either of them searches.
part promises, proofs/promises, proofs/readings

import unicode
import ./analysis { Analyzer }
import ./characters
import ./generation
import ./grammar { Grammar }
import ./lexicon { ClassId, Lexicon, end_class, start_class }
import ./monitors
import ./pairs { PairId, Under }
import ./preparation { Margins, Word }
import ./swaps { Swap }

// A word's pairs, from after its first edge up to and including its last.
pub spec data Row { pairs: List<PairId> }

pub spec data Hops { count: Int }

// These parts lead from the class to the end of the word, by way of at most `hops` other classes.
pub spec fn leads_to_end(words: Lexicon, class: ClassId, parts: [Int], hops: Int) -> Bool {
  decreases max(hops, 0)

  if class == end_class { return parts.is_empty() }
  if hops <= 0 or class >= words.classes.size { return false }
  (any next in words.classes[class].skips_to { leads_to_end(words, next, parts, hops - 1) })
    or any entry in words.classes[class].entries {
      not parts.is_empty()
        and parts[0] == entry.part
        and any next in entry.next { leads_to_end(words, next, parts[1..], hops - 1) }
    }
}

pub spec fn classes_allow(words: Lexicon, parts: [Int]) -> Bool {
  any hops: Hops { leads_to_end(words, start_class, parts, hops.count) }
}

pub spec fn letters_of(words: Lexicon, part: Int) -> [Under] {
  if 0 <= part < words.parts.size { as_under(words.parts[part].letters) } else { [] }
}

pub spec fn as_under(letters: [Size]) -> [Under] { letters.map(letter => Under.letter(letter)) }

// The parts' letters, with a boundary between any two parts that have some.
pub spec fn underlying_form(words: Lexicon, parts: [Int], follows_letters: Bool) -> [Under] {
  first = parts.first() else return []
  letters = letters_of(words, first)
  if letters.is_empty() { return underlying_form(words, parts[1..], follows_letters) }
  rest = letters + underlying_form(words, parts[1..], true)
  if follows_letters { [Under.boundary] + rest } else { rest }
}

// The row has a pair for each symbol of the form, with insertions anywhere, and then the edge. At
// most `limit` of its pairs are for letters, whether underlying or inserted.
pub spec fn pairs_up(loaded: Grammar, row: [PairId], form: [Under], limit: Int) -> Bool {
  id = row.first() else return false
  pair = loaded.pairs.all.get(id) else return false
  match pair.under {
    :edge => row.size == 1 and form.is_empty() and limit >= 0
    :nothing => pairs_up(loaded, row[1..], form, limit - 1)
    :boundary => form.first() == pair.under and pairs_up(loaded, row[1..], form[1..], limit)
    :letter(_) => form.first() == pair.under and pairs_up(loaded, row[1..], form[1..], limit - 1)
  }
}

pub spec fn keeps_rules(loaded: Grammar, row: [PairId]) -> Bool {
  every rule in loaded.rules { monitors.accepts(rule, row) }
}

// The row is a way to write these parts that's within the length limit, and that every rule
// accepts.
pub spec fn is_spelling(loaded: Grammar, parts: [Int], row: [PairId], limit: Int) -> Bool {
  pairs_up(loaded, row, underlying_form(loaded.lexicon, parts, false), limit - parts.size)
    and keeps_rules(loaded, row)
}

pub spec fn written_by(loaded: Grammar, id: PairId) -> [u8] {
  claim is_utf8(result)

  pair = loaded.pairs.all.get(id) else return []
  if pair.written is some(letter) and letter < loaded.alphabet.letters.size {
    loaded.alphabet.letters[letter].text.bytes
  } else {
    []
  }
}

// The word is decomposed, as its letters are.
pub spec fn written_form(loaded: Grammar, row: [PairId]) -> [u8] {
  first = row.first() else return []
  written_by(loaded, first) + written_form(loaded, row[1..])
}

pub spec fn is_reading(loaded: Grammar, parts: [Int], word: [u8], limit: Int) -> Bool {
  classes_allow(loaded.lexicon, parts) and any row: Row {
    is_spelling(loaded, parts, row.pairs, limit) and written_form(loaded, row.pairs) == word
  }
}

pub spec data Piece { start: Size, end: Size }

// All but some of the margins, and not nothing unless that's the whole text.
pub spec fn is_within(piece: Piece, text: [u8], margins: Margins) -> Bool {
  piece.start <= margins.before
    and text.size - margins.after <= piece.end <= text.size
    and (piece.start < piece.end or (piece.start == 0 and text.is_empty()))
}

pub spec fn is_pasted_reading(
  loaded: Grammar,
  parts: [Int],
  text: [u8],
  margins: Margins,
  limit: Int,
) -> Bool {
  any piece: Piece {
    is_within(piece, text, margins)
      and is_reading(loaded, parts, text[piece.start..piece.end], limit)
  }
}

// This piece of the word is what the pair writes, or a way to type that letter.
pub spec fn matches_at(loaded: Grammar, id: PairId, word: Word, from: Size, to: Size) -> Bool {
  from <= to <= word.text.size
    and (word.text.bytes[from..to] == written_by(loaded, id)
      or any stretch in word.stretches_at(from) {
        loaded.pairs.all.get(id) is some(pair)
          and pair.written == stretch.letter
          and stretch.end == to
      })
}

// The same, but the first piece that isn't empty may come after some of the margin.
pub spec fn is_typed_as(loaded: Grammar, id: PairId, word: Word, from: Size, to: Size) -> Bool {
  matches_at(loaded, id, word, from, to)
    or (from == 0 and any start: Size {
      start <= word.margins.before and start < to and matches_at(loaded, id, word, start, to)
    })
}

// From `from` on, the word is made of one such piece for each pair, and then some of its margin.
pub spec fn could_be_typed(loaded: Grammar, row: [PairId], word: Word, from: Size) -> Bool {
  claim if result { from <= word.text.size }

  first = row.first() else return is_end(word, from)
  any to: Size {
    is_typed_as(loaded, first, word, from, to) and could_be_typed(loaded, row[1..], word, to)
  }
}

pub spec fn is_end(word: Word, at: Int) -> Bool {
  word.text.size - word.margins.after <= at <= word.text.size and (at > 0 or word.text.is_empty())
}

pub spec fn is_typed_reading(loaded: Grammar, parts: [Int], word: Word, limit: Int) -> Bool {
  classes_allow(loaded.lexicon, parts) and any row: Row {
    is_spelling(loaded, parts, row.pairs, limit) and could_be_typed(loaded, row.pairs, word, 0)
  }
}
