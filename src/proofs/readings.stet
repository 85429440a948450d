// Lemmas about the definitions in readings.stet.
part of readings

pub proof fn hops_suffice(words: Lexicon, parts: [Int], hops: Hops) {
  require leads_to_end(words, start_class, parts, hops.count)
  claim classes_allow(words, parts)
}

pub proof fn spare_hop(words: Lexicon, class: ClassId, parts: [Int], hops: Int) {
  decreases max(hops, 0)
  claim if leads_to_end(words, class, parts, hops) { leads_to_end(words, class, parts, hops + 1) }

  if hops > 0 {
    prove every next: ClassId {
      if leads_to_end(words, next, parts, hops - 1) { leads_to_end(words, next, parts, hops) }
    } by {
      spare_hop(words, next, parts, hops - 1)
    }

    if not parts.is_empty() {
      prove every next: ClassId {
        if leads_to_end(words, next, parts[1..], hops - 1) {
          leads_to_end(words, next, parts[1..], hops)
        }
      } by {
        spare_hop(words, next, parts[1..], hops - 1)
      }
    }
  }
}

pub proof fn row_suffices(loaded: Grammar, parts: [Int], row: Row, limit: Int) {
  require classes_allow(loaded.lexicon, parts), is_spelling(loaded, parts, row.pairs, limit)
  claim is_reading(loaded, parts, written_form(loaded, row.pairs), limit)
}

pub proof fn piece_suffices(
  loaded: Grammar,
  parts: [Int],
  text: [u8],
  margins: Margins,
  piece: Piece,
  limit: Int,
) {
  require is_within(piece, text, margins),
    is_reading(loaded, parts, text[piece.start..piece.end], limit)
  claim is_pasted_reading(loaded, parts, text, margins, limit)
}

// A word with no swaps can only be what's written, within its margins.
pub proof fn without_swaps(loaded: Grammar, parts: [Int], word: Word, limit: Int) {
  require word.stretches.is_empty()
  claim is_typed_reading(loaded, parts, word, limit)
    == is_pasted_reading(loaded, parts, word.text, word.margins, limit)

  text = word.text.bytes
  prove every row: Row {
    if classes_allow(loaded.lexicon, parts)
        and is_spelling(loaded, parts, row.pairs, limit)
        and could_be_typed(loaded, row.pairs, word, 0) {
      is_pasted_reading(loaded, parts, text, word.margins, limit)
    }
  } by {
    typed_is_written(loaded, row.pairs, word, 0)
    row_suffices(loaded, parts, row, limit)
    written = written_form(loaded, row.pairs)
    prove every start: Size {
      if may_begin(word, 0, start, written) and ends_word(word, start, written) {
        is_pasted_reading(loaded, parts, text, word.margins, limit)
      }
    } by {
      piece_suffices(
        loaded,
        parts,
        text,
        word.margins,
        Piece { start, end: start + written.size },
        limit,
      )
    }
  }

  prove every piece: Piece {
    every row: Row {
      if is_within(piece, text, word.margins)
          and written_form(loaded, row.pairs) == text[piece.start..piece.end] {
        could_be_typed(loaded, row.pairs, word, 0)
      }
    }
  } by {
    written_is_typed(loaded, row.pairs, word, 0, piece.start)
  }
}

spec fn may_begin(word: Word, from: Size, start: Size, written: [u8]) -> Bool {
  start == from or (from == 0 and start <= word.margins.before and not written.is_empty())
}

spec fn ends_word(word: Word, start: Size, written: [u8]) -> Bool {
  is_end(word, start + written.size) and word.text.bytes[start..start + written.size] == written
}

proof fn written_is_typed(loaded: Grammar, row: [PairId], word: Word, from: Size, start: Size) {
  require may_begin(word, from, start, written_form(loaded, row)),
    ends_word(word, start, written_form(loaded, row))
  decreases row.size
  claim could_be_typed(loaded, row, word, from)

  if row.first() is some(first) {
    end = start + written_by(loaded, first).size
    if end == start {
      written_is_typed(loaded, row[1..], word, from, start)
    } else {
      written_is_typed(loaded, row[1..], word, end, end)
    }
  }
}

spec fn has_written(word: Word, from: Size, written: [u8]) -> Bool {
  any start: Size {
    may_begin(word, from, start, written) and ends_word(word, start, written)
  }
}

proof fn typed_is_written(loaded: Grammar, row: [PairId], word: Word, from: Size) {
  spec written = written_form(loaded, row)

  require word.stretches.is_empty(), could_be_typed(loaded, row, word, from)
  decreases row.size

  claim has_written(word, from, written)

  first = row.first() else {
    prove may_begin(word, from, from, written) and ends_word(word, from, written)
    return
  }

  prove every to: Size {
    if is_typed_as(loaded, first, word, from, to) and could_be_typed(loaded, row[1..], word, to) {
      has_written(word, from, written)
    }
  } by {
    typed_is_written(loaded, row[1..], word, to)
  }
}
