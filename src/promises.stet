// The promises that compare two runs: SPEC.md's about the round trip and the order of the rules,
// and NOTES.md's about punctuation and swaps. Analysis and generation are each proved to find just
// what readings.stet defines, so these only have to reason about those definitions.
part of readings

// A generated word analyzes back to the parts that made it, under the same limit, even if its ends
// look like punctuation.
// - That composing its accents can be undone, which is the last `require`, is only tested.
pub proof fn round_trip(
  analyzer: Analyzer,
  names: [Text],
  parts: [Int],
  codes: [Int],
  word: Str,
  tidied: Text,
  limit: Int,
) {
  require generation.is_candidate(analyzer.grammar.lexicon, names, parts)
  require generation.is_written_as(analyzer.grammar, parts, codes, limit)
  require analyzer.prepare(word) returns _, analyzer.prepare(word).text == tidied
  require utf8_chars(unicode.nfd(word)) == codes
  claim is_reading(analyzer.grammar, parts, tidied, limit)
  claim every margins: Margins {
    is_pasted_reading(analyzer.grammar, parts, tidied, margins, limit)
  } by {
    piece_suffices(
      analyzer.grammar,
      parts,
      tidied,
      margins,
      Piece { start: 0, end: tidied.size },
      limit,
    )
  }

  loaded = analyzer.grammar
  prove every row: Row {
    if is_spelling(loaded, parts, row.pairs, limit)
        and utf8_chars(written_form(loaded, row.pairs)) == codes {
      is_reading(loaded, parts, tidied, limit)
    }
  } by {
    has_written_chars(analyzer, row.pairs)
    unicode.utf8_round_trips_text(tidied)
  }
}

// Punctuation around a word never costs it a reading, even if the word's own ends look like more.
// - That the margins cover the marks that README.md lists, and nothing else, is only tested.
pub proof fn punctuation_costs_no_reading(
  loaded: Grammar,
  parts: [Int],
  text: [u8],
  margins: Margins,
  before: [u8],
  word: [u8],
  after: [u8],
  limit: Int,
) {
  require text == before + word + after, not word.is_empty(), text.size <= 1 << 48
  require before.size <= margins.before, after.size <= margins.after
  require is_reading(loaded, parts, word, limit)
  claim is_pasted_reading(loaded, parts, text, margins, limit)

  piece_suffices(
    loaded,
    parts,
    text,
    margins,
    Piece { start: before.size, end: before.size + word.size },
    limit,
  )
}

// Nothing but the margins is ever ignored.
pub proof fn inside_is_kept(
  loaded: Grammar,
  parts: [Int],
  text: [u8],
  margins: Margins,
  limit: Int,
) {
  require is_pasted_reading(loaded, parts, text, margins, limit)
  claim if margins.is_empty() { is_reading(loaded, parts, text, limit) }
  claim any piece: Piece {
    piece.start <= piece.end <= text.size
      and is_reading(loaded, parts, text[piece.start..piece.end], limit)
      and every at in margins.before..text.size - margins.after { piece.start <= at < piece.end }
  }
}

spec fn has_rules_of(loaded: Grammar, other: Grammar) -> Bool {
  every rule in other.rules {
    any own in loaded.rules { own.says_the_same_as(rule) }
  }
}

// Moving or renaming rules changes no word's readings, and no spelling of any parts.
// - That reading the two files gives the same letters, word list and rules is only tested.
pub proof fn rule_order_is_ignored(
  one: Grammar,
  other: Grammar,
  parts: [Int],
  word: [u8],
  codes: [Int],
  limit: Int,
) {
  require one.alphabet == other.alphabet,
    one.lexicon == other.lexicon,
    one.pairs.all == other.pairs.all
  require has_rules_of(one, other), has_rules_of(other, one)
  claim is_reading(one, parts, word, limit) == is_reading(other, parts, word, limit)
  claim generation.is_written_as(one, parts, codes, limit)
    == generation.is_written_as(other, parts, codes, limit)

  prove every row: Row {
    is_spelling(one, parts, row.pairs, limit) == is_spelling(other, parts, row.pairs, limit)
      and written_form(one, row.pairs) == written_form(other, row.pairs)
  } by {
    shared_rules_are_kept(one, other, row.pairs)

    // Each grammar has the other's rules, so that holds the other way too.
    shared_rules_are_kept(other, one, row.pairs)
  }
}

// Typed declarations change no word's readings, and no spelling of any parts.
// - That they leave the rest of the grammar alone, and how a word is prepared, is only tested.
pub proof fn swaps_are_ignored(
  loaded: Grammar,
  others: List<Swap>,
  parts: [Int],
  word: [u8],
  codes: [Int],
  limit: Int,
) {
  spec changed = Grammar { ..loaded, swaps: others }
  claim is_reading(changed, parts, word, limit) == is_reading(loaded, parts, word, limit)
  claim generation.is_written_as(changed, parts, codes, limit)
    == generation.is_written_as(loaded, parts, codes, limit)
}
