// A word for an alphabet that has these characters, and whose letter 7 may be typed in these ways.
fn prepared(typed: Str, letters: Str, ways: [Str] = []) -> Word {
  written = Set.of(characters.split(unicode.nfd(letters)))
  Word(typed, written, ways.map(way => Swap { letter: 7, way: unicode.nfd(way) }))
}

// The same word, whatever punctuation it really has.
pub fn with_margins(take word: Word, margins: Margins) -> Word {
  require margins.before <= word.text.size

  Word { ..word, margins }
}

test "margins are measured in the tidy word, and are taken off what was typed" {
  word = prepared("«‘Ñat’»", "ñat'")
  expect word.text == "«'n\u{303}at'»" and word.margins == Margins { before: 3, after: 3 }
  expect word.typed_without(Margins { before: 3, after: 3 }) == "Ñat"
  expect word.typed_without(Margins { before: 3, after: 2 }) == "Ñat’"
  expect word.typed_without(Margins {}) == word.typed
}

// The second is the Greek question mark.
test "a character that's tidied into a mark isn't one" {
  word = prepared("ʼa\u{37e}", "a'")
  expect word.text == "'a;" and word.margins.is_empty()
}

test "taking off the whole margins leaves the bare word" (inner: Text) {
  typed = "¿ {inner}ñ{inner}…"
  word = prepared(typed, each(typed, "'"))
  expect word.typed_without(word.margins) == punctuation.bare(typed)
}

test "a way matches in either case, with any apostrophe and with accents in either form" {
  (way, typed) = each(
    ("qu", "QU"),
    ("J", "j"),
    ("k'", "K’"),
    ("ʼ", "‘"),
    ("ñ", "N\u{303}"),
    ("É", "é"),
    ("ς", "Σ"),
    ("Σ", "ς"),
  )
  word = prepared(typed, letters: typed, ways: [way])
  expect word.stretches_at(0) == [Stretch { letter: 7, end: unicode.nfd(typed).size }]
}

test "an İ that's read as i matches the ways that i does, and its own" {
  (way, count) = each(("ik", 1), ("Ik", 1), ("İk", 1), ("ık", 0), ("ík", 0))
  word = prepared("İK", "ik", [way])
  expect word.stretches_at(0) == List.filled(count, Stretch { letter: 7, end: 2 })
}

test "a stretch is measured in the tidy word, whose apostrophes may be shorter" {
  word = prepared("’’c", "'", ["c"])
  expect word.stretches == [[], [], [Stretch { letter: 7, end: 3 }], []]
}
