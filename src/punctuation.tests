const listed = `. , ; : ! ? ¡ ¿ … — ( ) [ ] « » " “ ” ' ‘ ’`

test "any mix of the marks and spaces is ignored at the ends, and none inside" {
  expect bare("{listed}\u{a0}wa{listed}si\t{listed}") == "wa{listed}si"
  expect bare(listed) == ""
}

test "no other character is ignored, and each that is stays one character when it's decomposed" {
  var ignored = Set<Char>()
  for code in 0..=0x10ffff {
    c = Char.of(u32(code)) else continue
    if not is_ignorable(c) { continue }
    expect unicode.nfd("{c}").char_count() == 1
    if not c.is_space() { ignored.add(c) }
  }

  expect ignored == Set.of(listed.replace(" ", "").char_list())
}

test "margins are measured in the tidy word, and are taken off what was typed" {
  (typed, tidy) = ("«‘Ñat’»", "«'n\u{303}at'»")
  expect margins(typed, tidy) == Margins { before: 3, after: 3 }
  expect without(typed, tidy, Margins { before: 3, after: 3 }) == "Ñat"
  expect without(typed, tidy, Margins { before: 3, after: 2 }) == "Ñat’"
  expect without(typed, tidy, Margins {}) == typed
}

// The second is the Greek question mark.
test "a character that's tidied into a mark isn't one" {
  expect margins("ʼa\u{37e}", "'a;").is_empty()
}

test "taking off the whole margins leaves the bare word" (word: Text) {
  typed = "¿ {word}ñ{word}…"
  tidy = unicode.nfd(typed)
  expect without(typed, tidy, margins(typed, tidy)) == bare(typed)
}
