fn sample() -> Alphabet {
  var alphabet = Alphabet.new()
  for text in "a c h ch chh ch' l ll n nn ñ".words() { alphabet.add(text, false) }
  alphabet.add("N", true)
  alphabet
}

fn letters_of(form: Str) -> Text {
  alphabet = sample()
  unicode.nfc(alphabet.split_form(form).map(id => alphabet.letters[id].text).join(" "))
}

test "a form is split into its longest letters" {
  expect letters_of("chhallach'aN") == "chh a ll a ch' a N"
  expect letters_of("lll") == "ll l"
}

test "a dot keeps two letters apart" { expect letters_of("ch.hal.la") == "ch h a l l a" }

test "an accent belongs to its letter, however it's encoded" {
  expect letters_of("ñan") == "ñ a n" and letters_of("n\u{303}an") == "ñ a n"
  expect letters_of("l\u{303}a") fails NotALetter { rest: "l\u{303}a" }
}

test "a longer letter doesn't take a character from under its accent" {
  expect letters_of(each("anña", "ann\u{303}a", "an.ña")) == "a n ñ a"
  expect letters_of("annña") == "a nn ñ a" and letters_of("añnna") == "a ñ nn a"
  expect letters_of("ann\u{301}") fails NotALetter { rest: "ń" }
  expect letters_of("an.\u{303}") fails NotALetter { rest: "\u{303}" }
}

test "a shorter letter isn't tried when the longest leaves a rest that can't be split" {
  var alphabet = sample()
  alphabet.add("hu", false)
  expect alphabet.split_form("chu") fails NotALetter { rest: "u" }
  expect alphabet.split_form("c.hu").size == 2
}

test "every row of up to four letters is accepted, and dots give back those very letters" {
  alphabet = sample()
  var rows: List<List<Text>> = [[]]
  for _ in 0..4 {
    rows = rows.flat_map(row => alphabet.letters.map(letter => row + [letter.text]))
    for row in rows {
      expect alphabet.split_form(row.join(".")).map(id => alphabet.letters[id].text) == row
      joined = row.join("")
      expect alphabet.split_form(joined).map(id => alphabet.letters[id].text).join("") == joined
    }
  }
}

test "a form with an unknown letter is refused" {
  expect letters_of("chaxa") fails NotALetter { rest: "xa" }
}

test "a letter that couldn't be told from something else is refused" {
  var alphabet = sample()
  expect alphabet.add("n\u{303}", true) fails :repeated
  expect alphabet.add("0", false) fails :zero
  expect alphabet.add(each("a.", "+"), false) fails :reserved
  expect alphabet.add(each("\u{301}", "\u{93e}", "\u{20dd}"), false) fails :bare_accent
}
