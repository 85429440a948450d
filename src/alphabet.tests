fn sample() -> Alphabet {
  var alphabet = Alphabet.new()
  for text in "a c h ch chh ch' l ll n ñ".words() { alphabet.add(text, false) }
  alphabet.add("N", true)
  alphabet
}

fn letters_of(form: Str) -> Text {
  alphabet = sample()
  unicode.nfc(alphabet.split_form(form).map(id => alphabet.letters[id].text).join(" "))
}

test "a form is split into its longest letters" {
  expect letters_of("chhallach'aN") == "chh a ll a ch' a N"
  expect letters_of("lll") == "ll l"
}

test "a dot keeps two letters apart" { expect letters_of("ch.hal.la") == "ch h a l l a" }

test "an accent belongs to its letter, however it's encoded" {
  expect letters_of("ñan") == "ñ a n" and letters_of("n\u{303}an") == "ñ a n"
  expect letters_of("l\u{303}a") fails NotALetter { rest: "\u{303}a" }
}

test "a form with an unknown letter is refused" {
  expect letters_of("chaxa") fails NotALetter { rest: "xa" }
}

test "a letter that couldn't be told from something else is refused" {
  var alphabet = sample()
  expect alphabet.add("n\u{303}", true) fails :repeated
  expect alphabet.add("0", false) fails :zero
  expect alphabet.add(each("a.", "+"), false) fails :reserved
  expect alphabet.add("\u{301}", false) fails :bare_mark
}
