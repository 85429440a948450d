// The same grammar can be typed in several ways, which all have to be read alike.
import random
import unicode
import ./grammar
import ./model

// How many of a line's words have to stay on it. It's none if the line can't go on below.
fn words_that_stay(words: [Str]) -> Int? {
  if words[0] is "letters" | "abstract" | "pairs" | "start" { return 1 }
  if words[0] is "set" | "pattern" { return 3 }
  if words.any(word => word is "=>" | "<=" | "<=>" | "/<=") { 1 } else { none }
}

test "a declaration goes on over the indented lines below it" (seed: Int) {
  var rng = random.new(seed), whole = "", wrapped = ""
  source = model.make_up(edit rng).source()
  for line in source.lines() {
    words = line.words().list()
    staying = words_that_stay(words) else words.size
    whole += line + "\n"
    if line.starts_with(" ") { wrapped += " " }
    for index, word in words {
      if index >= staying and rng.chance(0.5) {
        wrapped += "\n  "
        whole += "\n"  // This keeps the lines' numbers the same in both.
      }

      wrapped += word + " "
    }

    wrapped += "\n"
  }

  expect grammar.read(wrapped) == grammar.read(whole)
}

test "an accented letter is the same whether it's one character or two" (seed: Int) {
  var rng = random.new(seed), source = model.make_up(edit rng).source()

  // The names of classes, sets, patterns and rules get accents too, and so do glosses.
  for name in ["C0", "S0", "P0", "r0", "g0"] { source = source.replace(name, "é{name}") }
  mixed = source.split(' ').map(word => {
    if rng.chance(0.5) { unicode.nfd(word) } else { unicode.nfc(word) }
  })

  expect grammar.read(mixed.join(" ")) == grammar.read(unicode.nfc(source))
}
