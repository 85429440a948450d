// The ways in which a reader may type a letter, from the grammar's `typed` declarations.
import unicode
import ./alphabet { Alphabet, LetterId }
import ./source { Declaration, Mistake }

// `way` is decomposed, as letters are. It's empty if the letter is left out.
pub data Swap { letter: LetterId, way: Text }

// A letter or a way as it's written in a declaration, and the number of its line.
pub data Listed { text: Text, line: Int }

// The swaps don't depend on the order of the declarations.
pub fn read(declarations: [Declaration], letters: Alphabet) -> List<Swap> {
  var all = List<Swap>()
  for declaration in declarations {
    if declaration.keyword is not :typed { continue }
    (left, right) = sides_of(declaration)
    ids = left.map(listed => read_letter(listed, letters))
    ways = right.map(listed => read_way(listed))
    all.append(ids.flat_map(letter => ways.map(way => Swap { letter, way })))
  }

  all.sort_by(swap => (swap.letter, swap.way[..]))
  all.dedup()
  all
}

// The letters and the ways of a `typed` declaration.
pub fn sides_of(declaration: Declaration) -> (List<Listed>, List<Listed>) {
  words =
    declaration.lines().flat_map(line => line.words.map(text => Listed { text, line: line.number }))

  // `=` may be a letter or a way too, so the sign is the first one that has a word on each side.
  for at in 1..words.size - 1 {
    if words[at].text == "=" { return (copy words[..at], copy words[at + 1..]) }
  }

  fail declaration.head.mistake("expected `typed LETTERS = WAYS`, as in `typed k k' = c qu`")
}

fn read_letter(listed: Listed, letters: Alphabet) -> LetterId {
  if letters.find(listed.text) is some(id) and not letters.letters[id].is_abstract { return id }
  fail listed.mistake("`{listed.text}` isn't from `letters`, so it's never typed")
}

fn read_way(listed: Listed) -> Text {
  way = unicode.nfd(listed.text)
  match alphabet.flaw_in(way) {
    none => way
    some(:zero) => ""
    some(flaw) =>
      fail listed.mistake("a way is written as a letter is, but `{listed.text}` {flaw.message}")
  }
}

fn Listed.mistake(self, message: Str) -> Mistake { Mistake { line: @line, message } }
