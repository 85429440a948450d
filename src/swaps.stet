// The ways in which a reader may type a letter, from the grammar's `typed` declarations.
import unicode
import ./alphabet { Alphabet, LetterId }
import ./source { Declaration, Line }

// `way` is decomposed, as letters are. It's empty if the letter is left out.
pub data Swap { letter: LetterId, way: Text }

// The swaps don't depend on the order of the declarations.
pub data Typing { swaps: List<Swap> = [], lines_with_equals_way: List<Int> = [] }

pub fn read(declarations: [Declaration], letters: Alphabet) -> Typing {
  var typing = Typing {}
  for declaration in declarations {
    if declaration.keyword is :typed { typing.add(declaration, letters) }
  }

  typing.swaps.sort_by(swap => (swap.letter, swap.way[..]))
  typing.swaps.dedup()
  typing.lines_with_equals_way.dedup()
  typing
}

fn Typing.add(edit self, declaration: Declaration, letters: Alphabet) {
  var left = List<LetterId>(), ways = List<Text>(), has_sign = false
  lines = declaration.lines()
  words = lines.flat_map(line => line.words)

  // `=` may be a letter or a way too, so the sign is the first one that has a word on each side.
  if words.size < 3 or not words[1..words.size - 1].has("=") {
    fail declaration.head.mistake("expected `typed LETTERS = WAYS`, as in `typed k k' = c qu`")
  }

  for line in lines {
    for word in line.words {
      if has_sign {
        ways.push(read_way(word, line))
        if word == "=" { @lines_with_equals_way.push(line.number) }
      } else if word == "=" and not left.is_empty() {
        has_sign = true
      } else {
        left.push(read_letter(word, line, letters))
      }
    }
  }

  @swaps.append(left.flat_map(letter => ways.map(way => Swap { letter, way })))
}

fn read_letter(word: Str, line: Line, letters: Alphabet) -> LetterId {
  if letters.find(word) is some(id) and not letters.letters[id].is_abstract { return id }
  fail line.mistake("`{word}` isn't from `letters`, so it's never typed")
}

fn read_way(word: Str, line: Line) -> Text {
  way = unicode.nfd(word)
  match alphabet.flaw_in(way) {
    none => way
    some(:zero) => ""
    some(flaw) => fail line.mistake("a way is written as a letter is, but `{word}` {flaw.message}")
  }
}
