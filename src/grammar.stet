// A whole grammar, and reading one from its file's text. Declarations may come in any order.
import ./alphabet { Alphabet }
import ./lexicon { Lexicon }
import ./source { Declaration }

pub data Grammar { alphabet: Alphabet, lexicon: Lexicon }

pub fn read(text: Str) -> Grammar {
  declarations = source.read_declarations(text)
  letters = read_alphabet(declarations)
  Grammar { alphabet: letters, lexicon: lexicon.read(declarations, letters) }
}

fn read_alphabet(declarations: [Declaration]) -> Alphabet {
  var letters = Alphabet.new()
  for declaration in declarations {
    if declaration.keyword is not (:letters | :abstract) { continue }
    for line in declaration.lines() {
      for word in line.words {
        letters.add(word, is_abstract: declaration.keyword is :abstract) catch problem {
          fail line.mistake("`{word}` {problem.message}")
        }
      }
    }
  }

  letters
}

pub fn Grammar.summary(self) -> Text {
  [
    @alphabet.letters.size.with_noun("letter", "letters"),
    @lexicon.parts.size.with_noun("root or suffix", "roots and suffixes"),
  ].join(", ")
}
