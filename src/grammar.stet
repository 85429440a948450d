// A whole grammar, and reading one from its file's text. Declarations may come in any order.
import ./alphabet { Alphabet }
import ./lexicon { Lexicon }
import ./notation
import ./pairs { PairId, Pairs }
import ./rules { Rule }
import ./source { Declaration }
import ./swaps { Swap }
import ./tokens { Term }

pub data Grammar {
  alphabet: Alphabet,
  lexicon: Lexicon,
  pairs: Pairs,
  rules: List<Rule>,
  letter_lookalikes: List<Term>,
  swaps: List<Swap>,
  lines_with_equals_way: List<Int>,
}

pub fn read(text: Str) -> Grammar {
  declarations = source.read_declarations(text)
  letters = read_alphabet(declarations)
  spelling = notation.read(declarations, letters)
  check_abstract_letters(declarations, letters, spelling.pairs)
  words = lexicon.read(declarations, letters)
  typing = swaps.read(declarations, letters)
  Grammar {
    alphabet: letters,
    lexicon: words,
    pairs: spelling.pairs,
    rules: spelling.rules,
    letter_lookalikes: spelling.letter_lookalikes,
    swaps: typing.swaps,
    lines_with_equals_way: typing.lines_with_equals_way,
  }
}

// Every letter needs a pair, so that whatever stops a word from being written is a rule.
fn check_abstract_letters(declarations: [Declaration], letters: Alphabet, possible: Pairs) {
  for declaration in declarations {
    if declaration.keyword is not :abstract { continue }
    for line in declaration.lines() {
      for word in line.words {
        id = letters.find(word) else panic("every letter was declared")
        if possible.with_under(:letter(id)).is_empty() {
          fail line.mistake("no pair says how `{word}` is written. Add one, as in `pairs {word}:0`")
        }
      }
    }
  }
}

fn read_alphabet(declarations: [Declaration]) -> Alphabet {
  var letters = Alphabet.new()
  for declaration in declarations {
    if declaration.keyword is not (:letters | :abstract) { continue }
    for line in declaration.lines() {
      for word in line.words {
        letters.add(word, is_abstract: declaration.keyword is :abstract) catch problem {
          fail line.mistake("`{word}` {problem.message}")
        }
      }
    }
  }

  letters
}

pub fn Grammar.summary(self) -> Text {
  [
    @alphabet.letters.size.with_noun("letter", "letters"),
    @lexicon.parts.size.with_noun("root or suffix", "roots and suffixes"),
    @rules.size.with_noun("rule", "rules"),
  ].join(", ")
}

// What a pair adds to the written word, decomposed as letters are.
pub fn Grammar.written(self, pair: PairId) -> Str {
  if @pairs.all[pair].written is some(letter) { @alphabet.letters[letter].text[..] } else { "" }
}
