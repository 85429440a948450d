// A whole grammar, and reading one from its file's text. Declarations may come in any order.
import ./alphabet { Alphabet }
import ./lexicon { Lexicon }
import ./notation
import ./pairs { PairId, Pairs }
import ./rules { Rule }
import ./source { Declaration }
import ./swaps { Swap }

pub data Grammar {
  alphabet: Alphabet,
  lexicon: Lexicon,
  pairs: Pairs,
  rules: List<Rule>,
  swaps: List<Swap>,
}

pub fn read(text: Str) -> Grammar { from_declarations(source.read_declarations(text)) }

pub fn from_declarations(declarations: [Declaration]) -> Grammar {
  letters = read_alphabet(declarations)
  spelling = notation.read(declarations, letters)
  check_abstract_letters(declarations, letters, spelling.pairs)
  Grammar {
    alphabet: letters,
    lexicon: lexicon.read(declarations, letters),
    pairs: spelling.pairs,
    rules: spelling.rules,
    swaps: swaps.read(declarations, letters),
  }
}

// Every letter needs a pair, so that whatever stops a word from being written is a rule.
fn check_abstract_letters(declarations: [Declaration], letters: Alphabet, possible: Pairs) {
  for declaration in declarations {
    if declaration.keyword is not :abstract { continue }
    for line in declaration.lines() {
      for word in line.words {
        id = letters.find(word) else panic("every letter was declared")
        if possible.with_under(:letter(id)).is_empty() {
          fail line.mistake("no pair says how `{word}` is written. Add one, as in `pairs {word}:0`")
        }
      }
    }
  }
}

fn read_alphabet(declarations: [Declaration]) -> Alphabet {
  var letters = Alphabet.new()
  for declaration in declarations {
    if declaration.keyword is not (:letters | :abstract) { continue }
    for line in declaration.lines() {
      for word in line.words {
        letters.add(word, is_abstract: declaration.keyword is :abstract) catch problem {
          fail line.mistake("`{word}` {problem.message}")
        }
      }
    }
  }

  letters
}

pub fn Grammar.summary(self) -> Text {
  [
    @alphabet.letters.size.with_noun("letter", "letters"),
    @lexicon.parts.size.with_noun("root or suffix", "roots and suffixes"),
    @rules.size.with_noun("rule", "rules"),
  ].join(", ")
}

// What a pair adds to the written word, decomposed as letters are.
pub fn Grammar.written(self, pair: PairId) -> Str {
  if @pairs.all[pair].written is some(letter) { @alphabet.letters[letter].text[..] } else { "" }
}
