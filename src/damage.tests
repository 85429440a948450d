// A linguist's typing mistake, or anything that a reader types, has to get an answer and not a
// panic. A space that's left out mustn't quietly change what a grammar means.
import random
import ./grammar
import ./model
import ./report { Command, Reporter, answer_to }
import ./samples { english, quechua }
import ./warnings

const signs: List<Text> = [
  "",
  " ",
  "\n",
  "\n ",
  ":",
  "0",
  "+",
  "#",
  "_",
  ";",
  "[",
  ")",
  "*",
  "\\",
  "%",
  "?",
  ".",
  "->",
  "|",
  "\u{301}",
]

test "a damaged grammar is refused at one of its lines, or else can be used" (seed: Int) {
  whole = english + "\ntyped i e = y 0\ntyped ch = tch"
  var rng = random.new(seed), pieces = whole.char_list().map(c => "{c}")
  for _ in 0..=rng.below(3) {
    pieces[rng.below(pieces.size)] = signs[rng.below(signs.size)]
  }

  text = pieces.join("")
  loaded = grammar.read(text) catch mistake {
    expect 1 <= mistake.line <= text.lines().size
    return
  }

  _ = warnings.check(text)
  words: List<Text> = ["flies", "flys", "foxs", "mishapx", ""]
  requests: List<Text> = ["*+*", "boss+SG", "PL", ""]
  for command in Command.all {
    var reporter = Reporter(loaded, command, 9)
    for input in if command is :generate { requests } else { words } {
      _ = reporter.answer(input, _ => {})
    }
  }
}

test "an entry that lacks a space by its arrow or before its comment is refused" (seed: Int) {
  var rng = random.new(seed)
  language = model.make_up(edit rng)
  class = rng.choice(language.classes) else panic("a language has classes")
  entry = class.entries[0]
  next = entry.next.join(" ")

  // The class is declared first, so the ones that it names are still to come.
  for arrow in ["", " -> {next}", " ->{next}", "-> {next}", "->{next}"] {
    for comment in ["", " // a note", " //note", "// a note", "//note", "//"] {
      line = "{entry.part.form} {entry.part.gloss}{arrow}{comment}"
      is_spaced = (arrow == "" or arrow.starts_with(" -> ")) and not comment.starts_with("/")
      loaded = grammar.read("class First -> end\n  {line}\n{language.source()}") catch mistake {
        expect (line, mistake.line, is_spaced) == (line, 2, false)
        continue
      }

      expect (line, is_spaced) == (line, true)
      expect loaded.lexicon.glosses([0]) == entry.part.gloss
    }
  }
}

test "whatever is typed gets an answer, in which only readings have tabs" (typed: Text) {
  loaded = grammar.read(quechua)
  starts: List<(Command, Str)> = [(:analyze, "wasi"), (:lookup, "huasi"), (:generate, "wasi+")]
  for (command, start) in starts {
    var reporter = Reporter(loaded, command, 100)
    (lines, is_success) = answer_to(edit reporter, "{start}{typed}")
    expect not lines.is_empty() and is_success == lines.any(line => line.has('\t'))
  }
}
