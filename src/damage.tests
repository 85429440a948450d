// A linguist's typing mistake, or anything that a reader types, has to get an answer and not a
// panic. A space that's left out mustn't quietly change what a grammar means.
import random
import ./analysis { Analyzer }
import ./generation { Generator }
import ./grammar
import ./model
import ./report
import ./samples { english, quechua }
import ./warnings

const signs: List<Text> = [
  "",
  " ",
  "\n",
  "\n ",
  ":",
  "0",
  "+",
  "#",
  "_",
  ";",
  "[",
  ")",
  "*",
  "\\",
  "%",
  "?",
  ".",
  "->",
  "|",
  "\u{301}",
]

test "a damaged grammar is refused at one of its lines, or else can be used" (seed: Int) {
  whole = english + "\ntyped i e = y 0\ntyped ch = tch"
  var rng = random.new(seed), pieces = whole.char_list().map(c => "{c}")
  for _ in 0..=rng.below(3) {
    pieces[rng.below(pieces.size)] = signs[rng.below(signs.size)]
  }

  text = pieces.join("")
  loaded = grammar.read(text) catch mistake {
    expect 1 <= mistake.line <= text.lines().size
    return
  }

  _ = warnings.find(loaded)
  var analyzer = Analyzer(loaded), generator = Generator(loaded)
  for word in ["flies", "flys", "foxs", "mishapx", ""] {
    _ = report.analyze(edit analyzer, word, 9, _ => {})
    _ = report.look_up(edit analyzer, word, 9, _ => {})
  }

  for request in ["*+*", "boss+SG", "PL", ""] {
    _ = report.generate(edit generator, request, 9, _ => {})
  }
}

test "an entry that lacks a space by its arrow or before its comment is refused" (seed: Int) {
  var rng = random.new(seed)
  language = model.make_up(edit rng)
  class = rng.choice(language.classes) else panic("a language has classes")
  entry = class.entries[0]
  next = entry.next.join(" ")

  // The class is declared first, so the ones that it names are still to come.
  for arrow in ["", " -> {next}", " ->{next}", "-> {next}", "->{next}"] {
    for comment in ["", " // a note", " //note", "// a note", "//note", "//"] {
      line = "{entry.part.form} {entry.part.gloss}{arrow}{comment}"
      is_spaced = (arrow == "" or arrow.starts_with(" -> ")) and not comment.starts_with("/")
      loaded = grammar.read("class First -> end\n  {line}\n{language.source()}") catch mistake {
        expect (line, mistake.line, is_spaced) == (line, 2, false)
        continue
      }

      expect (line, is_spaced) == (line, true)
      expect loaded.lexicon.glosses([0]) == entry.part.gloss
    }
  }
}

test "whatever is typed gets an answer, in which only readings have tabs" (typed: Text) {
  loaded = grammar.read(quechua)
  var analyzer = Analyzer(loaded), generator = Generator(loaded), lines = List<Text>()
  is_word = report.analyze(edit analyzer, "wasi{typed}", 100, line => lines.push(line))
  expect not lines.is_empty() and is_word == lines.any(line => line.has('\t'))

  lines.clear()
  is_found = report.look_up(edit analyzer, "huasi{typed}", 100, line => lines.push(line))
  expect not lines.is_empty() and is_found == lines.any(line => line.has('\t'))

  lines.clear()
  is_request = report.generate(edit generator, "wasi+{typed}", 100, line => lines.push(line))
  expect not lines.is_empty() and is_request == lines.any(line => line.has('\t'))
}
