// Compares analysis and lookup with the model, on made-up words that are pasted with punctuation.
import random
import unicode
import ../analysis { Analyzer, list_matches, list_readings }
import ../features { Feature, expect_each_often }
import ../grammar { Grammar }
import ../model { Attempt, Language }
import ../report { Reporter, answer_to }
import ./helpers {
  has_no_marks_around, limit, looked_up, make_up_with_swaps, mistyped_words, pasted_readings,
}

// Half of the marks are apostrophes, which may be in the made-up letters and ways.
fn some_punctuation(edit rng: random.Rng) -> Text {
  choices = model.marks + [" ", " ", " "] + ["'", "’", "‘"].flat_map(mark => List.filled(6, mark))
  List.filled_by(rng.below(4), _ => rng.choice(choices) else panic("there are marks")).join("")
}

// Words as they might be typed, each with the same in punctuation.
fn pasted_words(language: Language, all: [Attempt], seed: Int) -> List<(Text, Text)> {
  var rng = random.new(seed)
  words = mistyped_words(language, all, seed).filter(word => not word.is_empty())
  words.map(word => (word, some_punctuation(edit rng) + word + some_punctuation(edit rng)))
}

test "a pasted word has the model's readings, each with the marks that it needs" (seed: Int) {
  language = make_up_with_swaps(seed)
  loaded = grammar.read(language.source())
  var analyzer = Analyzer(loaded)
  all = language.attempts(limit)
  by_word = all.group_by(attempt => attempt.word)
  for (_, pasted) in pasted_words(language, all, seed) {
    (analyzed, _) = list_readings(edit analyzer, pasted, limit)
    expect (pasted, analyzed) == (pasted, pasted_readings(language, by_word, pasted, limit))
    (found, _) = list_matches(edit analyzer, pasted, limit)
    expect (pasted, found) == (pasted, looked_up(language, all, pasted, limit))
  }
}

fn analyze_and_lookup(loaded: Grammar) -> List<Reporter> {
  [Reporter(loaded, :analyze, limit), Reporter(loaded, :lookup, limit)]
}

fn parts_shown(said: [Text]) -> Set<Text> {
  Set.of(said.filter_map(line => line.cut('\t').1.map(parts => "{parts}")))
}

test "punctuation costs a word no reading, and changes nothing unless it spells one" (seed: Int) {
  language = make_up_with_swaps(seed)
  loaded = grammar.read(language.source())
  var reporters = analyze_and_lookup(loaded)
  spelled = language.letters + language.swaps.map(swap => swap.1)
  has_apostrophe = model.apostrophes.any(mark => spelled.join("").contains(mark))
  for (word, pasted) in pasted_words(language, language.attempts(limit), seed) {
    for edit reporter in reporters {
      plain = answer_to(edit reporter, word)
      (said, is_success) = answer_to(edit reporter, pasted)
      expect parts_shown(said).has_all(parts_shown(plain.0))
      if not has_apostrophe { expect (said, is_success) == plain }
      if said.first() is some(first) and first.ends_with(": no reading") {
        expect (said, is_success) == answer_to(edit reporter, model.words_in(pasted)[0])
      }
    }
  }
}

// No made-up letter or way has a comma.
test "a mark inside a word is never ignored" (seed: Int) {
  language = make_up_with_swaps(seed)
  loaded = grammar.read(language.source())
  var reporters = analyze_and_lookup(loaded), rng = random.new(seed)
  for (word, _) in pasted_words(language, language.attempts(limit), seed) {
    cut = unicode.first_graphemes(word, 1 + rng.below(3))
    split = "{cut},{word[cut.size..]}"
    if not has_no_marks_around(split) { continue }
    for edit reporter in reporters {
      expect answer_to(edit reporter, "({split})").0[0] == "{split}: no reading"
    }
  }
}

fn mark_features(language: Language, all: [Attempt], pasted: Str) -> List<Feature> {
  shown = Set.of(looked_up(language, all, pasted, limit).map(one => one.typed))
  [
    ("a mark at the start", shown.any(word => model.marks.any(mark => word.starts_with(mark)))),
    ("a mark at the end", shown.any(word => model.marks.any(mark => word.ends_with(mark)))),
    ("readings with different marks", shown.size > 1),
  ]
}

// The comparisons would still pass if the marks were seldom letters.
test "the made-up pasted words often need some of their marks" {
  set_time_limit(120s)
  expect_each_often(seed => {
    language = make_up_with_swaps(seed)
    all = language.attempts(limit)
    words = pasted_words(language, all, seed)
    words.flat_map(((_, pasted)) => mark_features(language, all, pasted))
  })
}
