// Compares lookup with the model and with the other commands, on made-up grammars with swaps.
import ../analysis { Analyzer, explain_whole, list_matches, list_readings }
import ../features { Feature, expect_each_often }
import ../generation { Generator }
import ../grammar
import ../model { Attempt, Language }
import ../report { Reporter, answer_to }
import ./helpers {
  best_matches, finds_more_than, high_limit, limit, looked_up, make_up_with_swaps, mistyped_words,
  transcript,
}

test "lookup gives the model's readings, each with its best spelling" (seed: Int) {
  language = make_up_with_swaps(seed)
  loaded = grammar.read(language.source())
  var analyzer = Analyzer(loaded)
  all = language.attempts(limit + 1)
  for typed in mistyped_words(language, all, seed) {
    (found, has_longer) = list_matches(edit analyzer, typed, limit)
    expect (typed, found) == (typed, looked_up(language, all, typed, limit))
    expect has_longer == finds_more_than(found.size, count => {
      analyzer.look_up(analyzer.prepare(typed, loaded.swaps), high_limit, _ => count())
    })

    if looked_up(language, all, typed, limit + 1).size > found.size { expect has_longer }
  }
}

test "lookup shows only words that generate builds, and analyze's with 0 swaps" (seed: Int) {
  language = make_up_with_swaps(seed)
  loaded = grammar.read(language.source())
  var analyzer = Analyzer(loaded), generator = Generator(loaded)
  for typed in mistyped_words(language, language.attempts(limit), seed) {
    (matches, _) = list_matches(edit analyzer, typed, limit)
    for found in matches {
      if found.parts.is_empty() { continue }  // A request can't name no parts.
      var is_built = false
      _ = generator.each_reading(loaded.lexicon.glosses(found.parts), limit, (word, parts) => {
        if word == found.spelling and parts == found.parts { is_built = true }
      })

      expect is_built
    }

    free = matches.filter(found => found.swaps == 0).map(found => found.parts)
    (analyzed, _) = list_readings(edit analyzer, typed, limit)
    expect (typed, free) == (typed, analyzed.map(((parts, _)) => parts))
  }
}

fn lookup_features(language: Language, all: [Attempt], typed: Str) -> List<Feature> {
  found = looked_up(language, all, typed, limit)
  shorter = looked_up(language, all, typed, limit - 1)
  not_shown = all.filter(one => not found.any(best => best.spelling == one.word))
  others = looked_up(language, not_shown, typed, limit)
  [
    ("several swaps", found.any(one => one.swaps > 1)),
    ("several groups", Set.of(found.map(one => one.swaps)).size > 1),
    (
      "a cheaper spelling over the limit",
      shorter.any(one => found.any(best => best.parts == one.parts and best.swaps < one.swaps)),
    ),
    (
      "a tie",
      others.any(one => found.any(best => best.parts == one.parts and best.swaps == one.swaps)),
    ),
  ]
}

// The comparisons would still pass if the made-up swaps seldom did anything.
test "the made-up lookups often have each thing that's easy to get wrong" {
  expect_each_often(seed => {
    language = make_up_with_swaps(seed)
    all = language.attempts(limit)
    words = mistyped_words(language, all, seed).keys()
    words.flat_map(typed => lookup_features(language, all, typed))
  })
}

test "typed declarations change nothing that analyze and generate print" (seed: Int) {
  language = make_up_with_swaps(seed)
  without = Language { ..language, swaps: [] }
  expect transcript(language) == transcript(without)

  (loaded, plain) = (grammar.read(language.source()), grammar.read(without.source()))
  var analyze = Reporter(loaded, :analyze, limit), analyze_plain = Reporter(plain, :analyze, limit)
  for typed in mistyped_words(language, language.attempts(limit), seed) {
    expect answer_to(edit analyze, typed) == answer_to(edit analyze_plain, typed)
  }
}

test "a word that nothing fits gets what analyze prints, and at most one more line" (seed: Int) {
  language = make_up_with_swaps(seed)
  loaded = grammar.read(language.source())
  var lookup = Reporter(loaded, :lookup, limit), analyze = Reporter(loaded, :analyze, limit)
  for typed in mistyped_words(language, language.attempts(limit), seed) {
    for word in [typed, typed + "z"] {
      var said = answer_to(edit lookup, word).0
      if said.first() is some(first) and not first.ends_with(": no reading") { continue }

      (analyzed, _) = answer_to(edit analyze, word)
      if said.last() is some(last) and last.starts_with("  with swaps, got as far as ") {
        _ = said.pop()
      }

      expect said == analyzed
    }
  }
}

// With no rules or insertions, and where a word may end after any part, whole parts get to a stray
// z just if they're a reading of what's before it.
test "swaps follow a word up to a stray ending, with as few as can be" (seed: Int) {
  var language = make_up_with_swaps(seed)
  language.rules = []
  language.patterns = []
  language.pairs.retain(pair => pair.0 != "0")
  for edit class in language.classes {
    for edit entry in class.entries { entry.next.push_unique("end") }
  }

  loaded = grammar.read(language.source())
  var analyzer = Analyzer(loaded)
  all = language.attempts(limit)
  for typed in mistyped_words(language, all, seed) {
    best = copy best_matches(language, all, [typed], limit).first() else continue
    further = explain_whole(edit analyzer, typed + "z", loaded.swaps).with_swaps
    if typed.is_empty() or explain_whole(edit analyzer, typed + "z").dead_end.rest == "z" {
      expect further is none
      continue
    }

    dead_end = further else panic("swaps get up to the z")
    expect dead_end.rest == "z" and not dead_end.is_blocked
    spellings = language.spellings(dead_end.parts)
    expect spellings.filter_map(letters => language.fewest_swaps(letters, typed)).min()
        is some(swaps)
      and swaps <= best.swaps
  }
}
