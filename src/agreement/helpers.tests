// The tests in this folder compare the program with the model in src/model.tests, on made-up
// grammars. These helpers make up their words, and work out what the model expects.
import random
import unicode
import ../analysis { Match }
import ../attempts
import ../grammar { Grammar }
import ../lexicon { PartId }
import ../model { Attempt, Language }
import ../report { Reporter }

// The model looks one further than the program, to see what the limit hides.
pub const limit = 5

// If the program says that the limit hides a reading, this one has to show another.
pub const high_limit = 60

pub data OneMore {}

// Says whether a search finds more than `count` things. It calls its argument for each, and is
// stopped at the first one too many, since there may be no end to them.
pub fn finds_more_than(count: Int, search: fn(fn() fails OneMore) -> Bool fails OneMore) -> Bool {
  var found = 0
  _ = search(() => {
    found += 1
    if found > count { fail OneMore {} }
  }) catch _ {
    return true
  }

  false
}

pub fn make_up(seed: Int) -> Language {
  var rng = random.new(seed)
  model.make_up(edit rng)
}

pub fn make_up_with_swaps(seed: Int) -> Language {
  var rng = random.new(seed)
  model.make_up_with_swaps(edit rng)
}

// The parts and the word of each attempt that keeps every rule, up to a length. They're in the
// order in which they should be shown, with no repeats.
pub fn readings(all: [Attempt], length: Int) -> List<(List<PartId>, Text)> {
  good = all.filter(attempt => attempt.broken.is_empty() and attempt.length <= length)
  different = Set.of(good.map(attempt => (attempt.parts, attempt.word))).keys()
  different.sorted_by(((parts, word)) => (parts, unicode.nfd(word)))
}

// The readings of every word that may have been pasted as this text, each with the first such word.
pub fn pasted_readings(
  language: Language,
  by_word: Map<Text, List<Attempt>>,
  pasted: Str,
  length: Int,
) -> List<(List<PartId>, Text)> {
  var word_for = Map<List<PartId>, Text>()
  for word in model.words_in(pasted) {
    for (parts, _) in readings(by_word.get(language.meant_by(word)) else [], length) {
      _ = word_for.get_or_insert(parts, word)
    }
  }

  word_for.map((parts, word) => (parts, word)).sorted()
}

// An alphabet's apostrophes may be at the ends of a word.
pub fn has_no_marks_around(word: Str) -> Bool {
  model.words_in(word).size == 1 and not model.marks.has(word)
}

// `all` has the model's attempts at the same word or request.
pub fn check_nearest(
  language: Language,
  loaded: Grammar,
  nearest: attempts.Attempt,
  all: [Attempt],
) {
  best = all.map(attempt => (attempt.broken.size, attempt.length)).min() else panic("no attempts")
  expect if nearest.score.1 <= limit + 1 { nearest.score == best } else { nearest.score < best }

  row: List<model.Pair> = nearest.row.map(id => {
    pair = loaded.pairs.all[id]
    (pair.under_text(loaded.alphabet), pair.written_text(loaded.alphabet))
  })

  var expected = List<(Text, Int)>()
  for rule in language.rules {
    for at in 0..row.size {
      if rule.is_broken_at(row, at) { expected.push((rule.name, at)) }
    }
  }

  blockages = nearest.blockages(loaded.rules)
  expect blockages
      .map(found => (loaded.rules[found.rule].name, Int(found.violation.column)))
      .sorted()
    == expected
}

pub fn ways_to_type(word: Str) -> List<Text> {
  first = unicode.first_graphemes(word, 1)
  var ways: List<Text> = [
    unicode.nfd(word),
    unicode.upper(word),
    unicode.upper(word.replace("i", "İ")),
    unicode.lower(word),
    unicode.upper(first) + word[first.size..],
  ]
  for from in model.apostrophes {
    for to in model.apostrophes { ways.push_unique(word.replace(from, to)) }
  }

  ways
}

// All that's printed for some words and requests, apart from the lines that name a rule.
pub fn transcript(language: Language) -> List<Text> {
  loaded = grammar.read(language.source())
  var analyze = Reporter(loaded, :analyze, 6), generate = Reporter(loaded, :generate, 6)
  var lines = List<Text>()
  [a, b, c] = language.letters else panic("a language has three written letters")
  for word in [a, b, a + b, c, c + a, a + b + a + b] {
    _ = analyze.answer(word, line => lines.push(line))
  }

  for request in ["*", "*+*", "g10", "g00+g11+g10"] {
    _ = generate.answer(request, line => lines.push(line))
  }

  lines.filter(line => not line.starts_with("  blocked by"))
}

// Some of the attempts' words as a reader might type them, and some words that may fit nothing.
pub fn mistyped_words(language: Language, all: [Attempt], seed: Int) -> Set<Text> {
  var rng = random.new(seed), words = Set.of(language.short_words(1))
  good = all.filter(attempt => attempt.broken.is_empty())
  for round in 0..8 {
    attempt = rng.choice(if round < 6 { good[..] } else { all }) else continue
    typed = language.mistype(attempt.letters, edit rng)
    words.add(typed)
    words.add(rng.choice(ways_to_type(typed)) else panic("there are ways"))
  }

  words
}

// The best of the attempts at each sequence of parts that keep every rule and could be typed as one
// of the words, up to a length. They're in the order in which they should be shown.
pub fn best_matches(language: Language, all: [Attempt], words: [Text], length: Int) -> List<Match> {
  good = all.filter(attempt => attempt.broken.is_empty() and attempt.length <= length)
  var fitting = List<Match>(), shown = Set<List<PartId>>()
  for letters, group in good.group_by(attempt => attempt.letters) {
    for word in words {
      swaps = language.fewest_swaps(letters, word) else continue
      fitting.append(group.map(one => Match {
        typed: word,
        spelling: one.word,
        parts: one.parts,
        swaps,
      }))
    }
  }

  fitting.sort_by(found => {
    rank = words.find(found.typed) else panic("it's one of the words")
    (found.swaps, found.parts, rank, unicode.nfd(found.spelling))
  })

  fitting.filter(found => shown.add(found.parts))
}

pub fn looked_up(language: Language, all: [Attempt], typed: Str, length: Int) -> List<Match> {
  best_matches(language, all, model.words_in(typed), length)
}
