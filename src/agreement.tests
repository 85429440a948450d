// Compares the program with the model in model.tests, on made-up grammars.
import random
import unicode
import ./analysis { Analyzer, Match }
import ./attempts
import ./features { Feature, expect_each_often }
import ./generation { Generator }
import ./grammar { Grammar }
import ./lexicon { PartId }
import ./model { Attempt, Language }
import ./report

// The model looks one further than the program, to see what the limit hides.
const limit = 5

// If the program says that the limit hides a reading, this one has to show another.
const high_limit = 60

data OneMore {}

// Says whether a search finds more than `count` things. It calls its argument for each, and is
// stopped at the first one too many, since there may be no end to them.
fn finds_more_than(count: Int, search: fn(fn() fails OneMore) -> Bool fails OneMore) -> Bool {
  var found = 0
  _ = search(() => {
    found += 1
    if found > count { fail OneMore {} }
  }) catch _ {
    return true
  }

  false
}

fn make_up(seed: Int) -> Language {
  var rng = random.new(seed)
  model.make_up(edit rng)
}

// The parts and the word of each attempt that keeps every rule, up to a length. They're in the
// order in which they should be shown, with no repeats.
fn readings(all: [Attempt], length: Int) -> List<(List<PartId>, Text)> {
  good = all.filter(attempt => attempt.broken.is_empty() and attempt.length <= length)
  different = Set.of(good.map(attempt => (attempt.parts, attempt.word))).keys()
  different.sorted_by(((parts, word)) => (parts, unicode.nfd(word)))
}

// The readings of every word that may have been pasted as this text, each with the first such word.
fn pasted_readings(
  language: Language,
  by_word: Map<Text, List<Attempt>>,
  pasted: Str,
  length: Int,
) -> List<(List<PartId>, Text)> {
  var word_for = Map<List<PartId>, Text>()
  for word in model.words_in(pasted) {
    for (parts, _) in readings(by_word.get(language.meant_by(word)) else [], length) {
      _ = word_for.get_or_insert(parts, word)
    }
  }

  word_for.map((parts, word) => (parts, word)).sorted()
}

// An alphabet's apostrophes may be at the ends of a word.
fn has_no_marks_around(word: Str) -> Bool {
  model.words_in(word).size == 1 and not model.marks.has(word)
}

// `all` has the model's attempts at the same word or request.
fn check_nearest(language: Language, loaded: Grammar, nearest: attempts.Attempt, all: [Attempt]) {
  best = all.map(attempt => (attempt.broken.size, attempt.length)).min() else panic("no attempts")
  expect if nearest.score.1 <= limit + 1 { nearest.score == best } else { nearest.score < best }

  row: List<model.Pair> = nearest.row.map(id => {
    pair = loaded.pairs.all[id]
    (pair.under_text(loaded.alphabet), pair.written_text(loaded.alphabet))
  })

  var expected = List<(Text, Int)>()
  for rule in language.rules {
    for at in 0..row.size {
      if rule.is_broken_at(row, at) { expected.push((rule.name, at)) }
    }
  }

  blockages = nearest.blockages(loaded.rules)
  expect blockages
      .map(found => (loaded.rules[found.rule].name, Int(found.violation.column)))
      .sorted()
    == expected
}

test "the parts are the model's, and are split into the same letters" (seed: Int) {
  language = make_up(seed)
  loaded = grammar.read(language.source())
  found = loaded.lexicon.parts.map(part => model.Part {
    form: part.form,
    gloss: part.gloss,
    letters: part.letters.map(id => unicode.nfc(loaded.alphabet.letters[id].text)),
  })

  expect found == language.parts()
}

test "analysis gives the model's readings, or its nearest attempt" (seed: Int) {
  language = make_up(seed)
  loaded = grammar.read(language.source())
  var analyzer = Analyzer(loaded)
  by_word = language.attempts(limit + 1).group_by(attempt => attempt.word)
  for word, all in by_word {
    var found = List<(List<PartId>, Text)>()
    has_longer = analyzer.each_reading(word, limit, (shown, parts) => found.push((parts, shown)))
    expect found == pasted_readings(language, by_word, word, limit)
    expect has_longer == finds_more_than(found.size, count => {
      analyzer.each_reading(word, high_limit, (_, _) => count())
    })

    if pasted_readings(language, by_word, word, limit + 1).size > found.size { expect has_longer }

    nearest = analyzer.explain(word).nearest else panic("the model has an attempt")
    check_nearest(language, loaded, nearest, all)
    is_faultless = model.words_in(word).any(one => analyzer.explain(one).nearest?.score.0 == 0)
    expect is_faultless == (has_longer or not found.is_empty())
  }

  for word in language.short_words(3) {
    if not by_word.has(word) {
      var found = List<(List<PartId>, Text)>()
      _ = analyzer.each_reading(word, limit, (shown, parts) => found.push((parts, shown)))
      expect found == pasted_readings(language, by_word, word, limit)
    }
  }
}

// No made-up alphabet has a z.
test "a word with a stray ending is followed up to it, unless a rule is in the way" (seed: Int) {
  language = make_up(seed)
  loaded = grammar.read(language.source())
  var analyzer = Analyzer(loaded)
  listed = language.parts()
  with_letters =
    language.attempts(limit).filter(attempt => attempt.parts.any(id => listed[id].form != "0"))
  for word, all in with_letters.group_by(attempt => attempt.word) {
    if word.is_empty() { continue }                      // There's nothing to follow.
    if not has_no_marks_around(word + "z") { continue }  // It's explained as its bare word.
    var said = ""
    _ = report.analyze(edit analyzer, word + "z", limit, line => said.add(line))
    if all.all(attempt => not attempt.broken.is_empty()) and said.contains("the rules allow no") {
      continue
    }

    expect said.ends_with(`but nothing that may follow fits "z"`)
  }
}

// A stray z leaves a word with no attempt, and doesn't change how far it can be followed.
test "an attempt with another root never hides how far a word can be followed" (seed: Int) {
  language = make_up(seed)
  loaded = grammar.read(language.source())
  var analyzer = Analyzer(loaded)
  for word in Set.of(language.attempts(limit).map(attempt => attempt.word)) {
    if not has_no_marks_around(word) { continue }  // It's explained as its bare word.
    var said = List<Text>()
    _ = report.analyze(edit analyzer, word, limit, line => said.push(line))
    if not said[0].ends_with(": no reading") { continue }

    attempt = analyzer.explain(word).nearest else panic("the model has an attempt")
    followed = analyzer.explain(word + "z").dead_end.parts
    last = said[said.size - 1]
    if followed.is_empty() or attempt.parts.first() == followed.first() {
      expect last.starts_with("  blocked by")
    } else {
      expect last.starts_with(
        "  got as far as {loaded.lexicon.forms(followed)} ({loaded.lexicon.glosses(followed)}), but"
      )
      expect said[said.size - 2].starts_with("  blocked by")

      // The word list can spell the word, so it isn't to blame once it has given a letter.
      if attempt.parts.any(id => loaded.lexicon.parts[id].form != "0") {
        expect not last.contains("nothing that may follow")
      }
    }
  }
}

fn ways_to_type(word: Str) -> List<Text> {
  first = unicode.first_graphemes(word, 1)
  var ways: List<Text> = [
    unicode.nfd(word),
    unicode.upper(word),
    unicode.upper(word.replace("i", "İ")),
    unicode.lower(word),
    unicode.upper(first) + word[first.size..],
  ]
  for from in model.apostrophes {
    for to in model.apostrophes { ways.push_unique(word.replace(from, to)) }
  }

  ways
}

test "a word is understood with capitals, other apostrophes or loose accents" (seed: Int) {
  language = make_up(seed)
  loaded = grammar.read(language.source())
  var analyzer = Analyzer(loaded)
  by_word = language.attempts(limit).group_by(attempt => attempt.word)
  for typed in by_word.keys().flat_map(word => ways_to_type(word)) {
    var found = List<(List<PartId>, Text)>()
    _ = analyzer.each_reading(typed, limit, (shown, parts) => found.push((parts, shown)))
    expect (typed, found) == (typed, pasted_readings(language, by_word, typed, limit))
  }
}

// Files each attempt under the requests that name it: by glosses, by forms, by both, and with a
// star for its last part.
fn by_request(language: Language, all: [Attempt]) -> Map<Text, List<Attempt>> {
  listed = language.parts()
  var filed = Map<Text, List<Attempt>>()
  for ids, group in all.group_by(attempt => attempt.parts) {
    if ids.is_empty() { continue }  // A request can't name no parts.
    parts = ids.map(id => listed[id])
    both = parts.map(part => "{part.form}={part.gloss}")
    starred = both[..both.size - 1] + ["*"]
    for names in [parts.map(part => part.gloss), parts.map(part => part.form), both, starred] {
      filed.get_or_insert(names.join("+"), []).extend(group)
    }
  }

  filed
}

test "generation gives the model's words, and each analyzes back to its parts" (seed: Int) {
  language = make_up(seed)
  loaded = grammar.read(language.source())
  var generator = Generator(loaded), analyzer = Analyzer(loaded)
  for request, all in by_request(language, language.attempts(limit + 1)) {
    var found = List<(List<PartId>, Text)>()
    has_longer = generator.each_reading(request, limit, (word, parts) => {
      found.push((parts, word))
      var comes_back = false
      _ = analyzer.each_reading(word, limit, (_, others) => if others == parts {
        comes_back = true
      })

      expect comes_back
    })

    expect (request, found) == (request, readings(all, limit))
    expect has_longer == finds_more_than(found.size, count => {
      generator.each_reading(request, high_limit, (_, _) => count())
    })

    if readings(all, limit + 1).size > found.size { expect has_longer }

    expect generator.misfit(request) is none
    nearest = generator.nearest_attempt(request) else panic("the model has an attempt")
    check_nearest(language, loaded, nearest, all)
  }
}

// Up to 4^40 sequences of parts fit the request, so this times out if they're tried one by one.
test "a request with no word to show is answered, however many sequences fit it" (seed: Int) {
  loaded = grammar.read(make_up(seed).source())
  var generator = Generator(loaded)
  request = "*" + "+*".repeat(39)
  has_longer = generator.each_reading(request, limit, (_, _) => panic("a reading over the limit"))
  nearest = generator.nearest_attempt(request)
  expect has_longer == (nearest is some(attempt) and attempt.score.0 == 0)
  expect (nearest is none) == (generator.misfit(request) is not none)
}

// All that's printed for some words and requests, apart from the lines that name a rule.
fn transcript(language: Language) -> List<Text> {
  loaded = grammar.read(language.source())
  var generator = Generator(loaded), analyzer = Analyzer(loaded), lines = List<Text>()
  [a, b, c] = language.letters else panic("a language has three written letters")
  for word in [a, b, a + b, c, c + a, a + b + a + b] {
    _ = report.analyze(edit analyzer, word, 6, line => lines.push(line))
  }

  for request in ["*", "*+*", "g10", "g00+g11+g10"] {
    _ = report.generate(edit generator, request, 6, line => lines.push(line))
  }

  lines.filter(line => not line.starts_with("  blocked by"))
}

test "the order of the rules changes nothing, and nor do their names" (seed: Int, shuffle: Int) {
  language = make_up(seed)
  var shuffled = copy language, rng = random.new(shuffle)
  rng.shuffle(edit shuffled.rules)
  for edit rule in shuffled.rules { rule.name = "rule {rng.next()}" }
  expect transcript(shuffled) == transcript(language)
}

fn make_up_with_swaps(seed: Int) -> Language {
  var rng = random.new(seed)
  model.make_up_with_swaps(edit rng)
}

// Some of the attempts' words as a reader might type them, and some words that may fit nothing.
fn mistyped_words(language: Language, all: [Attempt], seed: Int) -> Set<Text> {
  var rng = random.new(seed), words = Set.of(language.short_words(1))
  good = all.filter(attempt => attempt.broken.is_empty())
  for round in 0..8 {
    attempt = rng.choice(if round < 6 { good[..] } else { all }) else continue
    typed = language.mistype(attempt.letters, edit rng)
    words.add(typed)
    words.add(rng.choice(ways_to_type(typed)) else panic("there are ways"))
  }

  words
}

// The best of the attempts at each sequence of parts that keep every rule and could be typed as one
// of the words, up to a length. They're in the order in which they should be shown.
fn best_matches(language: Language, all: [Attempt], words: [Text], length: Int) -> List<Match> {
  good = all.filter(attempt => attempt.broken.is_empty() and attempt.length <= length)
  var fitting = List<Match>(), shown = Set<List<PartId>>()
  for letters, group in good.group_by(attempt => attempt.letters) {
    for word in words {
      swaps = language.fewest_swaps(letters, word) else continue
      fitting.append(group.map(one => Match {
        typed: word,
        spelling: one.word,
        parts: one.parts,
        swaps,
      }))
    }
  }

  fitting.sort_by(found => {
    rank = words.find(found.typed) else panic("it's one of the words")
    (found.swaps, found.parts, rank, unicode.nfd(found.spelling))
  })

  fitting.filter(found => shown.add(found.parts))
}

fn looked_up(language: Language, all: [Attempt], typed: Str, length: Int) -> List<Match> {
  best_matches(language, all, model.words_in(typed), length)
}

test "lookup gives the model's readings, each with its best spelling" (seed: Int) {
  language = make_up_with_swaps(seed)
  loaded = grammar.read(language.source())
  var analyzer = Analyzer(loaded)
  all = language.attempts(limit + 1)
  for typed in mistyped_words(language, all, seed) {
    var found = List<Match>()
    has_longer = analyzer.look_up(typed, limit, one => found.push(one))
    expect (typed, found) == (typed, looked_up(language, all, typed, limit))
    expect has_longer
      == finds_more_than(found.size, count => { analyzer.look_up(typed, high_limit, _ => count()) })

    if looked_up(language, all, typed, limit + 1).size > found.size { expect has_longer }
  }
}

test "lookup shows only words that generate builds, and analyze's with 0 swaps" (seed: Int) {
  language = make_up_with_swaps(seed)
  loaded = grammar.read(language.source())
  var analyzer = Analyzer(loaded), generator = Generator(loaded)
  for typed in mistyped_words(language, language.attempts(limit), seed) {
    var free = List<List<PartId>>(), analyzed = List<List<PartId>>()
    _ = analyzer.look_up(typed, limit, found => {
      if found.swaps == 0 { free.push(found.parts) }
      if found.parts.is_empty() { return }  // A request can't name no parts.
      var is_built = false
      _ = generator.each_reading(loaded.lexicon.glosses(found.parts), limit, (word, parts) => {
        if word == found.spelling and parts == found.parts { is_built = true }
      })

      expect is_built
    })

    _ = analyzer.each_reading(typed, limit, (_, parts) => analyzed.push(parts))
    expect (typed, free) == (typed, analyzed)
  }
}

fn lookup_features(language: Language, all: [Attempt], typed: Str) -> List<Feature> {
  found = looked_up(language, all, typed, limit)
  shorter = looked_up(language, all, typed, limit - 1)
  not_shown = all.filter(one => not found.any(best => best.spelling == one.word))
  others = looked_up(language, not_shown, typed, limit)
  [
    ("several swaps", found.any(one => one.swaps > 1)),
    ("several groups", Set.of(found.map(one => one.swaps)).size > 1),
    (
      "a cheaper spelling over the limit",
      shorter.any(one => found.any(best => best.parts == one.parts and best.swaps < one.swaps)),
    ),
    (
      "a tie",
      others.any(one => found.any(best => best.parts == one.parts and best.swaps == one.swaps)),
    ),
  ]
}

// The comparisons would still pass if the made-up swaps seldom did anything.
test "the made-up lookups often have each thing that's easy to get wrong" {
  expect_each_often(seed => {
    language = make_up_with_swaps(seed)
    all = language.attempts(limit)
    words = mistyped_words(language, all, seed).keys()
    words.flat_map(typed => lookup_features(language, all, typed))
  })
}

test "typed declarations change nothing that analyze and generate print" (seed: Int) {
  language = make_up_with_swaps(seed)
  without = Language { ..language, swaps: [] }
  expect transcript(language) == transcript(without)

  (loaded, plain) = (grammar.read(language.source()), grammar.read(without.source()))
  var analyzer = Analyzer(loaded), plain_analyzer = Analyzer(plain)
  for typed in mistyped_words(language, language.attempts(limit), seed) {
    var said = "", expected = ""
    _ = report.analyze(edit analyzer, typed, limit, line => said.add(line))
    _ = report.analyze(edit plain_analyzer, typed, limit, line => expected.add(line))
    expect said == expected
  }
}

test "a word that nothing fits gets what analyze prints, and at most one more line" (seed: Int) {
  language = make_up_with_swaps(seed)
  loaded = grammar.read(language.source())
  var analyzer = Analyzer(loaded)
  for typed in mistyped_words(language, language.attempts(limit), seed) {
    for word in [typed, typed + "z"] {
      var said = List<Text>(), analyzed = List<Text>()
      _ = report.look_up(edit analyzer, word, limit, line => said.push(line))
      if said.first() is some(first) and not first.ends_with(": no reading") { continue }

      _ = report.analyze(edit analyzer, word, limit, line => analyzed.push(line))
      if said.last() is some(last) and last.starts_with("  with swaps, got as far as ") {
        _ = said.pop()
      }

      expect said == analyzed
    }
  }
}

// With no rules or insertions, and where a word may end after any part, whole parts get to a stray
// z just if they're a reading of what's before it.
test "swaps follow a word up to a stray ending, with as few as can be" (seed: Int) {
  var language = make_up_with_swaps(seed)
  language.rules = []
  language.patterns = []
  language.pairs.retain(pair => pair.0 != "0")
  for edit class in language.classes {
    for edit entry in class.entries { entry.next.push_unique("end") }
  }

  loaded = grammar.read(language.source())
  var analyzer = Analyzer(loaded)
  all = language.attempts(limit)
  for typed in mistyped_words(language, all, seed) {
    best = copy best_matches(language, all, [typed], limit).first() else continue
    further = analyzer.dead_end_with_swaps(typed + "z")
    if typed.is_empty() or analyzer.explain(typed + "z").dead_end.rest == "z" {
      expect further is none
      continue
    }

    dead_end = further else panic("swaps get up to the z")
    expect dead_end.rest == "z" and not dead_end.is_blocked
    spellings = language.spellings(dead_end.parts)
    expect spellings.filter_map(letters => language.fewest_swaps(letters, typed)).min()
        is some(swaps)
      and swaps <= best.swaps
  }
}

// Half of the marks are apostrophes, which may be in the made-up letters and ways.
fn some_punctuation(edit rng: random.Rng) -> Text {
  choices = model.marks + [" ", " ", " "] + ["'", "’", "‘"].flat_map(mark => List.filled(6, mark))
  List.filled_by(rng.below(4), _ => rng.choice(choices) else panic("there are marks")).join("")
}

// Words as they might be typed, each with the same in punctuation.
fn pasted_words(language: Language, all: [Attempt], seed: Int) -> List<(Text, Text)> {
  var rng = random.new(seed)
  words = mistyped_words(language, all, seed).filter(word => not word.is_empty())
  words.map(word => (word, some_punctuation(edit rng) + word + some_punctuation(edit rng)))
}

test "a pasted word has the model's readings, each with the marks that it needs" (seed: Int) {
  language = make_up_with_swaps(seed)
  loaded = grammar.read(language.source())
  var analyzer = Analyzer(loaded)
  all = language.attempts(limit)
  by_word = all.group_by(attempt => attempt.word)
  for (_, pasted) in pasted_words(language, all, seed) {
    var analyzed = List<(List<PartId>, Text)>(), found = List<Match>()
    _ = analyzer.each_reading(pasted, limit, (shown, parts) => analyzed.push((parts, shown)))
    expect (pasted, analyzed) == (pasted, pasted_readings(language, by_word, pasted, limit))
    _ = analyzer.look_up(pasted, limit, one => found.push(one))
    expect (pasted, found) == (pasted, looked_up(language, all, pasted, limit))
  }
}

// What analyze or lookup prints, and whether that counts as success.
fn answer(edit analyzer: Analyzer, is_lookup: Bool, typed: Str) -> (List<Text>, Bool) {
  var said = List<Text>()
  is_success = if is_lookup {
    report.look_up(edit analyzer, typed, limit, line => said.push(line))
  } else {
    report.analyze(edit analyzer, typed, limit, line => said.push(line))
  }

  (said, is_success)
}

fn parts_shown(said: [Text]) -> Set<Text> {
  Set.of(said.filter_map(line => line.cut('\t').1.map(parts => "{parts}")))
}

test "punctuation costs a word no reading, and changes nothing unless it spells one" (seed: Int) {
  language = make_up_with_swaps(seed)
  loaded = grammar.read(language.source())
  var analyzer = Analyzer(loaded)
  spelled = language.letters + language.swaps.map(swap => swap.1)
  has_apostrophe = model.apostrophes.any(mark => spelled.join("").contains(mark))
  for (word, pasted) in pasted_words(language, language.attempts(limit), seed) {
    for is_lookup in [false, true] {
      plain = answer(edit analyzer, is_lookup, word)
      (said, is_success) = answer(edit analyzer, is_lookup, pasted)
      expect parts_shown(said).has_all(parts_shown(plain.0))
      if not has_apostrophe { expect (said, is_success) == plain }
      if said.first() is some(first) and first.ends_with(": no reading") {
        expect (said, is_success) == answer(edit analyzer, is_lookup, model.words_in(pasted)[0])
      }
    }
  }
}

// No made-up letter or way has a comma.
test "a mark inside a word is never ignored" (seed: Int) {
  language = make_up_with_swaps(seed)
  loaded = grammar.read(language.source())
  var analyzer = Analyzer(loaded), rng = random.new(seed)
  for (word, _) in pasted_words(language, language.attempts(limit), seed) {
    cut = unicode.first_graphemes(word, 1 + rng.below(3))
    split = "{cut},{word[cut.size..]}"
    if not has_no_marks_around(split) { continue }
    for is_lookup in [false, true] {
      expect answer(edit analyzer, is_lookup, "({split})").0[0] == "{split}: no reading"
    }
  }
}

fn mark_features(language: Language, all: [Attempt], pasted: Str) -> List<Feature> {
  shown = Set.of(looked_up(language, all, pasted, limit).map(one => one.typed))
  [
    ("a mark at the start", shown.any(word => model.marks.any(mark => word.starts_with(mark)))),
    ("a mark at the end", shown.any(word => model.marks.any(mark => word.ends_with(mark)))),
    ("readings with different marks", shown.size > 1),
  ]
}

// The comparisons would still pass if the marks were seldom letters.
test "the made-up pasted words often need some of their marks" {
  set_time_limit(120s)
  expect_each_often(seed => {
    language = make_up_with_swaps(seed)
    all = language.attempts(limit)
    words = pasted_words(language, all, seed)
    words.flat_map(((_, pasted)) => mark_features(language, all, pasted))
  })
}
