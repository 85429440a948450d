// Compares analysis and its explanations with the model, on made-up grammars.
import unicode
import ../analysis { Analyzer, explain_whole, list_readings }
import ../grammar
import ../model
import ../report { Reporter, answer_to }
import ./helpers {
  check_nearest, finds_more_than, has_no_marks_around, high_limit, limit, make_up, pasted_readings,
  ways_to_type,
}

test "the parts are the model's, and are split into the same letters" (seed: Int) {
  language = make_up(seed)
  loaded = grammar.read(language.source())
  found = loaded.lexicon.parts.map(part => model.Part {
    form: part.form,
    gloss: part.gloss,
    letters: part.letters.map(id => unicode.nfc(loaded.alphabet.letters[id].text)),
  })

  expect found == language.parts()
}

test "analysis gives the model's readings, or its nearest attempt" (seed: Int) {
  language = make_up(seed)
  loaded = grammar.read(language.source())
  var analyzer = Analyzer(loaded)
  by_word = language.attempts(limit + 1).group_by(attempt => attempt.word)
  for word, all in by_word {
    (found, has_longer) = list_readings(edit analyzer, word, limit)
    expect found == pasted_readings(language, by_word, word, limit)
    expect has_longer == finds_more_than(found.size, count => {
      analyzer.each_reading(analyzer.prepare(word), high_limit, (_, _) => count())
    })

    if pasted_readings(language, by_word, word, limit + 1).size > found.size { expect has_longer }

    nearest = explain_whole(edit analyzer, word).nearest else panic("the model has an attempt")
    check_nearest(language, loaded, nearest, all)
    is_faultless =
      model.words_in(word).any(one => explain_whole(edit analyzer, one).nearest?.score.0 == 0)
    expect is_faultless == (has_longer or not found.is_empty())
  }

  for word in language.short_words(3) {
    if not by_word.has(word) {
      (found, _) = list_readings(edit analyzer, word, limit)
      expect found == pasted_readings(language, by_word, word, limit)
    }
  }
}

test "a word is understood with capitals, other apostrophes or loose accents" (seed: Int) {
  language = make_up(seed)
  loaded = grammar.read(language.source())
  var analyzer = Analyzer(loaded)
  by_word = language.attempts(limit).group_by(attempt => attempt.word)
  for typed in by_word.keys().flat_map(word => ways_to_type(word)) {
    (found, _) = list_readings(edit analyzer, typed, limit)
    expect (typed, found) == (typed, pasted_readings(language, by_word, typed, limit))
  }
}

// No made-up alphabet has a z.
test "a word with a stray ending is followed up to it, unless a rule is in the way" (seed: Int) {
  language = make_up(seed)
  loaded = grammar.read(language.source())
  var analyze = Reporter(loaded, :analyze, limit)
  listed = language.parts()
  with_letters =
    language.attempts(limit).filter(attempt => attempt.parts.any(id => listed[id].form != "0"))
  for word, all in with_letters.group_by(attempt => attempt.word) {
    if word.is_empty() { continue }                      // There's nothing to follow.
    if not has_no_marks_around(word + "z") { continue }  // It's explained as its bare word.
    said = answer_to(edit analyze, word + "z").0.join("")
    if all.all(attempt => not attempt.broken.is_empty()) and said.contains("the rules allow no") {
      continue
    }

    expect said.ends_with(`but nothing that may follow fits "z"`)
  }
}

// A stray z leaves a word with no attempt, and doesn't change how far it can be followed.
test "an attempt with another root never hides how far a word can be followed" (seed: Int) {
  language = make_up(seed)
  loaded = grammar.read(language.source())
  var analyzer = Analyzer(loaded), analyze = Reporter(loaded, :analyze, limit)
  for word in Set.of(language.attempts(limit).map(attempt => attempt.word)) {
    if not has_no_marks_around(word) { continue }  // It's explained as its bare word.
    (said, _) = answer_to(edit analyze, word)
    if not said[0].ends_with(": no reading") { continue }

    attempt = explain_whole(edit analyzer, word).nearest else panic("the model has an attempt")
    followed = explain_whole(edit analyzer, word + "z").dead_end.parts
    last = said[said.size - 1]
    if followed.is_empty() or attempt.parts.first() == followed.first() {
      expect last.starts_with("  blocked by")
    } else {
      expect last.starts_with(
        "  got as far as {loaded.lexicon.forms(followed)} ({loaded.lexicon.glosses(followed)}), but"
      )
      expect said[said.size - 2].starts_with("  blocked by")

      // The word list can spell the word, so it isn't to blame once it has given a letter.
      if attempt.parts.any(id => loaded.lexicon.parts[id].form != "0") {
        expect not last.contains("nothing that may follow")
      }
    }
  }
}
