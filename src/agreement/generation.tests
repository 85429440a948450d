// Compares generation with the model and with analysis, on made-up grammars.
import random
import ../analysis { Analyzer, list_readings }
import ../generation { Generator }
import ../grammar
import ../lexicon { PartId }
import ../model { Attempt, Language }
import ./helpers {
  check_nearest, finds_more_than, high_limit, limit, make_up, readings, transcript,
}

// Files each attempt under the requests that name it: by glosses, by forms, by both, and with a
// star for its last part.
fn by_request(language: Language, all: [Attempt]) -> Map<Text, List<Attempt>> {
  listed = language.parts()
  var filed = Map<Text, List<Attempt>>()
  for ids, group in all.group_by(attempt => attempt.parts) {
    if ids.is_empty() { continue }  // A request can't name no parts.
    parts = ids.map(id => listed[id])
    both = parts.map(part => "{part.form}={part.gloss}")
    starred = both[..both.size - 1] + ["*"]
    for names in [parts.map(part => part.gloss), parts.map(part => part.form), both, starred] {
      filed.get_or_insert(names.join("+"), []).extend(group)
    }
  }

  filed
}

test "generation gives the model's words, and each analyzes back to its parts" (seed: Int) {
  language = make_up(seed)
  loaded = grammar.read(language.source())
  var generator = Generator(loaded), analyzer = Analyzer(loaded)
  for request, all in by_request(language, language.attempts(limit + 1)) {
    var found = List<(List<PartId>, Text)>()
    has_longer = generator.each_reading(request, limit, (word, parts) => {
      found.push((parts, word))
      (back, _) = list_readings(edit analyzer, word, limit)
      expect back.any(((others, _)) => others == parts)
    })

    expect (request, found) == (request, readings(all, limit))
    expect has_longer == finds_more_than(found.size, count => {
      generator.each_reading(request, high_limit, (_, _) => count())
    })

    if readings(all, limit + 1).size > found.size { expect has_longer }

    expect generator.misfit(request) is none
    nearest = generator.nearest_attempt(request) else panic("the model has an attempt")
    check_nearest(language, loaded, nearest, all)
  }
}

// Up to 4^40 sequences of parts fit the request, so this times out if they're tried one by one.
test "a request with no word to show is answered, however many sequences fit it" (seed: Int) {
  loaded = grammar.read(make_up(seed).source())
  var generator = Generator(loaded)
  request = "*" + "+*".repeat(39)
  has_longer = generator.each_reading(request, limit, (_, _) => panic("a reading over the limit"))
  nearest = generator.nearest_attempt(request)
  expect has_longer == (nearest is some(attempt) and attempt.score.0 == 0)
  expect (nearest is none) == (generator.misfit(request) is not none)
}

test "the order of the rules changes nothing, and nor do their names" (seed: Int, shuffle: Int) {
  language = make_up(seed)
  var shuffled = copy language, rng = random.new(shuffle)
  rng.shuffle(edit shuffled.rules)
  for edit rule in shuffled.rules { rule.name = "rule {rng.next()}" }
  expect transcript(shuffled) == transcript(language)
}
