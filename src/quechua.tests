// Tests of what the sample grammar, examples/quechua.grammar, says about Quechua.
import ./analysis { Analyzer, list_matches, list_readings }
import ./generation { Generator }
import ./grammar
import ./samples { quechua }

fn forms_of(word: Str) -> Text {
  loaded = grammar.read(quechua)
  var analyzer = Analyzer(loaded)
  (found, _) = list_readings(edit analyzer, word, 100)
  found.map(((parts, _)) => loaded.lexicon.forms(parts)).join(", ")
}

test "U may be written o near q" {
  expect forms_of("qollqe") == "qullqi"
  expect forms_of(each("aparqon", "aparqun")) == "apa+rqU+n"
  expect forms_of("purikorqan") == "puri+kU+rqa+n"
}

test "U isn't written o away from q, or where it has to be lowered" {
  expect forms_of(each("purikon", "aparqomun", "aparqomoq", "aparqocheq")) == ""
}

test "U is lowered before a suffix that's in the old spelling" {
  expect forms_of("aparqamoq") == "apa+rqU+mu+q" and forms_of("aparqumoq") == ""
  expect forms_of("aparqacheq") == "apa+rqU+chi+q" and forms_of("aparqucheq") == ""
}

// The word with o for any of the u's that are near a q, whatever letter they come from.
fn with_old_o(word: Str) -> Set<Text> {
  var ways: List<Text> = [""]
  pieces = word.split('u').list()
  for index, piece in pieces[1..] {
    before = pieces[index]
    is_near = ["q", "qh", "q'"].any(uvular => before.ends_with(uvular))
      or ["q", "lq", "llq", "nq", "rq"].any(start => piece.starts_with(start))
    vowels: List<Text> = if is_near { ["u", "o"] } else { ["u"] }
    ways = ways.flat_map(way => vowels.map(vowel => "{way}{before}{vowel}"))
  }

  Set.of(ways.map(way => "{way}{pieces[pieces.size - 1]}"))
}

test "the old spellings have o for any u near q, and otherwise only e for i" {
  loaded = grammar.read(quechua)
  var generator = Generator(loaded), by_parts = Map<Text, List<Text>>()
  request = each("apa", "mikhu", "qullqi") + "+*".repeat(each(1..=4))
  _ = generator.each_reading(request, 100, (word, parts) => {
    by_parts.get_or_insert(loaded.lexicon.glosses(parts), []).push(word)
  })

  expect not by_parts.is_empty()
  for _, words in by_parts {
    today = words.map(word => word.replace("o", "u").replace("e", "i"))
    expect Set.of(today).keys() == [today[0]]
    expect Set.of(words.filter(word => not word.has('e'))) == with_old_o(today[0])
  }
}

fn looked_up(word: Str) -> Text {
  loaded = grammar.read(quechua)
  var analyzer = Analyzer(loaded)
  (found, _) = list_matches(edit analyzer, word, 100)
  found.map(one => "{one.spelling} {one.swaps}").join(", ")
}

test "words are found as readers type them, though analysis has no reading for them" {
  (typed, found) = each(
    ("tanta", "t'anta 1"),
    ("nanpi", "ñanpi 1"),
    ("micuni", "mikhuni 1"),
    ("huasicunapi", "wasikunapi 2"),
    ("quillata", "killata 1"),
    ("yawarnenqa", "yawarninqa 1"),
  )
  expect looked_up(typed) == found and forms_of(typed) == ""
}

test "every word of three parts is found without its apostrophes and tildes" {
  loaded = grammar.read(quechua)
  var generator = Generator(loaded), analyzer = Analyzer(loaded), count = 0
  _ = generator.each_reading("*+*+*", 100, (word, parts) => {
    (found, _) = list_matches(edit analyzer, word.replace("'", "").replace("ñ", "n"), 100)
    is_found = found.any(one => one.parts == parts and one.spelling == word)
    expect (word, is_found) == (word, true)
    count += 1
  })

  expect count >= 5890
}
