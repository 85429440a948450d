import ./preparation { Margins }
import ./samples { endless, english }

// Takes any marks at the ends of a word to be part of it, so that it can be explained as it stands.
pub fn explain_whole(edit analyzer: Analyzer, typed: Str, swaps: [Swap] = []) -> Explanation {
  analyzer.explain(preparation.with_margins(analyzer.prepare(typed, swaps), Margins {}))
}

// Each reading's parts with the word that's shown for it, and whether the limit hides others.
pub fn list_readings(
  edit analyzer: Analyzer,
  typed: Str,
  limit: Int,
) -> (List<(List<PartId>, Text)>, Bool) {
  word = analyzer.prepare(typed)
  var found = List<(List<PartId>, Text)>()
  has_longer = analyzer.each_reading(word, limit, (shown, parts) => found.push((parts, shown)))
  (found, has_longer)
}

// The same for a lookup, with the grammar's swaps.
pub fn list_matches(edit analyzer: Analyzer, typed: Str, limit: Int) -> (List<Match>, Bool) {
  word = analyzer.prepare(typed, analyzer.grammar.swaps)
  var found = List<Match>()
  has_longer = analyzer.look_up(word, limit, one => found.push(one))
  (found, has_longer)
}

fn readings(text: Str, word: Str, limit: Int = 100) -> Text {
  loaded = grammar.read(text)
  var analyzer = Analyzer(loaded)
  (found, has_longer) = list_readings(edit analyzer, word, limit)
  var shown = found.map(((parts, _)) => loaded.lexicon.glosses(parts))
  if has_longer { shown.push("...") }
  shown.join(", ")
}

test "every reading is found, in the order of the word list" {
  expect readings(english, "cats") == "cat+PL"
  expect readings(english, "dishes") == "dish+PL"
  expect readings(english, "fly") == "insect+SG, soar"
  expect readings(english, "flies") == "insect+PL, soar+3SG"
}

test "a word that breaks a rule or a class has no reading" {
  expect readings(english, each("foxs", "cates", "flys", "flis", "fli", "boss")) == ""
  expect readings(english, each("s", "mis", "miscat", "catsx", "")) == ""
}

test "two letters that meet may look like a third" {
  expect readings(english, "mishap") == "wrongly+happen"
}

test "capitals, other apostrophes and decomposed accents are understood" {
  expect readings(english, each("Cafés", "CAFE\u{301}S")) == "cafe+PL"
  expect readings(english, each("cat's", "cat’s", "catʼs")) == "of the cat"
}

test "a capital that's a letter of its own stays one" {
  text = "letters q Q a\nstart Root\nclass Root -> end\n  qa small\n  Qa large"
  expect readings(text, "QA") == "large" and readings(text, "qa") == "small"
}

test "the limit counts letters, insertions and parts, and says when it hides a reading" {
  expect readings(english, "foxes", 7) == "fox+PL" and readings(english, "foxes", 6) == "..."
  expect readings(english, "fly", 4) == "soar, ..."
  expect readings(endless, "ha", 5) == "root, root+AGAIN, root+AGAIN+AGAIN, ..."
}

test "a part that's reached in two ways gives one reading" {
  text = "letters a\nstart A B\nclass A -> end\n  a one\nclass B -> end\n  a one\n  a one"
  expect readings(text, "a") == "one"
}

const marked = """
  letters a ' t t'
  pairs t':t
  start Root
  class Root -> end
    ta    plain
    'ta   before
    ta'   after
    at'   either
    '     alone
    0     silence
  """

// Each reading of a word with margins, and how many bytes it leaves out at each end.
fn readings_within(text: Str, margins: Margins) -> Text {
  loaded = grammar.read(marked)
  var analyzer = Analyzer(loaded), shown = List<Text>()
  word = preparation.with_margins(analyzer.prepare(text), margins)
  found = analyzer.readings_of(word)
  walks = Walks(loaded, found, word)
  _ = lattice.each_parts(found.parts(), 100, parts => {
    ignored = walks.ignored_by(parts, 100)
    shown.push("{ignored.before} {loaded.lexicon.glosses(parts)} {ignored.after}")
  })

  shown.join(", ")
}

test "a reading may leave out any of a word's margins, and nothing else" {
  expect readings_within(".'ta'.", Margins { before: 2, after: 2 })
    == "2 plain 2, 1 before 2, 2 after 1"
  expect readings_within(".'ta'.", Margins { before: 1, after: 2 }) == "1 before 2"
  expect readings_within(".'ta'.", Margins { before: 2, after: 1 }) == "2 after 1"
  expect readings_within("'.ta.'", Margins { before: 2, after: 2 }) == "2 plain 2"
}

test "parts that fit with or without a mark are one reading, which leaves it out" {
  expect readings_within("at'", Margins { after: 1 }) == "0 either 1"
}

test "a reading never leaves out the whole word" {
  expect readings_within(".'.", Margins { before: 3, after: 3 }) == "1 alone 1"
  expect readings_within("..", Margins { before: 2, after: 2 }) == ""
  expect readings_within("", Margins {}) == "0 silence 0"
}
