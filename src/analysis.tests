import ./samples { endless, english }

fn readings(text: Str, word: Str, limit: Int = 100) -> Text {
  loaded = grammar.read(text)
  var analyzer = Analyzer(loaded), found = List<Text>()
  has_longer =
    analyzer.each_reading(word, limit, parts => { found.push(loaded.lexicon.glosses(parts)) })
  if has_longer { found.push("...") }
  found.join(", ")
}

test "every reading is found, in the order of the word list" {
  expect readings(english, "cats") == "cat+PL"
  expect readings(english, "dishes") == "dish+PL"
  expect readings(english, "fly") == "insect+SG, soar"
  expect readings(english, "flies") == "insect+PL, soar+3SG"
}

test "a word that breaks a rule or a class has no reading" {
  expect readings(english, each("foxs", "cates", "flys", "flis", "fli", "boss")) == ""
  expect readings(english, each("s", "mis", "miscat", "catsx", "")) == ""
}

test "two letters that meet may look like a third" {
  expect readings(english, "mishap") == "wrongly+happen"
}

test "capitals, other apostrophes and decomposed accents are understood" {
  expect readings(english, each("Cafés", "CAFE\u{301}S")) == "cafe+PL"
  expect readings(english, each("cat's", "cat’s", "catʼs")) == "of the cat"
}

test "a capital that's a letter of its own stays one" {
  text = "letters q Q a\nstart Root\nclass Root -> end\n  qa small\n  Qa large"
  expect readings(text, "QA") == "large" and readings(text, "qa") == "small"
}

test "the limit counts letters, insertions and parts, and says when it hides a reading" {
  expect readings(english, "foxes", 7) == "fox+PL" and readings(english, "foxes", 6) == "..."
  expect readings(english, "fly", 4) == "soar, ..."
  expect readings(endless, "ha", 5) == "root, root+AGAIN, root+AGAIN+AGAIN, ..."
}

test "a part that's reached in two ways gives one reading" {
  text = "letters a\nstart A B\nclass A -> end\n  a one\nclass B -> end\n  a one\n  a one"
  expect readings(text, "a") == "one"
}
