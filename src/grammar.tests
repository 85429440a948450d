import ./lexicon { Entry, Part, end_class, start_class }

// Adds to a small, correct grammar, from line 5 on.
fn mistake_in(more: Str) -> Text {
  _ = read("letters a i k ch\nstart Root\nclass Root -> end\n  ka be\n{more}") catch e {
    return "{e.line}: {e.message}"
  }

  "no mistake"
}

test "classes say what follows them, and an entry can say otherwise" {
  words = read("""
    start Root
    class Root -> Number
      chaki  dry foot
      ka     be -> end Root
    optional class Number -> end
      0      SG
      ka     be
    letters a i k ch
    """).lexicon
  expect words.parts == [
    Part { form: "chaki", gloss: "dry foot", letters: [3, 0, 2, 1] },
    Part { form: "ka", gloss: "be", letters: [2, 0] },
    Part { form: "0", gloss: "SG", letters: [] },
  ]
  expect words.classes[start_class].skips_to == [2]
  expect words.classes[2].entries
    == [Entry { part: 0, next: [3] }, Entry { part: 1, next: [end_class, 2] }]
  expect words.classes[2].skips_to.is_empty() and words.classes[3].skips_to == [end_class]
  expect words.classes[3].entries.map(entry => entry.part) == [2, 1]
}

test "a mistake in the letters or the word list is reported with its line" {
  expect mistake_in("") == "no mistake"
  expect mistake_in("abstract\n  k") == "6: `k` is declared twice"
  expect mistake_in("  kaha x") == "5: in `kaha`, no declared letter begins `ha`"
  expect mistake_in("  . x") == "5: a dot in `.` isn't between two letters"
  expect mistake_in("  ki -> end") == "5: expected a form and its gloss"
  expect mistake_in("  ki 1+2") == "5: a gloss can't have a +, which separates parts"
  expect mistake_in("  ki x -> Case") == "5: there's no class `Case`"
  expect mistake_in("  ki x ->") == "5: expected the name of a class, or `end`"
  expect mistake_in("class Root") == "5: the name `Root` is already taken"
  expect mistake_in("class end") == "5: the name `end` is already taken"
  expect mistake_in("class A B").starts_with("5: expected `class NAME")
  expect mistake_in("class Case\n  ki x").starts_with("6: say what follows")
  expect mistake_in("optional class Case").starts_with("5: an optional class needs")
  expect read("letters a") fails source.Mistake { line: 1, .. }
}
