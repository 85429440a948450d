import unicode
import ./lexicon { Entry, Part, end_class, start_class }

// Adds to a small, correct grammar, from line 5 on.
fn mistake_in(more: Str) -> Text {
  _ = read("letters a i k ch\nstart Root\nclass Root -> end\n  ka be\n{more}") catch e {
    return "{e.line}: {e.message}"
  }

  "no mistake"
}

test "classes say what follows them, and an entry can say otherwise" {
  words = read("""
    start Root
    class Root -> Number
      chaki  dry foot
      ka     be -> end Root
    optional class Number -> end
      0      SG
      ka     be
    letters a i k ch
    """).lexicon
  expect words.parts == [
    Part { form: "chaki", gloss: "dry foot", letters: [3, 0, 2, 1] },
    Part { form: "ka", gloss: "be", letters: [2, 0] },
    Part { form: "0", gloss: "SG", letters: [] },
  ]
  expect words.classes[start_class].skips_to == [2]
  expect words.classes[2].entries
    == [Entry { part: 0, next: [3] }, Entry { part: 1, next: [end_class, 2] }]
  expect words.classes[2].skips_to.is_empty() and words.classes[3].skips_to == [end_class]
  expect words.classes[3].entries.map(entry => entry.part) == [2, 1]
}

test "a mistake in the letters or the word list is reported with its line" {
  expect mistake_in("") == "no mistake"
  expect mistake_in("abstract\n  k") == "6: `k` is declared twice"
  expect mistake_in("  kaha x") == "5: in `kaha`, no declared letter begins `ha`"
  expect mistake_in("  . x") == "5: a dot in `.` isn't between two letters"
  expect mistake_in("  ki -> end") == "5: expected a form and its gloss"
  expect mistake_in("  ki 1+2") == "5: a gloss can't have a +, which separates parts"
  expect mistake_in("  ki x -> Case") == "5: there's no class `Case`"
  expect mistake_in("  ki x ->") == "5: expected the name of a class, or `end`"
  expect mistake_in("class Root") == "5: the name `Root` is already taken"
  expect mistake_in("class end") == "5: the name `end` is already taken"
  expect mistake_in("class A B").starts_with("5: expected `class NAME")
  expect mistake_in("class Case\n  ki x").starts_with("6: say what follows")
  expect mistake_in("optional class Case").starts_with("5: an optional class needs")
  expect read("letters a") fails source.Mistake { line: 1, .. }
}

test "an arrow that's stuck to a word of a gloss is a mistake" {
  entry = each("frozen ->end", "frozen-> end", "frozen->end", "frozen->Later", "1->2->end Root")
  expect mistake_in("  ki {entry}\nclass Later").ends_with("Write a space on each side of `->`")
  expect mistake_in("class Later\n  ki {entry}").starts_with("6: the gloss has an arrow in `")
}

test "a comment that's stuck to a gloss is a mistake" {
  expect mistake_in("  ki {each("house// note", "house//note", "house// note -> Nowhere")}")
    == "5: a gloss can't have //. To begin a comment, write a space before it"
}

test "other arrows and slashes are part of a gloss" {
  gloss = each("1->2", "go->start", "go->ending", "end->go", "weekend", "a - > b", "he/she / /")
  words = read("letters a\nstart Root\nclass Root -> end\n  a {gloss} // a->end//").lexicon
  expect words.glosses([0]) == gloss
}

// Says whether a row of pairs breaks a rule. The row is written as in "k:k +:0 a:i".
fn allows(rule: Str, row: Str) -> Bool {
  loaded = read("""
    letters a i h ch
    abstract A
    set Vowel = a i
    set Any = Vowel h ch A
    pairs A:a A:0 a:i 0:h
    pattern Silence = :0*
    start end
    rule tried
      {rule}
    """)
  ids: List<Size> = "#:# {row} #:#".words().map(text => {
    loaded.pairs.all.find_where(pair => pair.text(loaded.alphabet) == text) else panic("no pair")
  })

  loaded.rules[0].violations(ids).is_empty()
}

test "a term matches a letter on either side, or on both" {
  rows = ["a:a ch:ch", "a:i ch:ch", "A:a ch:ch", "i:i ch:ch", "A:0 ch:ch", "+:0 ch:ch", "ch:ch"]
  for (left, expected) in [
    ("a", "y------"),
    ("a:", "yy-----"),
    (":a", "y-y----"),
    ("Vowel", "yy-y---"),
    (":Vowel", "yyyy---"),
    ("Any:", "yyyyy--"),
    (":0", "----yy-"),
    ("+", "-----y-"),
    ("?", "yyyyyy-"),
    ("#", "------y"),
    (`\[a: | +]`, "--yyy--"),
  ] {
    found = rows.map(row => if allows("ch:ch => {left} _", row) { "y" } else { "-" }).join("")
    expect (left, found[..]) == (left, expected)
  }
}

test "contexts have choices, optional parts, repeats and named patterns" {
  rule = "a:i => _ (h) [i | ch] #;\n  ch Silence _;"
  expect allows(rule, each("a:i i:i", "a:i h:h ch:ch", "ch:ch a:i", "ch:ch A:0 +:0 a:i"))
  expect not allows(rule, each("a:i", "a:i h:h h:h i:i", "a:i i:i a:a", "ch:ch A:a a:i"))
}

test "a rule about h doesn't see the h in ch" {
  expect not allows("a:i => h _", "ch:ch a:i") and allows("a:i => h _", "h:h a:i")
  expect allows("h:0 <= _", "ch:ch") and not allows("h:0 <= _", "h:h")
}

test "a rule brings its own pairs, unless it only forbids them" {
  expect allows("Vowel:0 => _ h", "i:0 h:h")
  expect mistake_in("rule r\n  a:i /<= _ k").starts_with("6: `a:i` matches no pair")
}

test "a mistake in a rule is reported with its line" {
  expect mistake_in("rule r").starts_with("5: expected `rule NAME`")
  expect mistake_in("rule r\n  a:i => _\nrule r\n  i:a => _") == "7: two rules have this name"
  expect mistake_in("rule r\n  => _") == "6: expected a pair such as u:a, but found `=>`"
  expect mistake_in("rule r\n  a:i _") == "6: expected =>, <=, <=> or /<=, but found `_`"
  expect mistake_in("rule r\n  a:i => k") == "6: expected `_`"
  expect mistake_in("rule r\n  a:i => k _\n  ch _") == "7: expected `;`, but found `_`"
  expect mistake_in("rule r\n  a:i => [k _") == "6: expected `]`, but found `_`"
  expect mistake_in("rule r\n  a:i => \\[k a] _").starts_with("6: expected single pairs after")
  expect mistake_in("rule r\n  a:i => ka _").starts_with("6: `ka` has a name that isn't declared")
  expect mistake_in("rule r\n  a:i => {"[".repeat(9999)}").starts_with("6: expected fewer brackets")
  expect mistake_in("rule r\n  a: => _").starts_with("6: `a:` has to say what's written")
}

test "a mistake in a set, a pair or a pattern is reported with its line" {
  expect mistake_in("set a = i") == "5: the name `a` is already taken"
  expect mistake_in("set V a") == "5: expected `set NAME = ...`"
  expect mistake_in("set V = a\n  e") == "6: `e` isn't a letter or an earlier set"
  expect mistake_in("pairs 0:0") == "5: `0:0` needs a letter or a set before its colon"
  expect mistake_in("pairs a:c") == "5: `a:c` needs a single letter, or 0, after its colon"
  expect mistake_in("abstract A\npairs a:A") == "6: `a:A` would write an abstract letter"
  expect mistake_in("abstract A").starts_with("5: no pair says how `A` is written")
  expect mistake_in("abstract A\npairs A:0\npattern P = A").ends_with("add a colon")
  expect mistake_in("pattern P = P").starts_with("5: `P` has a name that isn't declared")
  expect mistake_in("pattern P = a ]") == "5: expected the end of the pattern, but found `]`"
}

test "a colon that touches a group is a mistake" {
  slip = each("[a | i]:0", "(a):0", "[a | i]:", "a:[i | k]", "a:(i)", ":[a | i]", "[a]:[i]")
  before = each("pattern P = k\n ", "rule r\n  k:0 => k _", "rule r\n  k:0 => _ k ;")
  expect mistake_in("{before} {slip}").starts_with("6: a colon can't join a group")
}

fn swaps_in(declarations: Str) -> Text {
  loaded = read("{declarations}\nletters k k' ñ =\nstart end")
  texts = loaded.swaps.map(swap => "{loaded.alphabet.letters[swap.letter].text}:{swap.way}")
  unicode.nfc(texts.join(" "))
}

test "typed declarations add up, in any order and over several lines" {
  declarations = each(
    "typed k k' = c qu",
    "typed k' = qu c\ntyped k = qu\ntyped k k' k = c",
    "typed k\n  k' = c // as in Spanish\n  qu",
    "typed\n  k k'\n  =\n  c qu",
  )
  expect swaps_in(declarations) == "k:c k:qu k':c k':qu"
}

test "a way has any characters that a letter may have, or is 0 for none" {
  expect swaps_in("typed n\u{303} = 0 00 a: %a É ->") == "ñ: ñ:%a ñ:-> ñ:00 ñ:É ñ:a:"
  expect swaps_in("typed = = 0\ntyped k = =") == "k:= =:"
}

test "a mistake in a typed declaration is reported with its line" {
  shape = each("", "k", "k c", "k=c", "k =c", "k c\n  a i", "= c", "= c qu", "k =", "k a =", "=")
  expect mistake_in("typed {shape}")
    == "5: expected `typed LETTERS = WAYS`, as in `typed k k' = c qu`"

  left = each("U", "Vowel", "0", "c", "ka", "K")
  expect mistake_in("abstract U\npairs U:a\nset Vowel = a i\ntyped k\n  {left} = o")
    == "9: `{left}` isn't from `letters`, so it's never typed"

  way = each("c.h", "+", "\u{303}")
  expect mistake_in("typed k = c\n  {way}")
    .starts_with("6: a way is written as a letter is, but `{way}` can't be a letter, since")
}
