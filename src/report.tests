import ./samples { english, quechua }

// The lines that are printed for a word or a request, and whether that counts as a success.
pub fn answer_to(edit reporter: Reporter, input: Str) -> (List<Text>, Bool) {
  var lines = List<Text>()
  is_success = reporter.answer(input, line => lines.push(line))
  (lines, is_success)
}

fn printed(text: Str, command: Command, input: Str, limit: Int = 100) -> Text {
  loaded = grammar.read(text)
  var reporter = Reporter(loaded, command, limit)
  answer_to(edit reporter, input).0.join("\n")
}

fn analyzed(text: Str, word: Str) -> Text { printed(text, :analyze, word) }

fn generated(text: Str, request: Str) -> Text { printed(text, :generate, request) }

test "a blocked word is shown on both levels, with the rule and the place" {
  expect analyzed(quechua, "llamk'akumun") == """
    llamk'akumun: no reading
      nearest attempt: llamk'a+kU+mu+n (work+REFL+HITHER+3)
      underlying  # ll a m k' a + k U + m u + n #
      written     # ll a m k' a 0 k u 0 m u 0 n #
                                    ^
      blocked by rule "u is lowered before mu, pu and chi" (line 34): U:u has to be U:a here
    """
}

test "every rule that the nearest attempt breaks is named, from left to right" {
  expect analyzed(quechua, "wasiniy") == """
    wasiniy: no reading
      nearest attempt: wasi+NIy (house+1SG.POSS)
      underlying  # w a s i + N I y #
      written     # w a s i 0 n i y #
                              ^ ^
      blocked by rule "ni joins a consonant to a possessor" (line 22): N:n is outside the rule's context
      blocked by rule "a short suffix keeps its vowel after a consonant" (line 26): I:i is outside the rule's context
    """
}

test "a missing insertion is named" {
  expect analyzed(english, "dishs").ends_with("(line 3): 0:e is missing before s:s")
}

test "parts that can't be written at all are explained in the same way" {
  expect generated(english, "boss+SG") == """
    boss+SG: no reading
      nearest attempt: boss+0 (boss+SG)
      underlying  # b o s s #
      written     # b o s s #
                          ^
      blocked by rule "no double s" (line 7): s:s is forbidden here
    """
}

fn explanation(report: Str) -> Text { report.lines()[1..].join("\n").trim() }

test "a word that the word list can't spell is followed as far as it goes" {
  expect explanation(analyzed(quechua, "wasikunakama"))
    == `got as far as wasi+kuna (house+PL), but nothing that may follow fits "kama"`
  expect explanation(analyzed(quechua, "wasiñx"))
    == `got as far as wasi (house), but nothing that may follow fits "ñx"`
  expect explanation(analyzed(quechua, "puriRqa"))
    == "got as far as puri+rqa (walk+PST), but the word can't end there"
  expect explanation(analyzed(quechua, each("urqu", "was", "")))
    == "no root fits the start of the word"
}

test "the word list isn't blamed where the rules stopped a word from being followed" {
  expect explanation(analyzed(quechua, "purikumunx"))
    == `got as far as puri+kU (walk+REFL), but the rules allow nothing that fits "munx"`
  expect explanation(analyzed(quechua, "simekunakama"))
    == `got as far as simi (word), but the rules allow nothing that fits "kunakama"`
  expect explanation(analyzed(quechua, "semikunakama"))
    == "the rules allow no root that fits the start of the word"
}

test "a root isn't passed over for inserted letters that look like it" {
  text = "letters a\npairs 0:a\nstart Root\noptional class Root -> end\n  a root"
  expect explanation(analyzed(text, "ax"))
    == `got as far as a (root), but nothing that may follow fits "x"`
}

const road = """
  letters a i k m n ñ p u
  set Vowel = a i u
  rule a vowel drops before a vowel
    Vowel:0 <=> _ + Vowel
  start Noun Verb
  class Noun -> Number
    ñan road
  optional class Number -> end
    kuna PL
  class Verb -> Regressive
    ñana ache
  optional class Regressive -> Person
    pu REGR
  class Person -> end
    ni 1SG
  """

test "a nearest attempt with another root is followed by how far the word got" {
  expect analyzed(road, "ñanpuni") == """
    ñanpuni: no reading
      nearest attempt: ñana+pu+ni (ache+REGR+1SG)
      underlying  # ñ a n a + p u + n i #
      written     # ñ a n 0 0 p u 0 n i #
                          ^
      blocked by rule "a vowel drops before a vowel" (line 3): a:0 is outside the rule's context
      got as far as ñan (road), but the rules allow nothing that fits "puni"
    """
}

test "a nearest attempt with the same root has nothing added" {
  expect analyzed(road, "ñanapni") == """
    ñanapni: no reading
      nearest attempt: ñana+pu+ni (ache+REGR+1SG)
      underlying  # ñ a n a + p u + n i #
      written     # ñ a n a 0 p 0 0 n i #
                                ^
      blocked by rule "a vowel drops before a vowel" (line 3): u:0 is outside the rule's context
    """
}

test "parts that the classes refuse are explained" {
  expect explanation(generated(quechua, "wasi+PLURAL"))
    == `no root or suffix has the form or gloss "PLURAL"`
  expect explanation(generated(quechua, "PL+wasi")) == "PL can't begin a word"
  expect explanation(generated(quechua, "wasi+LOC+PL")) == "PL can't follow wasi+LOC"
  expect explanation(generated(quechua, "puri+PST")) == "the word can't end there"
}

test "a word that breaks many rules is explained without trying every set of rules" {
  var text = "letters a b c d e f g h i j k l m n o p q r s t u v w x y z\nstart Root\n"
  for c in "abcdefghijklm".chars { text += "rule drop {c}\n  {c}:0 => _ + {c}\n" }
  for c in "nopqrstuvwxyz".chars { text += "rule add {c}\n  0:{c} => a _ a\n" }
  text += "class Root -> Suffix\n  ab root\noptional class Suffix -> end\n"
  for c in "abcdefghijklm".chars { text += "  {c} suffix -> Suffix\n" }
  expect analyzed(text, "abnopqrstuvwxyz").count("blocked by") == 13
}

test "a request with many stars is answered at once if the limit hides all its words" {
  said = printed(quechua, :generate, "*" + "+*".repeat(11), limit: 20)
  expect said.ends_with("*: every reading is longer than the limit of 20, which --limit can raise")
}

test "a request with many stars is answered at once if a rule blocks every root" {
  said = generated(quechua + "rule no start\n  ? /<= # _", "*" + "+*".repeat(9))
  expect said.count("blocked by") == 1 and said.contains(`blocked by rule "no start"`)
}
