import unicode
import server/scenarios { CommandResult, run_command }
import ./samples
import ./tool { lines, with_tool }

fn warnings_in(text: Str) -> List<Text> {
  check(text).warnings.map(warning => "{warning.line}: {warning.message}")
}

// Adds to a small grammar that has no warnings, from line 5 on.
fn warnings_for(more: Str) -> List<Text> {
  warnings_in("letters a k\nstart Root\nclass Root -> end\n  ka be\n{more}")
}

test "the sample grammar has no warnings" { expect warnings_in(samples.quechua).is_empty() }

test "a class that no word can use is pointed out" {
  expect warnings_for("class Lost -> end\n  a x") == ["5: no word can reach the class `Lost`"]
  expect warnings_for("  a x -> Trap\nclass Trap -> Trap\n  a y")
    == ["6: no word can end after the class `Trap`"]
  expect warnings_for("start end") == ["1: a word can skip every class, and have no parts"]
}

test "two rules that restrict the same pair are pointed out" {
  found = warnings_for("rule z\n  a:0 => k _\nrule y\n  a:0 <=> _ k\nrule x\n  a:0 <= _ a")
  expect found.size == 1 and found[0].starts_with("7: the rule at line 5 also restricts a:0,")
}

test "each line that has = as a way is pointed out once, in its place among the other warnings" {
  expect warnings_for("typed k = = c =\n  q\n  =\nclass Lost -> end\n  a x\ntyped a = e =") == [
    "5: `=` is read as a way here",
    "7: `=` is read as a way here",
    "8: no word can reach the class `Lost`",
    "10: `=` is read as a way here",
  ]
}

test "an = that's the sign, a letter, a comment or only part of a way isn't pointed out" {
  declaration =
    each("typed k\n  = c", "letters =\ntyped = = 0", "typed k = c // =", "typed k = == ≠")
  expect warnings_for(declaration).is_empty()
}

const signs = """
  letters a i k q
  typed k = c
    q = k
  typed a = e
  typed i = = y =
  start Noun
  class Noun -> end
    kaqi  thing
  """

test "check warns of = as a way, and it's still one" with scenarios {
  with_tool([("signs", signs)], () => {
    expect run_command("check signs") == CommandResult {
      exit_code: 1,
      stdout: lines([
        "signs:3: warning: `=` is read as a way here",
        "signs:5: warning: `=` is read as a way here",
        "4 letters, 1 root or suffix, 0 rules",
      ]),
    }

    expect run_command("lookup signs =aq=")
      == CommandResult { stdout: lines(["=aq=: 2 swaps", "kaqi\tkaqi\tthing"]) }
  })
}

const long_vowels = """
  letters a a: i i: t
  pattern Long = i: | a:
  rule t drops after a long vowel
    t:0 <=> a: _ a: ;
            i%: _ ;
            i:? _ a%:
  start Root
  class Root -> end
    at   short
    a:t  long
  """

test "a long vowel that's read as a pair is pointed out, once for each line" {
  expect warnings_in(long_vowels) == [
    "2: `i:` isn't the letter here, which is written `i%:`",
    "2: `a:` isn't the letter here, which is written `a%:`",
    "4: `a:` isn't the letter here, which is written `a%:`",
  ]
}

// The context is on line 5 if it's in a pattern, and on line 8 otherwise.
fn with_context(letters: Str, context: Str, is_pattern: Bool) -> Checked {
  check("""
    letters a a: ñ t {letters}
    set V = a ñ
    pairs V:0 V:a V:ñ 0:a 0:ñ a%::0 a%::a a%::ñ
    start Root
    pattern P = {if is_pattern { context } else { "a" }}
    rule r
      t:0 <=> P _ ;
        {if is_pattern { "a" } else { context }} _
    class Root -> end
      t root
    """)
}

test "any term with a colon is pointed out just if it's a letter, and the advice names that letter" {
  term = "{each("", "a", "n\u{303}", "V", "?", "0", "a%:")}:{each("", "a", "ñ", "V", "?")}"
  if term == ":" { return }  // That's a stray sign.
  letter = unicode.nfc(term)
  declared = if letter == "a:" { "" } else { letter }
  (is_pattern, line) = each((true, 5), (false, 8))
  for context in [term, "t [{term}|a]*", "\\{term} ({term})"] {
    if letter != "a:" {
      expect with_context("", context, is_pattern).warnings.is_empty()
    }

    [warning] =
      with_context(declared, context, is_pattern).warnings else panic("expected a warning")
    advice = warning.message.split('`').get(3) else panic("expected advice")
    expect warning
      == Warning { line, message: "`{letter}` isn't the letter here, which is written `{advice}`" }

    Checked { grammar: mended, warnings } = with_context(declared, advice, is_pattern)
    expect warnings.is_empty()
    for id, pair in mended.pairs.all {
      contexts = mended.rules[0].contexts
      holds = contexts.hold(contexts.read_left(contexts.left_at_start(), id), [])
      expect holds == ["a:a", "{letter}:{letter}"].has(pair.text(mended.alphabet))
    }
  }
}

test "a letter with a colon isn't pointed out outside contexts and patterns" {
  expect warnings_for("letters a: k:0\nset S = a:\npairs k:0\nrule r\n  k:0 => S _").is_empty()
}

const odd = """
  pattern Long = a:
  letters a a: k
  typed k = c
    a = e
  start Root
  class Lost -> end
    a   x
  rule one
    k:0 => Long _
  rule two
    k:0 => _ a:
  optional class Root -> end
    ka  be
  """

test "check prints every kind of warning in the order of their lines" with scenarios {
  with_tool([("odd", odd)], () => {
    expect run_command("check odd") == CommandResult {
      exit_code: 1,
      stdout: lines([
        "odd:1: warning: a word can skip every class, and have no parts",
        "odd:1: warning: `a:` isn't the letter here, which is written `a%:`",
        "odd:4: warning: `=` is read as a way here",
        "odd:6: warning: no word can reach the class `Lost`",
        "odd:10: warning: the rule at line 8 also restricts k:0, so it needs a context of each. If either will do, put both in one rule",
        "odd:11: warning: `a:` isn't the letter here, which is written `a%:`",
        "3 letters, 2 roots and suffixes, 2 rules",
      ]),
    }
  })
}
