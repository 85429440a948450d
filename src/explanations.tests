// How a word with no reading is explained. report.tests has the wording of each kind of line.
import random
import server/scenarios { CommandResult, run_command }
import ./model
import ./preparation { Margins }
import ./samples { compound }
import ./tool { lines, with_tool }

test "a compound with no reading is explained with its own roots" with scenarios {
  with_tool([("compound", compound)], () => {
    expect run_command("analyze compound yakuwasimantakama wasiumapi") == CommandResult {
      exit_code: 1,
      stdout: lines([
        "yakuwasimantakama: no reading",
        "  got as far as yaku+wasi+manta (water+house+ABL), but nothing that may follow fits \"kama\"",
        "wasiumapi: no reading",
        "  nearest attempt: wasi+uma+pi (house+head+LOC)",
        "  underlying  # w a s i + u m a + p i #",
        "  written     # w a s i 0 u m a 0 p i #",
        "                      ^",
        "  blocked by rule \"hiatus\" (line 11): i:i has to be i:0 here",
      ]),
    }
  })
}

const fox = """
  letters a b c e f i o s t x
  pairs o:a
  set Hiss = s x
  rule e after a hiss
    0:e <=> Hiss + _ s #
  rule no double s
    s:s /<= s _
  rule o stays
    o:a /<= _
  start Noun
  class Noun -> Number
    cat   cat
    fox   fox
    boss  boss
  class Number -> end
    0     SG
    s     PL
  """

test "each request that gives no word is told why, and the others are answered" with scenarios {
  with_tool([("fox", fox)], () => {
    expect run_command("generate fox fox+s=PL PL+cat cat+PL+PL cat boss+SG") == CommandResult {
      exit_code: 1,
      stdout: lines([
        "foxes\tfox+s\tfox+PL",
        "PL+cat: no reading",
        "  PL can't begin a word",
        "cat+PL+PL: no reading",
        "  PL can't follow cat+PL",
        "cat: no reading",
        "  the word can't end there",
        "boss+SG: no reading",
        "  nearest attempt: boss+0 (boss+SG)",
        "  underlying  # b o s s #",
        "  written     # b o s s #",
        "                      ^",
        "  blocked by rule \"no double s\" (line 6): s:s is forbidden here",
      ]),
    }
  })
}

test "a word is told of each rule that it breaks, or that the rules allow no root" with scenarios {
  with_tool([("fox", fox)], () => {
    expect run_command("analyze fox faxs faxi") == CommandResult {
      exit_code: 1,
      stdout: lines([
        "faxs: no reading",
        "  nearest attempt: fox+s (fox+PL)",
        "  underlying  # f o x + s #",
        "  written     # f a x 0 s #",
        "                  ^     ^",
        "  blocked by rule \"o stays\" (line 8): o:a is forbidden here",
        "  blocked by rule \"e after a hiss\" (line 4): 0:e is missing before s:s",
        "faxi: no reading",
        "  the rules allow no root that fits the start of the word",
      ]),
    }
  })
}

const bread = """
  letters a i u k m n p r t t' th
  abstract U
  pairs U:u
  typed t' th = t
  typed k = c
  typed u = o
  rule lowering
    U:a <=> _ + m
  start Noun Verb
  class Noun -> Number
    thanta  rag
    t'anta  bread
    tanta   gathering
  optional class Number -> end
    kuna    PL
  class Verb -> Reflexive
    puri    walk
  class Reflexive -> Hither
    kU      REFL
  optional class Hither -> end
    mu      HITHER
  """

test "a word is followed without swaps, and then further with them" with scenarios {
  with_tool([("bread", bread)], () => {
    expect run_command("lookup bread tantacunaz puricomo") == CommandResult {
      exit_code: 1,
      stdout: lines([
        "tantacunaz: no reading",
        "  got as far as tanta (gathering), but nothing that may follow fits \"cunaz\"",
        "  with swaps, got as far as tanta+kuna (gathering+PL), but nothing that may follow fits \"z\"",
        "puricomo: no reading",
        "  got as far as puri (walk), but nothing that may follow fits \"como\"",
        "  with swaps, got as far as puri+kU (walk+REFL), but the rules allow nothing that fits \"mo\"",
      ]),
    }
  })
}

// These scripts have characters that join up on the screen.
const joined = """
  letters a i u k n p s w ک ت ا ب ه \u{200c} स त् व \u{1100} \u{1161} \u{11af}
  typed w = hu
  start Root
  class Root -> Number
    wasi  house
    کتاب  book
    सत्  being
    가  go
  optional class Number -> end
    kuna  PL
  """

test "a part is found though it's displayed as one with what follows" with scenarios {
  with_tool([("joined", joined)], () => {
    words = "wasi\u{200c}kuna wasikuna\u{200c}pi کتاب\u{200c}ها सत्व 갈 wasíkuna"
    expect run_command("analyze joined {words}") == CommandResult {
      exit_code: 1,
      stdout: lines([
        "wasi\u{200c}kuna: no reading",
        "  got as far as wasi (house), but nothing that may follow fits \"\u{200c}kuna\"",
        "wasikuna\u{200c}pi: no reading",
        "  got as far as wasi+kuna (house+PL), but nothing that may follow fits \"\u{200c}pi\"",
        "کتاب\u{200c}ها: no reading",
        "  got as far as کتاب (book), but nothing that may follow fits \"\u{200c}ها\"",
        "सत्व: no reading",
        "  got as far as सत् (being), but nothing that may follow fits \"व\"",
        "갈: no reading",
        "  got as far as 가 (go), but nothing that may follow fits \"\u{11af}\"",
        "wasíkuna: no reading",
        "  no root fits the start of the word",
      ]),
    }
  })
}

test "swaps get up to a non-joiner too" with scenarios {
  with_tool([("joined", joined)], () => {
    expect run_command("lookup joined huasi\u{200c}kuna") == CommandResult {
      exit_code: 1,
      stdout: lines([
        "huasi\u{200c}kuna: no reading",
        "  no root fits the start of the word",
        "  with swaps, got as far as wasi (house), but nothing that may follow fits \"\u{200c}kuna\"",
      ]),
    }
  })
}

// The first character of each run that has one category and one script.
fn characters_of_every_kind() -> List<Char> {
  var found = List<Char>(), last = (unicode.category('a'), unicode.script('a'))
  for code in 0..0x20000 {
    c = Char.of(u32(code)) else continue
    kind = (unicode.category(c), unicode.script(c))
    if kind != last and kind.0 is not :unassigned { found.push(c) }
    last = kind
  }

  found + ['\u{200d}', '\u{1161}', '\u{11af}', '🇪', '🌽', '\u{1f3fd}']
}

// Each of these letters is displayed as one with some characters that aren't accents.
test "a word is followed to the end of any part, unless a combining mark comes next" {
  letter = each("b", "त्", "\u{1100}", "가", "\u{600}", "🇵", "🌽\u{200d}")
  loaded = grammar.read("""
    letters 中 {letter}
    typed 中 = 文
    start Root
    class Root -> Suffix
      中.{letter}  root
    optional class Suffix -> end
      中.{letter}  suffix
    """)
  var analyzer = Analyzer(loaded)
  count = each(1, 2)
  for c in characters_of_every_kind() {
    is_accent = unicode.category(c) is :nonspacing_mark | :spacing_mark | :enclosing_mark
    plain = explain_whole(edit analyzer, "中{letter}".repeat(count) + "{c}").dead_end
    swapped =
      explain_whole(edit analyzer, "文{letter}".repeat(count) + "{c}", loaded.swaps).with_swaps
    expected = if is_accent { count - 1 } else { count }
    expect (c, plain.parts.size, swapped?.parts.size else 0) == (c, expected, expected)
    if not is_accent and unicode.lower_char(c) == c {
      expect plain.rest == unicode.nfc("{c}") and swapped?.rest == plain.rest
    }
  }
}

// The nearest attempt, by a search that shares nothing between branches and drops nothing early.
// Attempts are extended in the order of their scores, and then in the order that they were made.
fn plain_nearest(free: Lattice<Place>, edit rules: Monitors) -> Attempt? {
  exits = free.edges.group_by(edge => edge.from)
  first = Attempt { parts: [], row: [pairs.edge], score: (0, 0) }
  var made: List<(Node, monitors.Standing, Attempt)> = [(network.start, rules.start(), first)]
  var queue = Heap<(attempts.Score, Size)>()
  queue.push((first.score, 0), (a, b) => a < b)
  var visited = Set<(Node, monitors.Standing)>()
  while queue.pop((a, b) => a < b) is some((_, index)) {
    (node, before, attempt) = copy made[index]
    if node == network.finish { return attempt }
    if not visited.add((node, before)) { continue }
    for edge in exits.get(node) else [] {
      var next = copy attempt, ways: List<monitors.Standing?> = [before]
      next.score.1 += edge.step.length()
      if edge.step is :part(part) { next.parts.push(part) }
      if edge.step is :pair(pair) {
        next.row.push(pair)
        ways = [rules.advance(before, pair, :judged), rules.advance(before, pair, :let_off)]
      }

      for way in ways {
        if way is some(standing) {
          queue.push((next.score, made.size), (a, b) => a < b)
          made.push((edge.to, standing, next))
        }

        next.score.0 += 1
      }
    }
  }

  none
}

// A made-up grammar with many more entries, so that they share their endings and their scores.
fn crowded(edit rng: random.Rng) -> model.Language {
  var language = model.make_up(edit rng)
  language.pairs.append(language.letters.filter(_ => rng.chance(0.6)).map(letter => (letter, "0")))
  for edit class in language.classes {
    for number in 0..10 {
      letters = List.filled_by(1 + rng.below(3), _ => language.letters[rng.below(3)])
      part = model.Part { form: letters.join("."), gloss: "{class.name}{number}", letters }
      other: List<Text> = if rng.chance(0.5) { ["C0", "end"] } else { ["end", "C0"] }
      next = if rng.chance(0.7) { class.next } else { other }
      class.entries.push(model.Entry { part, next })
    }
  }

  language
}

test "an explanation is the one that a search of every branch gives, even in a tie" (seed: Int) {
  var rng = random.new(seed)
  language = crowded(edit rng)
  loaded = grammar.read(language.source())
  var analyzer = Analyzer(loaded), no_rules = Monitors([], 0)
  for _ in 0..6 {
    typed = List.filled_by(rng.below(6), _ => language.letters[rng.below(3)]).join("")
    word = preparation.with_margins(analyzer.prepare(typed), Margins {})
    free = analyzer.words.explore(word, edit no_rules)
    (_, free_offset) = furthest(free, word, edit no_rules)
    Explanation { nearest, dead_end, .. } = analyzer.explain(word)
    expect nearest == plain_nearest(free, edit analyzer.rules)
    expect dead_end.is_blocked == (free_offset > word.text.size - unicode.nfd(dead_end.rest).size)
  }
}
