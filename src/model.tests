// A slow, plain model of what a grammar means, written from README.md. It makes up small grammars,
// writes out every attempt and judges each one. It uses none of the program's code.
import random { Rng }
import unicode

// Either side may be "0". The boundary is ("+", "0"), and an edge is ("#", "#").
pub type Pair = (Text, Text)

pub type Regex =
  | term(Text, Text)  // "" matches anything
  | edge
  | other_than(Text, Text)
  | both(Regex, Regex)
  | either(Regex, Regex)
  | maybe(Regex)
  | many(Regex)
  | empty

pub data Rule { name: Text, center: List<Pair>, sign: Text, contexts: List<(Regex, Regex)> }
pub data Entry { letters: List<Text>, gloss: Text, next: List<Text> }
pub data Class { name: Text, is_optional: Bool, next: List<Text>, entries: List<Entry> }

pub data Language {
  letters: List<Text>,
  abstract_letter: Text,
  pairs: List<Pair>,
  rules: List<Rule>,
  classes: List<Class>,
}

// `broken` has the columns at which the attempt breaks a rule.
pub data Attempt { word: Text, glosses: Text, length: Int, broken: List<Int> }

// Three written letters and an abstract one, which are there to be confused with each other.
const alphabets: List<Text> = [
  "a l ll X",
  "ñ n nn N",
  "' q q' Q",
  "q Q qQ q'",
  "' ’ k’ ʼ",
  "k kʼ ʼk K",
  "ạ́ a ạ á",
  "É e é E",
  "İ i ı I",
  "ᄀ ᅡ 각 가",  // The first two join up to look like the last.
]

fn pick<T: Copy>(edit rng: Rng, items: [T]) -> T { rng.choice(items) else panic("no items") }

fn make_alphabet(edit rng: Rng) -> List<Text> {
  if rng.chance(0.8) {
    return pick(edit rng, alphabets).words().map(letter => "{letter}")
  }

  var mixed = Set.of(alphabets.join(" ").words().map(letter => "{letter}")).keys()
  rng.shuffle(edit mixed)
  copy mixed[..4]
}

pub fn make_up(edit rng: Rng) -> Language {
  alphabet = make_alphabet(edit rng)
  [a, b, c, x] = alphabet else panic("an alphabet has four letters")
  var pairs: List<Pair> = [(a, a), (b, b), (c, c), (x, a)]
  changes: List<Pair> = [(x, "0"), (x, c), (a, "0"), (b, a), (c, b), ("0", b), ("0", a)]
  pairs.append(changes.filter(_ => rng.chance(0.4)))
  rules = List.filled_by(rng.below(4), index => Rule {
    name: "r{index}",
    center: List.filled_by(1 + rng.below(2), _ => pick(edit rng, pairs[2..])),
    sign: pick(edit rng, ["=>", "<=", "<=>", "/<="]),
    contexts: List.filled_by(
      1 + rng.below(2),
      _ => (make_regex(edit rng, pairs, 2), make_regex(edit rng, pairs, 2)),
    ),
  })

  classes = List.filled_by(2, index => make_class(edit rng, alphabet, index))
  Language { letters: [a, b, c], abstract_letter: x, pairs, rules, classes }
}

fn make_class(edit rng: Rng, alphabet: [Text], index: Int) -> Class {
  followers: List<List<Text>> = [["end"], ["C1"], ["C1", "end"], ["C0", "end"]]
  next = pick(edit rng, followers)
  entries = List.filled_by(1 + rng.below(2), number => Entry {
    letters: List.filled_by(pick(edit rng, [0, 1, 1, 2]), _ => pick(edit rng, alphabet)),
    gloss: "g{index}{number}",
    next: if rng.chance(0.3) { pick(edit rng, followers) } else { next },
  })

  Class { name: "C{index}", is_optional: rng.chance(0.3), next, entries }
}

fn make_regex(edit rng: Rng, pairs: [Pair], depth: Int) -> Regex {
  (under, written) = pick(edit rng, copy pairs + [("+", "0")])
  match rng.below(if depth == 0 { 6 } else { 11 }) {
    0 => :term(under, written)
    1 => :term(under, "")
    2 => :term("", written)
    3 => :edge
    4 => :other_than(under, "")
    5 | 6 => :empty
    7 => :both(make_regex(edit rng, pairs, depth - 1), make_regex(edit rng, pairs, depth - 1))
    8 => :either(make_regex(edit rng, pairs, depth - 1), make_regex(edit rng, pairs, depth - 1))
    9 => :maybe(make_regex(edit rng, pairs, depth - 1))
    else => :many(make_regex(edit rng, pairs, depth - 1))
  }
}

fn Regex.source(self) -> Text {
  match self {
    :term(under, written) => "{under}:{written}"
    :edge => "#"
    :other_than(under, written) => "\\{under}:{written}"
    :both(first, second) => "[{first.source()} {second.source()}]"
    :either(first, second) => "[{first.source()} | {second.source()}]"
    :maybe(inner) => "({inner.source()})"
    :many(inner) => "[{inner.source()}]*"
    :empty => "[]"
  }
}

fn pairs_source(pairs: [Pair]) -> Text { pairs.map(pair => "{pair.0}:{pair.1}").join(" ") }

// The grammar's file. Its `pairs` line has each accent as a character of its own.
pub fn Language.source(self) -> Text {
  var text = "letters {@letters.join(" ")}\nabstract {@abstract_letter}\n"
  text += "pairs {unicode.nfd(pairs_source(@pairs))}\nstart C0\n"
  for rule in @rules {
    contexts = rule.contexts.map(((left, right)) => "{left.source()} _ {right.source()}")
    text += "rule {rule.name}\n  {pairs_source(rule.center)} {rule.sign} {contexts.join(" ; ")}\n"
  }

  for class in @classes {
    if class.is_optional { text += "optional " }
    text += "class {class.name} -> {class.next.join(" ")}\n"
    for entry in class.entries {
      text += "  {if entry.letters.is_empty() { "0" } else { entry.letters.join(".") }} {entry.gloss}"
      text += if entry.next == class.next { "\n" } else { " -> {entry.next.join(" ")}\n" }
    }
  }

  text
}

pub const apostrophes: List<Text> = ["'", "’", "ʼ", "‘"]

// The word that a reader means by what they typed.
pub fn Language.meant_by(self, typed: Str) -> Text {
  written = unicode.nfd(@letters.join(""))
  meant = unicode.nfd(typed).char_list().map(c => {
    same = "{c}"
    if written.contains(same) { return same }
    if written.contains(unicode.lower(same)) { return unicode.lower(same) }
    if not apostrophes.has(same) { return same }
    apostrophes.first_where(other => written.contains(other)) else same
  })

  unicode.nfc(meant.join(""))
}

// Every word of up to `count` written letters, whether or not it has a reading.
pub fn Language.short_words(self, count: Int) -> List<Text> {
  if count == 0 { return [""] }
  shorter = @short_words(count - 1)
  [""] + @letters.flat_map(letter => shorter.map(rest => unicode.nfc(letter + rest)))
}

fn fits(pair: Pair, under: Str, written: Str) -> Bool {
  (under.is_empty() or pair.0 == under) and (written.is_empty() or pair.1 == written)
}

// Says whether the regex matches the whole row.
fn Regex.matches(self, row: [Pair]) -> Bool {
  is_one_pair = row.size == 1 and row[0].0 != "#"
  match self {
    :term(under, written) => is_one_pair and fits(row[0], under, written)
    :edge => row.size == 1 and row[0].0 == "#"
    :other_than(under, written) => is_one_pair and not fits(row[0], under, written)
    :both(first, second) => any cut in 0..=row.size {
      first.matches(row[..cut]) and second.matches(row[cut..])
    }
    :either(first, second) => first.matches(row) or second.matches(row)
    :maybe(inner) => row.is_empty() or inner.matches(row)
    :many(inner) => row.is_empty()
      or any cut in 1..=row.size { inner.matches(row[..cut]) and @matches(row[cut..]) }
    :empty => row.is_empty()
  }
}

fn Rule.holds_between(self, before: [Pair], after: [Pair]) -> Bool {
  @contexts.any(((left, right)) => {
    (any from in 0..=before.size { left.matches(before[from..]) })
      and (any to in 0..=after.size { right.matches(after[..to]) })
  })
}

pub fn Rule.is_broken_at(self, row: [Pair], at: Int) -> Bool {
  is_center = @center.has(row[at])
  is_rival = not is_center and @center.any(pair => pair.0 == row[at].0)
  in_context = (is_center or is_rival) and @holds_between(row[..at], row[at + 1..])
  if @sign.ends_with("=>") and is_center and not in_context { return true }
  if @sign == "/<=" { return is_center and in_context }
  if @sign == "=>" { return false }
  has_bare_gap = at > 0 and not is_center and not @center.has(row[at - 1])
  (is_rival and in_context)
    or (has_bare_gap
      and @center.any(pair => pair.0 == "0")
      and @holds_between(row[..at], row[at..]))
}

// Every sequence of entries that makes a word, and whose letters and parts are within the limit.
fn Language.walks(self, limit: Int) -> List<List<Entry>> {
  var found = List<List<Entry>>(), seen = Set<(Text, List<Entry>)>()
  var pending: List<(Text, List<Entry>)> = [("C0", [])]
  while pending.pop() is some((name, walk)) {
    if walk.sum(entry => entry.letters.size + 1) > limit or not seen.add((name, walk)) { continue }
    class = @classes.first_where(class => class.name == name) else {
      found.push(walk)
      continue
    }

    if class.is_optional { pending.append(class.next.map(next => (next, walk))) }
    for entry in class.entries {
      pending.append(entry.next.map(next => (next, walk + [entry])))
    }
  }

  found
}

// Every way to pair the underlying symbols, with at most `spare` insertions.
fn Language.rows(self, unders: [Text], spare: Int) -> List<List<Pair>> {
  var rows: List<List<Pair>> = if unders.is_empty() { [[]] } else { [] }
  for pair in @pairs + [("+", "0")] {
    if pair.0 == "0" and spare > 0 {
      rows.append(@rows(unders, spare - 1).map(rest => [pair] + rest))
    }

    if unders.first() == pair.0 {
      rows.append(@rows(unders[1..], spare).map(rest => [pair] + rest))
    }
  }

  rows
}

pub fn Language.attempts(self, limit: Int) -> List<Attempt> {
  var all = List<Attempt>()
  edge: List<Pair> = [("#", "#")]
  for walk in @walks(limit) {
    forms = walk.map(entry => entry.letters).filter(letters => not letters.is_empty())
    length = walk.sum(entry => entry.letters.size + 1)
    for inner in @rows(forms.join(["+"]), limit - length) {
      row = edge + inner + edge
      columns = List.filled_by(row.size, at => at)
      all.push(Attempt {
        word: unicode.nfc(inner.map(pair => pair.1).filter(letter => letter != "0").join("")),
        glosses: walk.map(entry => entry.gloss).join("+"),
        length: length + inner.count(pair => pair.0 == "0"),
        broken: columns.filter(at => @rules.any(rule => rule.is_broken_at(row, at))),
      })
    }
  }

  all
}
