// A slow, plain model of what a grammar means, written from README.md. It makes up small grammars,
// writes out every attempt and judges each one. It uses none of the program's code.
import random { Rng }
import unicode
import ./features { expect_each_often }

// Either side may be "0". The boundary is ("+", "0"), and an edge is ("#", "#").
pub type Pair = (Text, Text)

// Half of a term. "" and "?" match anything, and have no members.
pub data Side { name: Text, members: List<Text> = [] }

pub type Regex =
  | term(Side, Side)
  | bare(Side)
  | edge
  | other_than(Regex)
  | named(Text, Regex)
  | both(Regex, Regex)
  | either(Regex, Regex)
  | maybe(Regex)
  | many(Regex)
  | empty

// A set's definition may name an earlier set.
pub data LetterSet { name: Text, definition: List<Side> }

// What a context can be made of.
data Vocabulary { pairs: List<Pair>, sets: List<LetterSet>, patterns: List<(Text, Regex)> = [] }

// `center_source` may name several of the center's pairs at once, by a set.
pub data Rule {
  name: Text,
  center: List<Pair>,
  center_source: Text,
  sign: Text,
  contexts: List<(Regex, Regex)>,
}

pub data Part { form: Text, gloss: Text, letters: List<Text> }
pub data Entry { part: Part, next: List<Text> }
pub data Class { name: Text, is_optional: Bool, next: List<Text>, entries: List<Entry> }

pub data Language {
  letters: List<Text>,
  abstract_letter: Text,
  pairs: List<Pair>,
  sets: List<LetterSet>,
  patterns: List<(Text, Regex)>,
  rules: List<Rule>,
  starts: List<Text>,
  classes: List<Class>,
  swaps: List<(Text, Text)> = [],  // a letter, and a way to type it or "0"
}

// `parts` has positions in the language's `parts()`, and `broken` has the columns at which the
// attempt breaks a rule.
pub data Attempt {
  word: Text,
  letters: List<Text>,
  parts: List<Size>,
  length: Int,
  broken: List<Int>,
}

// Three written letters and an abstract one, which are there to be confused with each other.
const alphabets: List<Text> = [
  "a l ll X",
  "ñ n nn N",
  "' q q' Q",
  "q Q qQ q'",
  "' ’ k’ ʼ",
  "k kʼ ʼk K",
  "ạ́ a ạ á",
  "É e é E",
  "İ i ı I",
  "N ñ n Ñ",
  "Á a ạ A",
  "i ı í İ",
  "I i\u{307} i İ",
  "ᄀ ᅡ 각 가",  // The first two join up to look like the last.
]

fn pick<T: Copy>(edit rng: Rng, items: [T]) -> T { rng.choice(items) else panic("no items") }

fn make_alphabet(edit rng: Rng) -> List<Text> {
  if rng.chance(0.8) {
    return pick(edit rng, alphabets).words().map(letter => "{letter}")
  }

  var mixed = Set.of(alphabets.join(" ").words().map(letter => "{letter}")).keys()
  rng.shuffle(edit mixed)
  copy mixed[..4]
}

pub fn make_up(edit rng: Rng) -> Language {
  alphabet = make_alphabet(edit rng)
  [a, b, c, x] = alphabet else panic("an alphabet has four letters")
  var pairs: List<Pair> = [(a, a), (b, b), (c, c), (x, a)]
  changes: List<Pair> = [(x, "0"), (x, c), (a, "0"), (b, a), (c, b), ("0", b), ("0", a)]
  pairs.append(changes.filter(_ => rng.chance(0.4)))
  sets = make_sets(edit rng, alphabet)
  var known = Vocabulary { pairs, sets }
  for index in 0..2 {
    regex = make_regex(edit rng, known, 1)
    known.patterns.push(("P{index}", regex))
  }

  rules = List.filled_by(rng.below(4), index => make_rule(edit rng, known, "r{index}"))
  var listed = List<Part>()
  classes = List.filled_by(2, index => make_class(edit rng, alphabet, index, edit listed))
  starts = pick<List<Text>>(edit rng, [["C0"], ["C0"], ["C0", "C1"], ["C1", "C0"]])
  Language {
    letters: [a, b, c],
    abstract_letter: x,
    pairs,
    sets,
    patterns: known.patterns,
    rules,
    starts,
    classes,
  }
}

// The ways are other letters, pieces of letters, two letters at once, and strangers.
pub fn make_up_with_swaps(edit rng: Rng) -> Language {
  language = make_up(edit rng)
  [a, b, c] = language.letters else panic("a language has three written letters")
  ways: List<Text> = [
    a,
    b,
    c,
    a + b,
    c + c,
    language.abstract_letter,
    "0",
    "0",
    "x",
    "Ẍy",
    "‘",
    "n",
    "q",
  ]
  swaps = List.filled_by(1 + rng.below(5), _ => {
    (pick(edit rng, language.letters), pick(edit rng, ways))
  })

  Language { ..language, swaps }
}

// Takes the longest letter each time, unless an accent follows it. The result is none if that
// leaves something that isn't a letter.
fn longest_letters(alphabet: [Text], text: Str) -> List<Text>? {
  if text.is_empty() { return [] }
  chars = unicode.nfd(text).char_list().map(c => "{c}")
  for count in reverse 1..=chars.size {
    first = unicode.nfc(chars[..count].join(""))
    rest = chars[count..].join("")
    if alphabet.has(first) and rest.char_list().first() is not some('\u{300}'..='\u{36f}') {
      return [first] + try longest_letters(alphabet, rest)
    }
  }

  none
}

fn make_part(edit rng: Rng, alphabet: [Text], gloss: Str) -> Part {
  letters =
    List.filled_by(pick(edit rng, [0, 0, 1, 1, 1, 1, 2, 2, 3]), _ => pick(edit rng, alphabet))
  if letters.is_empty() { return Part { form: "0", gloss, letters } }
  joined = unicode.nfc(letters.join(""))
  if rng.chance(0.6) and longest_letters(alphabet, joined) is some(longest) {
    return Part { form: joined, gloss, letters: longest }
  }

  Part { form: letters.join("."), gloss, letters }
}

// A part may be one that's listed already, or have its form or its gloss.
fn next_part(edit rng: Rng, alphabet: [Text], gloss: Str, edit listed: List<Part>) -> Part {
  fresh = make_part(edit rng, alphabet, gloss)
  earlier = copy rng.choice(listed) else fresh
  part = match rng.below(7) {
    0 => earlier
    1 => Part { ..earlier, gloss }
    2 => Part { ..fresh, gloss: earlier.gloss }
    else => fresh
  }

  listed.push(part)
  part
}

fn make_class(edit rng: Rng, alphabet: [Text], index: Int, edit listed: List<Part>) -> Class {
  followers: List<List<Text>> = [["end"], ["C1"], ["C1", "end"], ["C0", "end"]]
  next = pick(edit rng, followers)
  entries = List.filled_by(1 + rng.below(2), number => Entry {
    part: next_part(edit rng, alphabet, "g{index}{number}", edit listed),
    next: if rng.chance(0.3) { pick(edit rng, followers) } else { next },
  })

  Class { name: "C{index}", is_optional: rng.chance(0.3), next, entries }
}

fn just(letter: Str) -> Side { Side { name: letter, members: [letter] } }

fn LetterSet.side(self) -> Side {
  Side { name: @name, members: @definition.flat_map(side => side.members) }
}

// Each set has a written letter, since a term that matches no pair is a mistake.
fn make_sets(edit rng: Rng, alphabet: [Text]) -> List<LetterSet> {
  var sets = List<LetterSet>(), choices = alphabet[..3].map(letter => just(letter))
  for index in 0..2 {
    set = LetterSet {
      name: "S{index}",
      definition: [pick(edit rng, choices), just(pick(edit rng, alphabet))],
    }

    choices.push(set.side())
    sets.push(set)
  }

  sets
}

fn make_rule(edit rng: Rng, known: Vocabulary, name: Str) -> Rule {
  var center = List<Pair>(), terms = List<Text>()
  for _ in 0..=rng.below(2) {
    (under, written) = pick(edit rng, known.pairs[2..])
    set = pick(edit rng, known.sets).side()
    side = if set.members.all(letter => known.pairs.has((letter, written))) {
      set
    } else {
      just(under)
    }

    center.append(side.members.map(letter => (letter, written)))
    terms.push("{side.name}:{written}")
  }

  Rule {
    name,
    center,
    center_source: terms.join(" "),
    sign: pick(edit rng, ["=>", "<=", "<=>", "/<="]),
    contexts: List.filled_by(
      1 + rng.below(2),
      _ => (make_regex(edit rng, known, 2), make_regex(edit rng, known, 2)),
    ),
  }
}

// The letter itself, or a set that has it.
fn make_side(edit rng: Rng, known: Vocabulary, letter: Text) -> Side {
  sets = known.sets.map(set => set.side()).filter(set => set.members.has(letter))
  pick(edit rng, sets + [just(letter)])
}

fn make_term(edit rng: Rng, known: Vocabulary) -> Regex {
  pair = pick(edit rng, known.pairs + [("+", "0")])
  under = make_side(edit rng, known, pair.0)
  written = make_side(edit rng, known, pair.1)
  anything = Side { name: pick(edit rng, ["", "?"]) }
  match rng.below(9) {
    0 | 1 => :term(under, written)
    2 | 3 => :term(under, anything)
    4 | 5 => :term(anything, written)
    6 | 7 => :bare(if pair.1 == "0" { just("+") } else { written })
    else => :bare(Side { name: "?" })
  }
}

fn make_regex(edit rng: Rng, known: Vocabulary, depth: Int) -> Regex {
  match rng.below(if depth == 0 { 7 } else { 12 }) {
    0..=2 => make_term(edit rng, known)
    3 => :edge
    4 => {
      term = make_term(edit rng, known)
      :other_than(if rng.chance(0.3) { :either(term, make_term(edit rng, known)) } else { term })
    }
    5 => if rng.choice(known.patterns) is some((name, regex)) {
      :named(name, regex)
    } else {
      :empty
    }
    6 | 7 => :empty
    8 => :both(make_regex(edit rng, known, depth - 1), make_regex(edit rng, known, depth - 1))
    9 => :either(make_regex(edit rng, known, depth - 1), make_regex(edit rng, known, depth - 1))
    10 => :maybe(make_regex(edit rng, known, depth - 1))
    else => :many(make_regex(edit rng, known, depth - 1))
  }
}

// There are brackets only where they're needed, so the program has to know what binds tighter.
fn Regex.source(self) -> Text {
  match self {
    :term(under, written) => "{under.name}:{written.name}"
    :bare(side) => side.name
    :edge => "#"
    :other_than(inner) => "\\{inner.item_source()}"
    :named(name, _) => name
    :both(first, second) => [first, second]
      .map(half => if half is :either(_, _) | :empty { half.item_source() } else { half.source() })
      .join(" ")
    :either(first, second) => "{first.source()} | {second.source()}"
    :maybe(inner) => "({inner.source()})"
    :many(inner) => "{inner.item_source()}*"
    :empty => ""
  }
}

fn Regex.item_source(self) -> Text {
  if self is :both(_, _) | :either(_, _) | :many(_) | :empty { "[{@source()}]" } else { @source() }
}

fn pairs_source(pairs: [Pair]) -> Text { pairs.map(pair => "{pair.0}:{pair.1}").join(" ") }

// The grammar's file. Its `pairs` line has each accent as a character of its own.
pub fn Language.source(self) -> Text {
  var text = "letters {@letters.join(" ")}\nabstract {@abstract_letter}\n"
  text += "pairs {unicode.nfd(pairs_source(@pairs))}\nstart {@starts.join(" ")}\n"
  for set in @sets {
    text += "set {set.name} = {set.definition.map(side => side.name).join(" ")}\n"
  }

  for (name, regex) in @patterns { text += "pattern {name} = {regex.source()}\n" }
  for rule in @rules {
    contexts = rule.contexts.map(((left, right)) => "{left.source()} _ {right.source()}")
    text += "rule {rule.name}\n  {rule.center_source} {rule.sign} {contexts.join(" ; ")}\n"
  }

  for (letter, way) in @swaps { text += "typed {letter} = {way}\n" }
  for class in @classes {
    if class.is_optional { text += "optional " }
    text += "class {class.name} -> {class.next.join(" ")}\n"
    for entry in class.entries {
      text += "  {entry.part.form} {entry.part.gloss}"
      text += if entry.next == class.next { "\n" } else { " -> {entry.next.join(" ")}\n" }
    }
  }

  text
}

pub const apostrophes: List<Text> = ["'", "’", "ʼ", "‘"]

// Each character of a text, decomposed, together with its accents.
fn accented(text: Str) -> List<Text> {
  var all = List<Text>()
  for c in unicode.nfd(text).chars {
    if c is not '\u{300}'..='\u{36f}' or all.is_empty() { all.push("") }
    all[all.size - 1].push_char(c)
  }

  all
}

// What a reader means by one character and its accents.
fn meant_among(letters: [Text], typed: Text) -> Text {
  written = letters.flat_map(letter => accented(letter))
  small = unicode.lower(typed)
  if written.has(typed) { return typed }
  if typed.starts_with("I") and not written.has(small) { return small.replace("\u{307}", "") }
  if not apostrophes.has(typed) { return small }
  apostrophes.first_where(other => written.has(other)) else typed
}

// The word that a reader means by what they typed, if these are the written letters.
pub fn meant_by(letters: [Text], typed: Str) -> Text {
  unicode.nfc(accented(typed).map(one => meant_among(letters, one)).join(""))
}

pub fn Language.meant_by(self, typed: Str) -> Text { meant_by(@letters, typed) }

fn Language.ways_for(self, letter: Text) -> List<Text> {
  @swaps.filter(swap => swap.0 == letter).map(swap => swap.1.replace("0", ""))
}

// One of the ways in which a reader could type these letters.
pub fn Language.mistype(self, letters: [Text], edit rng: Rng) -> Text {
  letters.map(letter => pick(edit rng, [letter] + @ways_for(letter))).join("")
}

// A character and its accents in either case, or any apostrophe for an apostrophe.
fn look_alikes(same: Text) -> List<Text> {
  if apostrophes.has(same) { apostrophes } else { [same, unicode.lower(same), unicode.upper(same)] }
}

// An İ that's read as i matches whatever an i does, too.
fn Language.matches_way(self, way: Str, piece: Str) -> Bool {
  (wanted, typed) = (accented(way), accented(piece))
  wanted.size == typed.size and every at, one in wanted {
    [typed[at], meant_among(@letters, typed[at])].any(other => {
      look_alikes(one).has(other) or look_alikes(other).has(one)
    })
  }
}

// Tries every way to cut what was typed into a piece for each letter. The result is none if the
// letters can't be typed like that.
pub fn Language.fewest_swaps(self, letters: [Text], typed: Str) -> Int? {
  letter = letters.first() else return if typed.is_empty() { 0 } else { none }
  chars = unicode.nfd(typed).char_list().map(c => "{c}")
  var counts = List<Int>()
  for cut in 0..=chars.size {
    piece = chars[..cut].join("")
    is_free = @meant_by(piece) == letter
    is_way = @ways_for(letter).any(way => @matches_way(way, piece))
    if (is_free or is_way) and @fewest_swaps(letters[1..], chars[cut..].join("")) is some(rest) {
      counts.push(if is_free { rest } else { rest + 1 })
    }
  }

  counts.min()
}

pub const marks: List<Text> =
  `. , ; : ! ? ¡ ¿ … — ( ) [ ] « » " “ ” ' ‘ ’`.words().map(mark => "{mark}")

fn is_punctuation(chars: [Text]) -> Bool { chars.all(c => c == " " or marks.has(c)) }

// Each word that may have been pasted as this text, with only marks and spaces around it. Those
// that start latest come first, and of those the shortest. Punctuation alone isn't the empty word.
pub fn words_in(pasted: Str) -> List<Text> {
  if pasted.is_empty() { return [""] }
  chars = pasted.char_list().map(c => "{c}")
  var words = List<Text>()
  for start in reverse 0..chars.size {
    for end in start + 1..=chars.size {
      if is_punctuation(chars[..start]) and is_punctuation(chars[end..]) {
        words.push(chars[start..end].join(""))
      }
    }
  }

  words
}

// Every word of up to `count` written letters, whether or not it has a reading.
pub fn Language.short_words(self, count: Int) -> List<Text> {
  if count == 0 { return [""] }
  shorter = @short_words(count - 1)
  [""] + @letters.flat_map(letter => shorter.map(rest => unicode.nfc(letter + rest)))
}

fn Side.fits(self, letter: Text) -> Bool { @members.is_empty() or @members.has(letter) }

// Says whether the regex matches the whole row.
fn Regex.matches(self, row: [Pair]) -> Bool {
  is_one_pair = row.size == 1 and row[0].0 != "#"
  match self {
    :term(under, written) => is_one_pair and under.fits(row[0].0) and written.fits(row[0].1)
    :bare(side) => is_one_pair and side.fits(row[0].0) and (side.name == "+" or side.fits(row[0].1))
    :edge => row.size == 1 and row[0].0 == "#"
    :other_than(inner) => is_one_pair and not inner.matches(row)
    :named(_, inner) => inner.matches(row)
    :both(first, second) => any cut in 0..=row.size {
      first.matches(row[..cut]) and second.matches(row[cut..])
    }
    :either(first, second) => first.matches(row) or second.matches(row)
    :maybe(inner) => row.is_empty() or inner.matches(row)
    :many(inner) => row.is_empty()
      or any cut in 1..=row.size { inner.matches(row[..cut]) and @matches(row[cut..]) }
    :empty => row.is_empty()
  }
}

fn Rule.holds_between(self, before: [Pair], after: [Pair]) -> Bool {
  @contexts.any(((left, right)) => {
    (any from in 0..=before.size { left.matches(before[from..]) })
      and (any to in 0..=after.size { right.matches(after[..to]) })
  })
}

pub fn Rule.is_broken_at(self, row: [Pair], at: Int) -> Bool {
  is_center = @center.has(row[at])
  is_rival = not is_center and @center.any(pair => pair.0 == row[at].0)
  in_context = (is_center or is_rival) and @holds_between(row[..at], row[at + 1..])
  if @sign.ends_with("=>") and is_center and not in_context { return true }
  if @sign == "/<=" { return is_center and in_context }
  if @sign == "=>" { return false }
  insertions = @center.filter(pair => pair.0 == "0")
  has_bare_gap = at > 0 and not insertions.has(row[at - 1]) and not insertions.has(row[at])
  (is_rival and in_context)
    or (has_bare_gap and not insertions.is_empty() and @holds_between(row[..at], row[at..]))
}

// Every sequence of entries that makes a word, and whose letters and parts are within the limit.
fn Language.walks(self, limit: Int) -> List<List<Entry>> {
  var found = List<List<Entry>>(), seen = Set<(Text, List<Entry>)>()
  var pending: List<(Text, List<Entry>)> = @starts.map(name => (name, []))
  while pending.pop() is some((name, walk)) {
    if walk.sum(entry => entry.part.letters.size + 1) > limit or not seen.add((name, walk)) {
      continue
    }

    class = @classes.first_where(class => class.name == name) else {
      found.push(walk)
      continue
    }

    if class.is_optional { pending.append(class.next.map(next => (next, walk))) }
    for entry in class.entries {
      pending.append(entry.next.map(next => (next, walk + [entry])))
    }
  }

  found
}

// Every way to pair the underlying symbols, with at most `spare` insertions.
fn Language.rows(self, unders: [Text], spare: Int) -> List<List<Pair>> {
  var rows: List<List<Pair>> = if unders.is_empty() { [[]] } else { [] }
  for pair in @pairs + [("+", "0")] {
    if pair.0 == "0" and spare > 0 {
      rows.append(@rows(unders, spare - 1).map(rest => [pair] + rest))
    }

    if unders.first() == pair.0 {
      rows.append(@rows(unders[1..], spare).map(rest => [pair] + rest))
    }
  }

  rows
}

// The different parts, in the order of the word list.
pub fn Language.parts(self) -> List<Part> {
  Set.of(@classes.flat_map(class => class.entries.map(entry => entry.part))).keys()
}

// Every way to write these parts with no insertions, whatever the rules say.
pub fn Language.spellings(self, parts: [Size]) -> List<List<Text>> {
  rows = @rows(parts.flat_map(id => @parts()[id].letters), 0)
  rows.map(row => row.map(pair => pair.1).filter(letter => letter != "0"))
}

pub fn Language.attempts(self, limit: Int) -> List<Attempt> {
  var all = List<Attempt>()
  edge: List<Pair> = [("#", "#")]
  for walk in @walks(limit) {
    forms = walk.map(entry => entry.part.letters).filter(letters => not letters.is_empty())
    length = walk.sum(entry => entry.part.letters.size + 1)
    parts: List<Size> =
      walk.map(entry => @parts().find(entry.part) else panic("the part is listed"))
    for inner in @rows(forms.join(["+"]), limit - length) {
      row = edge + inner + edge
      columns = List.filled_by(row.size, at => at)
      letters = inner.map(pair => pair.1).filter(letter => letter != "0")
      all.push(Attempt {
        word: unicode.nfc(letters.join("")),
        letters,
        parts,
        length: length + inner.count(pair => pair.0 == "0"),
        broken: columns.filter(at => @rules.any(rule => rule.is_broken_at(row, at))),
      })
    }
  }

  all
}

// The comparisons would still pass if a change here made the grammars tame.
test "the made-up grammars often have each thing that's easy to get wrong" {
  expect_each_often(seed => {
    var rng = random.new(seed)
    language = make_up(edit rng)
    parts = language.parts()
    good = language.attempts(4).filter(attempt => attempt.broken.is_empty())
    words = good.map(attempt => attempt.word).join(" ")
    sides =
      language.rules.flat_map(rule => rule.contexts).flat_map(((left, right)) => [left, right])
    (first, second) = (language.classes[0].entries, language.classes[1].entries)

    [
      ("an accent", unicode.nfd(words).char_list().any(c => c is '\u{300}'..='\u{36f}')),
      ("a capital", unicode.lower(words) != words),
      ("an apostrophe", apostrophes.any(apostrophe => words.contains(apostrophe))),
      ("a set", sides.any(side => side.source().contains("S"))),
      ("a set before the colon", language.rules.any(rule => rule.center_source.contains("S"))),
      ("a pattern", sides.any(side => side is :named(_, _))),
      ("a bare letter", sides.any(side => language.letters.has(side.source()))),
      ("a question mark", sides.any(side => side.source().words().has("?"))),
      ("no dots", parts.any(part => part.letters.size > 1 and not part.form.has('.'))),
      ("a part in two classes", first.any(one => second.any(other => one.part == other.part))),
      ("a shared gloss", Set.of(parts.map(part => part.gloss)).size < parts.size),
      ("a shared form", Set.of(parts.map(part => part.form)).size < parts.size),
      ("two start classes", language.starts.size > 1),
    ]
  })
}
