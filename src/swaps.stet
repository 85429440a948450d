// The ways in which a reader may type a letter, from the grammar's `typed` declarations.
import unicode
import ./alphabet { Alphabet, LetterId }
import ./characters { Character, apostrophes }
import ./punctuation { Margins }
import ./source { Declaration, Line }

// `way` is decomposed, as letters are. It's empty if the letter is left out.
pub data Swap { letter: LetterId, way: Text }

// The swaps don't depend on the order of the declarations.
pub data Typing { swaps: List<Swap> = [], lines_with_equals_way: List<Int> = [] }

pub fn read(declarations: [Declaration], letters: Alphabet) -> Typing {
  var typing = Typing {}
  for declaration in declarations {
    if declaration.keyword is :typed { typing.add(declaration, letters) }
  }

  typing.swaps.sort_by(swap => (swap.letter, swap.way[..]))
  typing.swaps.dedup()
  typing.lines_with_equals_way.dedup()
  typing
}

fn Typing.add(edit self, declaration: Declaration, letters: Alphabet) {
  var left = List<LetterId>(), ways = List<Text>(), has_sign = false
  lines = declaration.lines()
  words = lines.flat_map(line => line.words)

  // `=` may be a letter or a way too, so the sign is the first one that has a word on each side.
  if words.size < 3 or not words[1..words.size - 1].has("=") {
    fail declaration.head.mistake("expected `typed LETTERS = WAYS`, as in `typed k k' = c qu`")
  }

  for line in lines {
    for word in line.words {
      if has_sign {
        ways.push(read_way(word, line))
        if word == "=" { @lines_with_equals_way.push(line.number) }
      } else if word == "=" and not left.is_empty() {
        has_sign = true
      } else {
        left.push(read_letter(word, line, letters))
      }
    }
  }

  @swaps.append(left.flat_map(letter => ways.map(way => Swap { letter, way })))
}

fn read_letter(word: Str, line: Line, letters: Alphabet) -> LetterId {
  if letters.find(word) is some(id) and not letters.letters[id].is_abstract { return id }
  fail line.mistake("`{word}` isn't from `letters`, so it's never typed")
}

fn read_way(word: Str, line: Line) -> Text {
  way = unicode.nfd(word)
  match alphabet.flaw_in(way) {
    none => way
    some(:zero) => ""
    some(flaw) => fail line.mistake("a way is written as a letter is, but `{word}` {flaw.message}")
  }
}

// A piece of a word that's one of the ways to type a letter.
pub data Stretch { letter: LetterId, end: Size }

// A word to take apart. `stretches` has those that begin at each byte of `text`, and is empty if
// every letter has to be typed as itself. A reading may leave out as much as `margins` at each end,
// so long as it leaves something.
pub type Word {
  pub readonly text: Str,
  pub readonly stretches: List<List<Stretch>>,
  pub readonly margins: Margins,
}
  claim are_within(@stretches, @text.size) and @margins.before <= @text.size

spec fn are_within(stretches: [List<Stretch>], size: Int) -> Bool {
  every start, all in stretches {
    every stretch in all { start <= stretch.end <= size }
  }
}

pub fn Word.new(text: Str, margins: Margins = Margins {}) -> Word {
  require margins.before <= text.size

  Word { text, stretches: [], margins }
}

// The last place where a letter may begin, once `offset` bytes have been matched. The first letter
// takes the marks before it along, so a search stays at 0 until it has matched something.
pub fn Word.last_start(self, offset: Size) -> Size {
  if offset == 0 { @margins.before } else { offset }
}

pub fn Word.may_end_at(self, offset: Size) -> Bool {
  offset == @text.size or (0 < offset < @text.size and @text.size - offset <= @margins.after)
}

// Where a first letter that ends here begins. It's read as itself if it can be, and otherwise as
// its shortest way.
pub fn Word.start_of(self, letter: LetterId, written: Str, end: Size) -> Size {
  if @text.bytes[..end].ends_with(written) and end - written.size <= @margins.before {
    return end - written.size
  }

  for start in reverse 0..min(@margins.before + 1, end) {
    if @stretches_at(start).has(Stretch { letter, end }) { return start }
  }

  panic("the letter was matched")
}

// `tidy` has a Character for each of `typed`. Ways are compared with what was really typed, since
// tidying only knows the alphabet.
pub fn find_in(typed: Str, tidy: Str, all: [Swap], margins: Margins = Margins {}) -> Word {
  (chars, meant) = (characters.split(unicode.nfd(typed)), characters.split(tidy))
  var offsets: List<Size> = [0]
  for at, one in meant { offsets.push(offsets[at] + one.size()) }

  var word = Word(tidy, margins)
  word.stretches = List.filled(tidy.size + 1, List<Stretch>())
  for swap in all {
    way = characters.split(swap.way)
    for start in 0..=chars.size - way.size {
      if every at, one in way { is_typed_as(one, chars[start + at], meant[start + at]) } {
        word.add(offsets[start], Stretch { letter: swap.letter, end: offsets[start + way.size] })
      }
    }
  }

  word
}

fn Word.add(edit self, start: Size, stretch: Stretch) {
  require start <= stretch.end <= @text.size

  @stretches[start].push_unique(stretch)
}

// An İ that's read as i has lost its dot, and matches whatever an i does too.
fn is_typed_as(way: Character, typed: Character, meant: Character) -> Bool {
  if way.accents == typed.accents { return are_alike(way.base, typed.base) }
  way.accents == meant.accents and are_alike(way.base, meant.base)
}

// Some small letters share a capital, as σ and ς do, so lowering both isn't enough.
fn are_alike(way: Char, typed: Char) -> Bool {
  unicode.lower_char(way) == unicode.lower_char(typed)
    or unicode.upper_char(way) == typed
    or unicode.upper_char(typed) == way
    or (apostrophes.has(way) and apostrophes.has(typed))
}

pub fn Word.stretches_at(self, offset: Size) -> [Stretch] { @stretches.get(offset) else [] }

test "a way matches in either case, with any apostrophe and with accents in either form" {
  (way, typed) = each(
    ("qu", "QU"),
    ("J", "j"),
    ("k'", "K’"),
    ("ʼ", "‘"),
    ("ñ", "N\u{303}"),
    ("É", "é"),
    ("ς", "Σ"),
    ("Σ", "ς"),
  )
  tidy = unicode.nfd(typed)
  word = find_in(typed, tidy, [Swap { letter: 7, way: unicode.nfd(way) }])
  expect word.stretches_at(0) == [Stretch { letter: 7, end: tidy.size }]
}

test "an İ that's read as i matches the ways that i does, and its own" {
  (way, count) = each(("ik", 1), ("Ik", 1), ("İk", 1), ("ık", 0), ("ík", 0))
  word = find_in("İK", "ik", [Swap { letter: 7, way: unicode.nfd(way) }])
  expect word.stretches_at(0) == List.filled(count, Stretch { letter: 7, end: 2 })
}

test "a stretch is measured in the tidy word, whose apostrophes may be shorter" {
  word = find_in("’’c", "''c", [Swap { letter: 7, way: "c" }])
  expect word.stretches == [[], [], [Stretch { letter: 7, end: 3 }], []]
}
