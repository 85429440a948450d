// Prepares a typed word for a search: adapts its characters to the alphabet, measures the
// punctuation around it, and finds the pieces that swaps could explain.
import unicode
import ./alphabet { LetterId }
import ./characters { Character }
import ./punctuation
import ./swaps { Swap }

// A number of bytes at each end of a word's `text`.
pub data Margins { before: Size = 0, after: Size = 0 }

pub fn Margins.is_empty(self) -> Bool { @before == 0 and @after == 0 }

// A piece of a word that's one of the ways to type a letter.
pub data Stretch { letter: LetterId, end: Size }

// A word to take apart. Searches only see `text`, and every offset is a byte of that.
// - `text` is decomposed, and has the Character that's meant by each one of `typed`.
// - A reading may leave out as much as `margins` at each end, so long as it leaves something.
// - `stretches` has those that begin at each byte, and is empty if there are no swaps.
pub type Word {
  pub readonly typed: Str,
  pub readonly text: Text,
  pub readonly margins: Margins,
  pub readonly stretches: List<List<Stretch>> = [],
}
  claim are_within(@stretches, @text.size) and @margins.before <= @text.size

spec fn are_within(stretches: [List<Stretch>], size: Int) -> Bool {
  every start, all in stretches {
    every stretch in all { start <= stretch.end <= size }
  }
}

// `written` has the characters of the written letters. A word that has no others keeps them all, so
// a generated word is read as it was written.
pub fn Word.new(typed: Str, written: Set<Character>, swaps: [Swap]) -> Word {
  from typed
  spec codes = utf8_chars(unicode.nfd(typed))
  claim if characters.are_among(codes, written) { utf8_chars(result.text) == codes }
  claim if swaps.is_empty() { result.stretches.is_empty() }

  proof characters.groups_join_up(codes)
  chars = characters.split(unicode.nfd(typed))
  meant = chars.map(one => one.meant_among(written))
  text = characters.join(meant)
  margins = margins_of(typed, text)
  var word = Word { typed, text, margins }
  if not swaps.is_empty() { word.find_stretches(chars, meant, swaps) }
  word
}

// Each mark or space is one character in both. They're counted in what was typed, since some other
// characters are read as marks, as ʼ may be read as '.
fn margins_of(typed: Str, text: Str) -> Margins {
  (before, after) = punctuation.counts_around(typed)
  Margins {
    before: text.first_chars(before).size,
    after: text.size - without_last(text, after).size,
  }
}

fn without_last(text: Str, count: Int) -> Str {
  if count == 0 { text } else { text.first_chars(text.char_count() - count) }
}

// Ways are compared with what was really typed, since what's meant only goes by the alphabet.
fn Word.find_stretches(edit self, chars: [Character], meant: [Character], swaps: [Swap]) {
  var offsets: List<Size> = [0]
  for at, one in meant { offsets.push(offsets[at] + one.size()) }

  @stretches = List.filled(@text.size + 1, List<Stretch>())
  for swap in swaps {
    way = characters.split(swap.way)
    for start in 0..=chars.size - way.size {
      if every at, one in way { chars[start + at].matches_way(meant[start + at], one) } {
        @add(offsets[start], Stretch { letter: swap.letter, end: offsets[start + way.size] })
      }
    }
  }
}

fn Word.add(edit self, start: Size, stretch: Stretch) {
  require start <= stretch.end <= @text.size

  @stretches[start].push_unique(stretch)
}

// The same word, if every letter has to be typed as itself.
pub fn Word.without_swaps(self) -> Word { Word { typed: @typed, text: @text, margins: @margins } }

// What was typed, less the marks that are in these margins.
pub fn Word.typed_without(self, ignored: Margins) -> Str {
  before = @typed.first_chars(@text.first_bytes(ignored.before).char_count())
  without_last(@typed[before.size..], @text.last_bytes(ignored.after).char_count())
}

pub fn Word.stretches_at(self, offset: Size) -> [Stretch] { @stretches.get(offset) else [] }

// The last place where a letter may begin, once `offset` bytes have been matched. The first letter
// takes the marks before it along, so a search stays at 0 until it has matched something.
pub fn Word.last_start(self, offset: Size) -> Size {
  if offset == 0 { @margins.before } else { offset }
}

pub fn Word.may_end_at(self, offset: Size) -> Bool {
  offset == @text.size or (0 < offset < @text.size and @text.size - offset <= @margins.after)
}

// Where a first letter that ends here begins. It's read as itself if it can be, and otherwise as
// its shortest way.
pub fn Word.start_of(self, letter: LetterId, written: Str, end: Size) -> Size {
  if @text.bytes[..end].ends_with(written) and end - written.size <= @margins.before {
    return end - written.size
  }

  for start in reverse 0..min(@margins.before + 1, end) {
    if @stretches_at(start).has(Stretch { letter, end }) { return start }
  }

  panic("the letter was matched")
}
