// The letters of a language. Everything after this module works on whole letters, by their ids, so
// nothing there can take apart a letter that's written with several characters.
//
// A letter's text is kept decomposed (NFD), and never begins with an accent. Joining letters
// therefore gives decomposed text, which can be compared byte for byte with a decomposed word.
import unicode
import ./characters { is_accent }

pub type LetterId = Size

// An abstract letter is only found in underlying forms, and is never written as itself.
pub data Letter { text: Text, is_abstract: Bool = false } where not text.is_empty()

pub type Alphabet { pub readonly letters: List<Letter> = [] }
  claim every j in 0..@letters.size {
    every i in 0..j { @letters[i].text != @letters[j].text }
  }
  claim every letter in @letters { not characters.begins_with_accent(utf8_chars(letter.text)) }

pub table BadLetter | message: Str {
  repeated          | "is declared twice"
  zero              | "can't be a letter, since it stands for no letter"
  reserved          | "can't be a letter, since . and + separate letters and parts"
  bare_accent       | "can't be a letter, since it begins with a combining mark"
}

// `rest` is the end of a form, from the first character that doesn't begin a letter.
pub data NotALetter { rest: Text }

pub fn Alphabet.new() -> Alphabet { Alphabet {} }

// Says whether an accent begins at this byte.
pub fn has_accent_at(text: [u8], at: Int) -> Bool {
  text.decode_char(at) is some((c, _)) and is_accent(c)
}

// Why no alphabet can have this decomposed text as a letter.
pub fn flaw_in(text: Str) -> BadLetter? {
  if text == "0" { return :zero }
  if text.has('.') or text.has('+') { return :reserved }
  if text.char_list().first() is some(c) and is_accent(c) { :bare_accent } else { none }
}

pub fn Alphabet.add(edit self, spelling: Str, is_abstract: Bool) {
  require not spelling.is_empty()

  text = unicode.nfd(spelling)
  if flaw_in(text) is some(flaw) { fail flaw }
  if @letters.any(letter => letter.text == text) { fail BadLetter.repeated }
  @letters.push(Letter { text, is_abstract })
}

pub fn Alphabet.find(self, spelling: Str) -> LetterId? {
  text = unicode.nfd(spelling)
  @letters.find_where(letter => letter.text == text)
}

// Splits a root or a suffix into letters, taking the longest at each point. A dot keeps two letters
// apart, so `qh` is one letter and `q.h` is two.
pub fn Alphabet.split_form(self, form: Str) -> List<LetterId> {
  decomposed = unicode.nfd(form)
  var ids = List<LetterId>()
  for piece in decomposed.split('.') { ids.append(@split(piece)) }
  ids
}

// A letter doesn't stand where an accent follows it, so there's no `nn` in `nñ`.
fn Letter.stands_at(self, text: [u8], at: Int) -> Bool {
  require 0 <= at <= text.size

  text[at..].starts_with(@text) and not has_accent_at(text, at + @text.size)
}

spec fn Alphabet.spelled(self, ids: [LetterId]) -> [u8] {
  last = ids.last() else return []
  letter = @letters.get(last) else return []
  @spelled(ids[..ids.size - 1]) + letter.text.bytes
}

spec fn Alphabet.is_longest_at(self, id: LetterId, text: [u8], at: Int) -> Bool {
  id < @letters.size
    and 0 <= at <= text.size
    and @letters[id].stands_at(text, at)
    and every other in @letters {
      if other.stands_at(text, at) { other.text.size <= @letters[id].text.size }
    }
}

// From `at` on, the text is these letters, and each is the longest at its place.
spec fn Alphabet.is_split(self, ids: [LetterId], text: [u8], at: Int) -> Bool {
  first = ids.first() else return at == text.size
  @is_longest_at(first, text, at) and @is_split(ids[1..], text, at + @letters[first].text.size)
}

fn Alphabet.split(self, text: [u8]) -> List<LetterId> {
  // The letters spell the whole text, and none of them is only the start of a longer one.
  claim if succeeds { @spelled(result) == text }
  claim if succeeds {
    every i in 0..result.size { @is_longest_at(result[i], text, @spelled(result[..i]).size) }
  }

  // No letter is parted from its accent.
  claim if succeeds {
    every count in 1..=result.size { not has_accent_at(text, @spelled(result[..count]).size) }
  }

  // A text that can be split in that way is never refused.
  claim every good: List<LetterId> {
    if @is_split(good, text, 0) { succeeds and result == good }
  }

  var ids = List<LetterId>(), at = 0
  while at < text.size {
    invariant every good: List<LetterId> {
      if @is_split(good, text, 0) {
        ids.is_prefix_of(good) and @is_split(good[ids.size..], text, at)
      }
    }

    id = @longest_at(text, at) else fail NotALetter { rest: unicode.nfc(text[at..].utf8_lossy()) }
    ids.push(id)
    at += @letters[id].text.size
  }

  ids
}

fn Alphabet.longest_at(self, text: [u8], at: Size) -> LetterId? {
  require at <= text.size
  claim if result is some(id) { @is_longest_at(id, text, at) }
  claim (result is none) == every letter in @letters { not letter.stands_at(text, at) }

  var longest: LetterId? = none, longest_size = 0
  for id, letter in @letters {
    invariant match longest {
      some(best) => best < id
        and @letters[best].text.size == longest_size
        and @letters[best].stands_at(text, at)
      none => longest_size == 0
    }

    if letter.text.size > longest_size and letter.stands_at(text, at) {
      longest = id
      longest_size = letter.text.size
    }
  }

  longest
}
