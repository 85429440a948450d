// What a typed character matches, in the alphabet and in a swap's way. Each counts together with
// its accents, so an alphabet that has `N` needn't have `Ñ`.
part proofs/characters

import unicode

// A character of decomposed text, and the accents that follow it.
pub data Character { base: Char, accents: List<Char> = [] }

const apostrophes: List<Char> = ['\'', '’', 'ʼ', '‘']

const dot_above = '\u{307}'

// Any of Unicode's combining marks counts as an accent. In the code, a plain "mark" is punctuation.
pub fn is_accent(c: Char) -> Bool {
  unicode.category(c) is :nonspacing_mark | :spacing_mark | :enclosing_mark
}

pub fn split(decomposed: Str) -> List<Character> {
  spec codes = utf8_chars(decomposed)
  claim are_groups_of(result, codes)

  var all = List<Character>()
  for done, c in decomposed.char_list() {
    invariant are_groups_of(all, codes[..done])

    if is_accent(c) and not all.is_empty() {
      all[all.size - 1].accents.push(c)
    } else {
      all.push(Character { base: c })
    }
  }

  all
}

pub fn join(all: [Character]) -> Text {
  claim utf8_chars(result) == joined(all.map(one => one.codes()))

  var text = ""
  for one in all {
    spec before = utf8_chars(text)
    text.push_char(one.base)
    for count, accent in one.accents {
      invariant utf8_chars(text) == before + one.codes()[..count + 1]

      proof utf8_push(text, Int(accent))
      text.push_char(accent)
    }
  }

  text
}

// The number of bytes.
pub fn Character.size(self) -> Size { @base.utf8_size() + @accents.sum(c => c.utf8_size()) }

// A reader may type a capital, or whichever apostrophe their keyboard has. `written` has the
// characters of the written letters, which are never changed.
pub fn Character.meant_among(self, written: Set<Character>) -> Character {
  claim if written.has(self) { result == self }

  if written.has(self) { return self }
  if apostrophes.has(@base) {
    others = apostrophes.map(base => Character { ..self, base })
    return others.first_where(other => written.has(other)) else self
  }

  var small = Character { ..self, base: unicode.lower_char(@base) }
  if @base == 'I' and not written.has(small) { small.accents.retain(c => c != dot_above) }
  small
}

// Says whether a typed character matches one in a swap's way, in either case and with any
// apostrophe. `meant` is what `meant_among` made of it: an İ that's read as i has lost its dot, and
// matches whatever an i does too.
pub fn Character.matches_way(self, meant: Character, way: Character) -> Bool {
  if way.accents == @accents { return are_alike(way.base, @base) }
  way.accents == meant.accents and are_alike(way.base, meant.base)
}

// Some small letters share a capital, as σ and ς do, so lowering both isn't enough.
fn are_alike(way: Char, typed: Char) -> Bool {
  unicode.lower_char(way) == unicode.lower_char(typed)
    or unicode.upper_char(way) == typed
    or unicode.upper_char(typed) == way
    or (apostrophes.has(way) and apostrophes.has(typed))
}
