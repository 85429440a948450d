// The punctuation around a word that's pasted from running text.
//
// A mark may also be a letter or part of one, as in `t'`, so it can't just be cut off before the
// search. This module says how much may be ignored, and the search finds how much each reading
// does.
import unicode

const marks: List<Char> = `.,;:!?¡¿…—()[]«»"“”'‘’`.char_list()

fn is_ignorable(c: Char) -> Bool { marks.has(c) or c.is_space() }

// The word with no marks or spaces at either end.
pub fn bare(typed: Str) -> Str { unicode.trim_where(typed, is_ignorable) }

// The bare word, or none if there are only marks. An empty argument is the word with no letters.
pub fn word_in(typed: Str) -> Str? {
  word = bare(typed)
  if word.is_empty() and not typed.is_empty() { none } else { word }
}

// A number of bytes at each end of a tidy word.
pub data Margins { before: Size = 0, after: Size = 0 }

pub fn Margins.is_empty(self) -> Bool { @before == 0 and @after == 0 }

// The most that may be ignored. If there are only marks, each margin is the whole word.
//
// `tidy` has one character for each mark or space. They're counted in what was typed, since tidying
// turns some other characters into marks, as it does ʼ into '.
pub fn margins(typed: Str, tidy: Str) -> Margins {
  (before, _) = unicode.split_prefix_where(typed, is_ignorable)
  (_, after) = unicode.split_suffix_where(typed, is_ignorable)
  Margins {
    before: tidy.first_chars(before.char_count()).size,
    after: tidy.size - without_last(tidy, after.char_count()).size,
  }
}

// What was typed, less the marks that are in these margins of `tidy`.
pub fn without(typed: Str, tidy: Str, ignored: Margins) -> Str {
  before = typed.first_chars(tidy.first_bytes(ignored.before).char_count())
  without_last(typed[before.size..], tidy.last_bytes(ignored.after).char_count())
}

fn without_last(text: Str, count: Int) -> Str {
  if count == 0 { text } else { text.first_chars(text.char_count() - count) }
}
