// The punctuation around a word that's pasted from running text.
//
// A mark may also be a letter or part of one, as in `t'`, so it can't just be cut off before the
// search. This module says how much may be ignored, and the search finds how much each reading
// does.
import unicode

const marks: List<Char> = `.,;:!?¡¿…—()[]«»"“”'‘’`.char_list()

fn is_ignorable(c: Char) -> Bool { marks.has(c) or c.is_space() }

// The word with no marks or spaces at either end.
pub fn bare(typed: Str) -> Str { unicode.trim_where(typed, is_ignorable) }

// The bare word, or none if there are only marks. An empty argument is the word with no letters.
pub fn word_in(typed: Str) -> Str? {
  word = bare(typed)
  if word.is_empty() and not typed.is_empty() { none } else { word }
}

// How many marks and spaces there are at the start, and at the end. If there's nothing else, each
// count is of them all.
pub fn counts_around(typed: Str) -> (Int, Int) {
  (before, _) = unicode.split_prefix_where(typed, is_ignorable)
  (_, after) = unicode.split_suffix_where(typed, is_ignorable)
  (before.char_count(), after.char_count())
}
