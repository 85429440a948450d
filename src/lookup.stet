// Finds the readings of a word whose letters may be typed in the grammar's other ways.
part of analysis

// Visits the parts of each reading that has a spelling within the limit which could be typed as the
// word. Returns true if there are others.
pub fn Analyzer.look_up<E>(edit self, typed: Str, limit: Int, visit: fn([PartId]) fails E) -> Bool {
  tidy = @tidy(typed)
  found = @readings_of(swaps.find_in(typed, tidy, @grammar.swaps))
  lattice.each_parts(found.parts(), limit, visit)
}
