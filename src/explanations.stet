// Explains a word that has no reading: its nearest attempt, and how far it can be followed.
part of analysis

// The whole parts that get furthest into a word, how many bytes they match, and what's left after
// them. It's blocked if the word list would get further without the rules. This lets a reader find
// the root even if a suffix is misspelled, or isn't in the grammar.
pub data DeadEnd { parts: List<PartId>, offset: Size, rest: Text, is_blocked: Bool }

// `nearest` and `dead_end` take no swaps.
// - `nearest` is none if no sequence of parts could spell the word, even without the rules.
// - `with_swaps` is none unless the word's swaps let whole parts get further than `dead_end`.
pub data Explanation { nearest: Attempt?, dead_end: DeadEnd, with_swaps: DeadEnd? }

// An explanation accounts for every character, so the word has to be without its punctuation.
pub fn Analyzer.explain(edit self, word: Word) -> Explanation {
  require word.margins.is_empty()

  (nearest, dead_end) = @explain_plain(word.without_swaps())
  Explanation { nearest, dead_end, with_swaps: @dead_end_with_swaps(word, beyond: dead_end.offset) }
}

// The walk without the rules is the costly one, so the attempt and the dead end share it. It comes
// first, so that nothing else is held in memory while it's made.
fn Analyzer.explain_plain(edit self, word: Word) -> (Attempt?, DeadEnd) {
  free = @outline(word)
  allowed = @words.explore(word, edit @rules)
  (nodes, offset) = furthest(allowed, word, edit @rules)
  dead_end = DeadEnd(allowed.parts_before(nodes[0]), word, offset, free)
  (attempts.nearest(free, edit @rules, place => @words.moves(word, place)), dead_end)
}

// Of the parts that get furthest, this has those that take the fewest swaps.
fn Analyzer.dead_end_with_swaps(edit self, word: Word, beyond: Size) -> DeadEnd? {
  if word.stretches.is_empty() { return none }
  allowed = @words.explore(word, edit @rules)
  (nodes, offset) = furthest(allowed, word, edit @rules)
  if offset <= beyond { return none }

  DeadEnd(parts_with_fewest_swaps(@grammar, allowed, word, nodes), word, offset, @outline(word))
}

// `free` has the word's walks, whatever the rules say.
fn DeadEnd.new(parts: [PartId], word: Word, offset: Size, free: Outline<Place>) -> DeadEnd {
  is_blocked = free.places.any(
    found => found is some(place) and place.offset > offset and is_after_part(place, word)
  )
  DeadEnd { parts, offset, rest: unicode.nfc(word.text[offset..]), is_blocked }
}

// Returns the nodes where whole parts get furthest into a word, and how many bytes they match. If
// they match nothing, it's just the start. Those whose spelling doesn't count on what follows come
// first.
fn furthest(explored: Lattice<Place>, word: Word, edit rules: Monitors) -> (List<Node>, Size) {
  var best = List<(Bool, Node)>(), offset: Size = 0
  for node, position in explored.positions {
    some(Position { place, standing }) = position else continue
    if place.offset < offset or not is_after_part(place, word) { continue }
    if place.offset > offset { best.clear() }
    offset = place.offset
    needs_more = rules.advance(standing, pairs.edge) is none
    best.push((needs_more, node))
  }

  if offset == 0 { return ([network.start], 0) }
  (best.sorted().map(((_, node)) => node), offset)
}

// Says whether whole parts end here. Inserted letters alone don't make one.
fn is_after_part(place: Place, word: Word) -> Bool {
  place.spot is :before(_, true) and not alphabet.has_accent_at(word.text, place.offset)
}

fn Analyzer.outline(edit self, word: Word) -> Outline<Place> {
  if @shapes.is_empty() { @shapes = @words.shapes() }
  @words.outline(word, @shapes)
}
