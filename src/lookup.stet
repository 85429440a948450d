// Finds the readings of a word whose letters may be typed in the grammar's other ways.
part of analysis

// A reading, with the spelling that takes the fewest swaps. `typed` lacks the marks that it
// ignores.
pub data Match { typed: Text, spelling: Text, parts: List<PartId>, swaps: Int }

// Visits each sequence of parts that has a spelling within the limit which could be typed as the
// word, fewest swaps first. Returns true if the limit hides another.
pub fn Analyzer.look_up<E>(edit self, word: Word, limit: Int, visit: fn(Match) fails E) -> Bool {
  // Whatever is counted is a reading within the limit, and hasn't been counted before.
  claim before network.pass_on(parts, _) {
    readings.is_typed_reading(old @grammar, parts, word, limit)
      and not network.pass_on(parts) called
  } except [visit]

  // Every reading is counted, unless it's over the limit and the caller is told.
  claim if succeeds {
    every parts: List<Int> {
      every length: Int {
        if readings.is_typed_reading(old @grammar, parts, word, length) {
          network.pass_on(parts) called or (length > limit and result)
        }
      }
    }
  } except [visit]

  found = @readings_of(word)
  walks = Walks(@grammar, found, word)
  var count = 0
  walks.parts().each_sequence(limit, ranked => {
    parts = ranked.labels.map(label => PartId(label))
    ignored = walks.ignored_by(parts, limit)
    best = walks.best_spelling(parts, ignored, limit)
    visit(Match {
      typed: word.typed_without(ignored),
      spelling: generation.text_of(best.labels),
      parts,
      swaps: best.swaps,
    })

    count += 1
  })

  // The ranking passes over what's too long. The plain search reports that, and is proved.
  has_longer = lattice.each_parts(found.parts(), limit, _ => count -= 1)
  if count != 0 {
    panic("the ranking has as many readings as the plain search")
  }

  has_longer
}
