// Why a request's candidates are just the parts that have its names, and that make a word.
part of generation

spec fn is_named(words: Lexicon, id: Int, name: [u8]) -> Bool {
  if not (0 <= id < words.parts.size) { return false }
  part = words.parts[id]
  name == part.form or name == part.gloss or name == "{part.form}={part.gloss}" or name == "*"
}

pub spec fn are_named(words: Lexicon, parts: [Int], names: [Text]) -> Bool {
  first = parts.first() else return names.is_empty()
  names.first() is some(name)
    and is_named(words, first, name)
    and are_named(words, parts[1..], names[1..])
}

spec fn Passage.is_among(self, entries: [lexicon.Entry]) -> Bool {
  any entry in entries { entry.part == @part and entry.next.has(@to) }
}

spec fn Passage.is_in(self, classes: [lexicon.Class]) -> Bool {
  @from < classes.size and @is_among(classes[@from].entries)
}

spec fn Index.is_complete(self) -> Bool {
  every passage: Passage { @passages.has(passage) == passage.is_in(@lexicon.classes) }
}

spec fn is_filed(named: Filing, key: (ClassId, Text), id: Size) -> Bool {
  named.get(key) is some(ids) and ids.has(id)
}

spec fn are_filed(words: Lexicon, passages: [Passage], named: Filing) -> Bool {
  every key: (ClassId, Text) {
    every id: Size {
      is_filed(named, key, id)
        == (id < passages.size
          and passages[id].from == key.0
          and is_named(words, passages[id].part, key.1))
    }
  }
}

pub spec fn is_candidate(words: Lexicon, names: [Text], parts: [Int]) -> Bool {
  are_named(words, parts, names) and readings.classes_allow(words, parts)
}

// The parts have these names, the classes allow them, and they have a spelling within the limit.
spec fn makes_word(loaded: Grammar, names: [Text], parts: [Int], limit: Int) -> Bool {
  is_candidate(loaded.lexicon, names, parts)
    and any row: readings.Row { readings.is_spelling(loaded, parts, row.pairs, limit) }
}

spec fn is_pair_move(possible: Pairs, under: Under, to: Place, move: Move<Place>) -> Bool {
  move.to == to
    and move.step is :pair(id)
    and id < possible.all.size
    and possible.all[id].under == under
}

spec fn is_skip(words: Lexicon, place: Place, move: Move<Place>) -> Bool {
  move.step is :pass
    and move.to is some(to)
    and to == Place { ..place, class: to.class }
    and place.class < words.classes.size
    and words.classes[place.class].skips_to.has(to.class)
}

spec fn Index.is_choice(
  self,
  names: [Text],
  place: Place,
  has_letters: Bool,
  move: Move<Place>,
) -> Bool {
  if place.count >= names.size {
    return place.class == end_class and move == lattice.end_word<Place>()
  }

  :part(part) = move.step else return false
  to = move.to else return false
  @passages.has(Passage { part, from: place.class, to: to.class })
    and is_named(@lexicon, part, names[place.count])
    and to.count == place.count + 1
    and to.spot == first_spot(@lexicon, part, has_letters)
}

spec fn Index.is_move(
  self,
  possible: Pairs,
  names: [Text],
  place: Place,
  move: Move<Place>,
) -> Bool {
  is_pair_move(possible, :nothing, place, move) or match place.spot {
    :between(has_letters) =>
      is_skip(@lexicon, place, move) or @is_choice(names, place, has_letters, move)
    :boundary(part) =>
      is_pair_move(possible, :boundary, Place { ..place, spot: :inside(part, 0) }, move)
    :inside(part, at) => part < @lexicon.parts.size
      and if @lexicon.parts[part].letters.get(at) is some(letter) {
        is_pair_move(
          possible,
          :letter(letter),
          Place { ..place, spot: :inside(part, at + 1) },
          move,
        )
      } else {
        move.step is :pass and move.to == Place { ..place, spot: :between(true) }
      }
  }
}

// What's left of the underlying form at a spot, if these parts are still to be chosen.
spec fn Spot.form(self, words: Lexicon, parts: [Int]) -> [Under] {
  later = readings.underlying_form(words, parts, true)
  match self {
    :between(has_letters) => readings.underlying_form(words, parts, has_letters)
    :boundary(part) => [Under.boundary] + readings.letters_of(words, part) + later
    :inside(part, at) => {
      letters = readings.letters_of(words, part)
      if at < letters.size { letters[at..] + later } else { later }
    }
  }
}

// These parts and pairs are what's left of a word, at a place.
spec fn is_rest(
  loaded: Grammar,
  names: [Text],
  place: Place,
  parts: [Int],
  row: [PairId],
  limit: Int,
  hops: Int,
) -> Bool {
  place.count <= names.size
    and are_named(loaded.lexicon, parts, names[place.count..])
    and readings.leads_to_end(loaded.lexicon, place.class, parts, hops)
    and readings.pairs_up(loaded, row, place.spot.form(loaded.lexicon, parts), limit - parts.size)
}

spec fn Index.is_for(self, loaded: Grammar) -> Bool {
  @is_complete() and identical(@lexicon, loaded.lexicon)
}

// Every sequence of moves makes a word.

proof fn move_before_rest(
  index: Index,
  loaded: Grammar,
  names: [Text],
  place: Place,
  step: Step,
  to: Place,
  parts: [Int],
  row: [PairId],
  limit: Int,
  hops: Int,
) {
  require index.is_for(loaded),
    index.is_move(loaded.pairs, names, place, Move { step, to }),
    hops >= 0
  require is_rest(loaded, names, to, parts, row, limit - step.length(), hops)
  claim is_rest(
    loaded,
    names,
    place,
    step.before_parts(parts),
    step.before_row(row),
    limit,
    hops + 1,
  )

  readings.spare_hop(loaded.lexicon, place.class, parts, hops)
}

proof fn moves_make_word(
  index: Index,
  loaded: Grammar,
  names: [Text],
  place: Place,
  steps: [Step],
  limit: Int,
) {
  require index.is_for(loaded), place.count <= names.size, lattice.length_along(steps) <= limit
  require lattice.can_move<Place>(
    place,
    steps,
    (from, move) => index.is_move(loaded.pairs, names, from, move),
  )
  decreases steps.size

  spec (parts, row) = (lattice.parts_of(steps), lattice.row_of(steps))
  claim is_rest(loaded, names, place, parts, row, limit, steps.size)

  (step, rest) = (steps[0], steps[1..])
  prove every move: Move<Place> {
    if index.is_move(loaded.pairs, names, place, move)
        and move.step == step
        and lattice.can_move<Place>(
          move.to,
          rest,
          (from, next) => index.is_move(loaded.pairs, names, from, next),
        ) {
      is_rest(loaded, names, place, parts, row, limit, steps.size)
    }
  } by {
    if move.to is some(to) {
      moves_make_word(index, loaded, names, to, rest, limit - step.length())
      (later, pairs_left) = (lattice.parts_of(rest), lattice.row_of(rest))
      move_before_rest(index, loaded, names, place, step, to, later, pairs_left, limit, rest.size)
    }
  }
}

// Every word is a sequence of moves.

spec fn Index.yields(
  self,
  possible: Pairs,
  names: [Text],
  place: Place,
  parts: [Int],
  row: [PairId],
  limit: Int,
) -> Bool {
  lattice.can_yield<Place>(
    place,
    parts,
    row,
    limit,
    (from, move) => @is_move(possible, names, from, move),
  )
}

// It's enough to find one move that leaves the rest of a word.
proof fn take_move(
  index: Index,
  loaded: Grammar,
  names: [Text],
  place: Place,
  step: Step,
  to: Place,
  parts: [Int],
  row: [PairId],
  limit: Int,
  hops: Int,
) {
  require index.is_for(loaded), names.size <= Size.max_items(), hops >= 0
  require index.is_move(loaded.pairs, names, place, Move { step, to })
  require is_rest(loaded, names, to, parts, row, limit - step.length(), hops)
  require if to.spot is :boundary(part) | :inside(part, _) { part < loaded.lexicon.parts.size }
  decreases (hops, row.size, if to.spot is :inside(_, _) { 3 } else { 1 })
  claim index.yields(
    loaded.pairs,
    names,
    place,
    step.before_parts(parts),
    step.before_row(row),
    limit,
  )

  rest_has_moves(index, loaded, names, to, parts, row, limit - step.length(), hops)
  lattice.move_yields<Place>(
    place,
    Move { step, to },
    parts,
    row,
    limit,
    (from, move) => index.is_move(loaded.pairs, names, from, move),
  )
}

proof fn rest_has_moves(
  index: Index,
  loaded: Grammar,
  names: [Text],
  place: Place,
  parts: [Int],
  row: [PairId],
  limit: Int,
  hops: Int,
) {
  require index.is_for(loaded), names.size <= Size.max_items(), hops >= 0
  require is_rest(loaded, names, place, parts, row, limit, hops)
  require if place.spot is :boundary(part) | :inside(part, _) { part < loaded.lexicon.parts.size }
  decreases (hops, row.size, if place.spot is :inside(_, _) { 2 } else { 0 })
  claim index.yields(loaded.pairs, names, place, parts, row, limit)

  words = loaded.lexicon
  pair = Step.pair(row[0])
  if loaded.pairs.all[row[0]].under is :nothing {
    take_move(index, loaded, names, place, pair, place, parts, row[1..], limit, hops)
    return
  }

  match place.spot {
    :boundary(part) => {
      to = Place { ..place, spot: :inside(part, 0) }
      take_move(index, loaded, names, place, pair, to, parts, row[1..], limit, hops)
    }
    :inside(part, at) if at < words.parts[part].letters.size => {
      to = Place { ..place, spot: :inside(part, at + 1) }
      take_move(index, loaded, names, place, pair, to, parts, row[1..], limit, hops)
    }
    :inside(_, _) => {
      to = Place { ..place, spot: :between(true) }
      take_move(index, loaded, names, place, :pass, to, parts, row, limit, hops)
    }
    :between(_) if place.class == end_class => lattice.last_move_yields<Place>(
      place,
      limit,
      (from, move) => index.is_move(loaded.pairs, names, from, move),
    )
    :between(has_letters) => {
      prove every class in words.classes[place.class].skips_to {
        if readings.leads_to_end(words, class, parts, hops - 1) {
          index.yields(loaded.pairs, names, place, parts, row, limit)
        }
      } by {
        to = Place { ..place, class }
        take_move(index, loaded, names, place, :pass, to, parts, row, limit, hops - 1)
      }

      prove every entry in words.classes[place.class].entries {
        every class in entry.next {
          if not parts.is_empty()
              and parts[0] == entry.part
              and readings.leads_to_end(words, class, parts[1..], hops - 1) {
            index.yields(loaded.pairs, names, place, parts, row, limit)
          }
        }
      } by {
        step = Step.part(entry.part)
        to = Place {
          count: place.count + 1,
          class,
          spot: first_spot(words, entry.part, has_letters),
        }

        take_move(index, loaded, names, place, step, to, parts[1..], row, limit, hops - 1)
      }
    }
  }
}

proof fn labels_make_words(
  index: Index,
  loaded: Grammar,
  names: [Text],
  found: Lattice<Place>,
  parts: [Int],
  limit: Int,
) {
  require index.is_for(loaded),
    names.size <= Size.max_items(),
    found.is_explored(first_place, loaded.rules)
  require found.has_moves((from, move) => index.is_move(loaded.pairs, names, from, move))
  claim found.has_parts(parts, limit) == makes_word(loaded, names, parts, limit)

  prove every steps: lattice.Steps {
    found.has_steps(network.start, steps.all)
      == (lattice.can_move<Place>(
        first_place,
        steps.all,
        (from, move) => index.is_move(loaded.pairs, names, from, move),
      ) and readings.keeps_rules(loaded, lattice.row_of(steps.all)))
  } by {
    lattice.steps_are_accepted_moves<Place>(
      found,
      first_place,
      loaded.rules,
      steps.all,
      (from, move) => index.is_move(loaded.pairs, names, from, move),
    )
  }

  prove every steps: lattice.Steps {
    if found.has_steps(network.start, steps.all)
        and lattice.length_along(steps.all) <= limit
        and lattice.parts_of(steps.all) == parts {
      makes_word(loaded, names, parts, limit)
    }
  } by {
    moves_make_word(index, loaded, names, first_place, steps.all, limit)
  }

  prove every hops: readings.Hops {
    every row: readings.Row {
      if are_named(loaded.lexicon, parts, names)
          and readings.leads_to_end(loaded.lexicon, start_class, parts, hops.count)
          and readings.is_spelling(loaded, parts, row.pairs, limit) {
        found.has_parts(parts, limit)
      }
    }
  } by {
    rest_has_moves(index, loaded, names, first_place, parts, row.pairs, limit, hops.count)
  }
}
