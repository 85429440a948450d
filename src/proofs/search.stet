// Why the search finds just the readings that readings.stet defines.
part of word_list

spec fn is_entry_move(
  entries: [Entry],
  needs_boundary: Bool,
  offset: Size,
  move: Move<Place>,
) -> Bool {
  move.to is some(to)
    and to.offset == offset
    and to.spot is :before(next, needs)
    and needs == needs_boundary
    and any entry in entries { move.step == :part(entry.part) and entry.next.has(next) }
}

spec fn WordList.is_spelling_move(
  self,
  word: Word,
  offset: Size,
  under: Under,
  spot: Spot,
  move: Move<Place>,
) -> Bool {
  :pair(id) = move.step else return false
  to = move.to else return false
  id < @grammar.pairs.all.size
    and @grammar.pairs.all[id].under == under
    and to.spot == spot
    and readings.is_typed_as(@grammar, id, word, offset, to.offset)
}

// The move matches a piece of the word that begins at `start`.
spec fn WordList.is_match_move(
  self,
  word: Word,
  id: PairId,
  start: Size,
  least_end: Size,
  spot: Spot,
  move: Move<Place>,
) -> Bool {
  move.step == :pair(id)
    and move.to is some(to)
    and to.spot == spot
    and to.offset >= least_end
    and readings.matches_at(@grammar, id, word, start, to.offset)
}

spec fn is_skip_move(
  targets: [ClassId],
  needs_boundary: Bool,
  offset: Size,
  move: Move<Place>,
) -> Bool {
  move.step is :pass
    and move.to is some(to)
    and to.offset == offset
    and to.spot is :before(next, needs)
    and needs == needs_boundary
    and targets.has(next)
}

spec fn is_opening_move(
  class: ClassId,
  needs_boundary: Bool,
  offset: Size,
  move: Move<Place>,
) -> Bool {
  move.to == Place { spot: :inside(class), offset }
    and move.step == if needs_boundary { Step.pair(pairs.boundary) } else { Step.pass }
}

spec fn WordList.is_letter_move(
  self,
  word: Word,
  offset: Size,
  children: [(LetterId, Size)],
  move: Move<Place>,
) -> Bool {
  any child in children {
    @is_spelling_move(word, offset, :letter(child.0), :inside(child.1), move)
  }
}

spec fn WordList.is_move(self, word: Word, place: Place, move: Move<Place>) -> Bool {
  offset = place.offset
  classes = @grammar.lexicon.classes
  match place.spot {
    :before(class, _) if class == end_class => (readings.is_end(word, offset)
        and move == lattice.end_word<Place>())
      or @is_spelling_move(word, offset, :nothing, place.spot, move)
    :before(class, needs_boundary) => class < classes.size
      and (is_skip_move(classes[class].skips_to, needs_boundary, offset, move)
        or is_entry_move(@branches[class].entries, needs_boundary, offset, move)
        or is_opening_move(class, needs_boundary, offset, move))
    :inside(branch) => branch < @branches.size
      and ((branch >= classes.size and is_entry_move(@branches[branch].entries, true, offset, move))
        or @is_letter_move(word, offset, @branches[branch].children, move)
        or @is_spelling_move(word, offset, :nothing, place.spot, move))
  }
}

// These parts and pairs are what's left of a reading, at a spot.
spec fn WordList.is_rest(
  self,
  spot: Spot,
  parts: [Int],
  row: [PairId],
  limit: Int,
  hops: Int,
) -> Bool {
  words = @grammar.lexicon
  match spot {
    :before(class, needs_boundary) => readings.leads_to_end(words, class, parts, hops)
      and readings.pairs_up(
        @grammar,
        row,
        readings.underlying_form(words, parts, needs_boundary),
        limit - parts.size,
      )
    :inside(branch) => {
      first = parts.first() else return false
      origin = @origin(branch)
      letters = readings.letters_of(words, first)
      done = origin.letters.size
      not letters.is_empty()
        and done <= letters.size
        and letters[..done] == readings.as_under(origin.letters)
        and readings.leads_to_end(words, origin.class, parts, hops)
        and readings.pairs_up(
          @grammar,
          row,
          letters[done..] + readings.underlying_form(words, parts[1..], true),
          limit - parts.size,
        )
    }
  }
}

spec fn WordList.writes_rest(self, word: Word, offset: Size, row: [PairId]) -> Bool {
  readings.could_be_typed(@grammar, row, word, offset)
}

// The row's first pair takes the word from `offset` to `after`, and the others take it to its end.
spec fn WordList.writes_first(self, word: Word, offset: Size, after: Size, row: [PairId]) -> Bool {
  row.first() is some(first)
    and readings.is_typed_as(@grammar, first, word, offset, after)
    and @writes_rest(word, after, row[1..])
}

// Every sequence of moves is a reading.

proof fn move_before_part(
  list: WordList,
  word: Word,
  place: Place,
  step: Step,
  to: Place,
  parts: [Int],
  row: [PairId],
  limit: Int,
  hops: Int,
) {
  require place.spot is :before(_, _), list.is_move(word, place, Move { step, to }), hops >= 0
  require list.is_rest(to.spot, parts, row, limit - step.length(), hops)
  claim list.is_rest(place.spot, step.before_parts(parts), step.before_row(row), limit, hops + 1)

  if place.spot is :before(class, _) {
    readings.spare_hop(list.grammar.lexicon, class, parts, hops)
  }
}

proof fn move_inside_part(
  list: WordList,
  word: Word,
  place: Place,
  step: Step,
  to: Place,
  parts: [Int],
  row: [PairId],
  limit: Int,
  hops: Int,
) {
  require place.spot is :inside(_), list.is_move(word, place, Move { step, to }), hops >= 0
  require list.is_rest(to.spot, parts, row, limit - step.length(), hops)
  claim list.is_rest(place.spot, step.before_parts(parts), step.before_row(row), limit, hops + 1)

  if place.spot is :inside(branch) {
    words = list.grammar.lexicon
    origin = list.origin(branch)
    readings.spare_hop(words, origin.class, parts, hops)
    if step is :part(part) {
      prove readings.leads_to_end(words, origin.class, step.before_parts(parts), hops + 1)
    } else if step is :pair(id) and list.grammar.pairs.all[id].under is :letter(letter) {
      prove to.spot is :inside(child)
        and list.origin(child) == Origin { ..origin, letters: origin.letters + [letter] }
    }
  }
}

spec fn WordList.ends_reading(self, word: Word, place: Place, steps: [Step], limit: Int) -> Bool {
  @is_rest(place.spot, lattice.parts_of(steps), lattice.row_of(steps), limit, steps.size)
    and @writes_rest(word, place.offset, lattice.row_of(steps))
}

proof fn moves_are_reading(list: WordList, word: Word, place: Place, steps: [Step], limit: Int) {
  require lattice.can_move<Place>(place, steps, (from, move) => list.is_move(word, from, move))
  require lattice.length_along(steps) <= limit
  decreases steps.size
  claim list.ends_reading(word, place, steps, limit)

  (step, rest) = (steps[0], steps[1..])
  prove every move: Move<Place> {
    if list.is_move(word, place, move)
        and move.step == step
        and lattice.can_move<Place>(move.to, rest, (from, next) => list.is_move(word, from, next)) {
      list.ends_reading(word, place, steps, limit)
    }
  } by {
    if move.to is some(to) {
      moves_are_reading(list, word, to, rest, limit - step.length())
      (parts, row) = (lattice.parts_of(rest), lattice.row_of(rest))
      if place.spot is :inside(_) {
        move_inside_part(list, word, place, step, to, parts, row, limit, rest.size)
      } else {
        move_before_part(list, word, place, step, to, parts, row, limit, rest.size)
      }
    }
  }
}

// Every reading is a sequence of moves.

spec fn WordList.yields(
  self,
  word: Word,
  place: Place,
  parts: [Int],
  row: [PairId],
  limit: Int,
) -> Bool {
  lattice.can_yield<Place>(place, parts, row, limit, (from, move) => @is_move(word, from, move))
}

proof fn take_move(
  list: WordList,
  word: Word,
  place: Place,
  step: Step,
  to: Place,
  parts: [Int],
  row: [PairId],
  limit: Int,
) {
  require list.is_move(word, place, Move { step, to }),
    list.yields(word, to, parts, row, limit - step.length())
  claim list.yields(word, place, step.before_parts(parts), step.before_row(row), limit)

  lattice.move_yields<Place>(
    place,
    Move { step, to },
    parts,
    row,
    limit,
    (from, move) => list.is_move(word, from, move),
  )
}

// The entry that a reading is in the middle of, the letters that it has left, and what follows it.
spec data Target {
  entry: Entry,
  branch: Size,
  letters: List<LetterId>,
  next: ClassId,
  later: List<Int>,
}

proof fn part_has_moves(
  list: WordList,
  word: Word,
  branch: Size,
  offset: Size,
  target: Target,
  row: [PairId],
  limit: Int,
  hops: Int,
) {
  spec words = list.grammar.lexicon
  spec place = Place { spot: :inside(branch), offset }
  spec parts = [Int(target.entry.part)] + target.later

  require list.is_complete(), list.writes_rest(word, offset, row), hops >= 0
  require branch < list.branches.size, branch >= words.classes.size or not target.letters.is_empty()
  require descends(list.branches, branch, target.letters, target.branch)
  require list.branches.get(target.branch) is some(last) and last.entries.has(target.entry)
  require target.entry.next.has(target.next),
    readings.leads_to_end(words, target.next, target.later, hops)
  require readings.pairs_up(
    list.grammar,
    row,
    readings.as_under(target.letters) + readings.underlying_form(words, target.later, true),
    limit - parts.size,
  )
  decreases (hops, row.size + 1)

  claim list.yields(word, place, parts, row, limit)

  if list.grammar.pairs.all[row[0]].under is :nothing {
    prove every after: Size {
      if list.writes_first(word, offset, after, row) { list.yields(word, place, parts, row, limit) }
    } by {
      part_has_moves(list, word, branch, after, target, row[1..], limit - 1, hops)
      take_move(
        list,
        word,
        place,
        :pair(row[0]),
        Place { ..place, offset: after },
        parts,
        row[1..],
        limit,
      )
    }

    return
  }

  if target.letters.is_empty() {
    class_has_moves(list, word, target.next, true, offset, target.later, row, limit - 1, hops)
    take_move(
      list,
      word,
      place,
      :part(target.entry.part),
      Place { spot: :before(target.next, true), offset },
      target.later,
      row,
      limit,
    )
    return
  }

  prove every child in list.branches[branch].children {
    every after: Size {
      if child.0 == target.letters[0]
          and descends(list.branches, child.1, target.letters[1..], target.branch)
          and list.writes_first(word, offset, after, row) {
        list.yields(word, place, parts, row, limit)
      }
    }
  } by {
    part_has_moves(
      list,
      word,
      child.1,
      after,
      Target { ..target, letters: target.letters[1..] },
      row[1..],
      limit - 1,
      hops,
    )
    take_move(
      list,
      word,
      place,
      :pair(row[0]),
      Place { spot: :inside(child.1), offset: after },
      parts,
      row[1..],
      limit,
    )
  }
}

proof fn class_has_moves(
  list: WordList,
  word: Word,
  class: ClassId,
  needs_boundary: Bool,
  offset: Size,
  parts: [Int],
  row: [PairId],
  limit: Int,
  hops: Int,
) {
  spec place = Place { spot: :before(class, needs_boundary), offset }

  require list.is_complete(), list.writes_rest(word, offset, row), hops >= 0
  require list.is_rest(place.spot, parts, row, limit, hops)

  // An insertion before a boundary is read with the part before it.
  require not needs_boundary or list.grammar.pairs.all[row[0]].under is not :nothing
  decreases (hops, 0)

  claim list.yields(word, place, parts, row, limit)

  if class == end_class {
    end_has_moves(list, word, needs_boundary, offset, row, limit)
    return
  }

  words = list.grammar.lexicon
  prove every next in words.classes[class].skips_to {
    if readings.leads_to_end(words, next, parts, hops - 1) {
      list.yields(word, place, parts, row, limit)
    }
  } by {
    class_has_moves(list, word, next, needs_boundary, offset, parts, row, limit, hops - 1)
    take_move(
      list,
      word,
      place,
      :pass,
      Place { spot: :before(next, needs_boundary), offset },
      parts,
      row,
      limit,
    )
  }

  prove has_entries(words, list.branches, class, words.classes[class].entries)
  prove every entry in words.classes[class].entries {
    every next in entry.next {
      if not parts.is_empty()
          and parts[0] == entry.part
          and readings.leads_to_end(words, next, parts[1..], hops - 1) {
        list.yields(word, place, parts, row, limit)
      }
    }
  } by {
    letters = words.parts[entry.part].letters
    prove parts == [Int(entry.part)] + parts[1..]
    unfold is_listed(list.branches, class, letters, entry)
    if letters.is_empty() {
      class_has_moves(
        list,
        word,
        next,
        needs_boundary,
        offset,
        parts[1..],
        row,
        limit - 1,
        hops - 1,
      )
      take_move(
        list,
        word,
        place,
        :part(entry.part),
        Place { spot: :before(next, needs_boundary), offset },
        parts[1..],
        row,
        limit,
      )
    } else {
      step = if needs_boundary { Step.pair(pairs.boundary) } else { Step.pass }
      rest = if needs_boundary { row[1..] } else { row }
      prove row == step.before_row(rest)
      prove readings.pairs_up(
        list.grammar,
        rest,
        readings.as_under(letters) + readings.underlying_form(words, parts[1..], true),
        limit - parts.size,
      )
      prove every branch, last in list.branches {
        if descends(list.branches, class, letters, branch) and last.entries.has(entry) {
          list.yields(word, place, parts, row, limit)
        }
      } by {
        part_has_moves(
          list,
          word,
          class,
          offset,
          Target { entry, branch, letters, next, later: parts[1..] },
          rest,
          limit,
          hops - 1,
        )
        take_move(
          list,
          word,
          place,
          step,
          Place { spot: :inside(class), offset },
          parts,
          rest,
          limit,
        )
      }
    }
  }
}

proof fn end_has_moves(
  list: WordList,
  word: Word,
  needs_boundary: Bool,
  offset: Size,
  row: [PairId],
  limit: Int,
) {
  spec place = Place { spot: :before(end_class, needs_boundary), offset }

  require list.writes_rest(word, offset, row), readings.pairs_up(list.grammar, row, [], limit)
  decreases row.size

  claim list.yields(word, place, [], row, limit)

  if row[0] == pairs.edge {
    lattice.last_move_yields<Place>(place, limit, (from, move) => list.is_move(word, from, move))
  } else {
    prove every after: Size {
      if list.writes_first(word, offset, after, row) { list.yields(word, place, [], row, limit) }
    } by {
      end_has_moves(list, word, needs_boundary, after, row[1..], limit - 1)
      take_move(
        list,
        word,
        place,
        :pair(row[0]),
        Place { ..place, offset: after },
        [],
        row[1..],
        limit,
      )
    }
  }
}

pub proof fn labels_are_readings(
  list: WordList,
  word: Word,
  found: Lattice<Place>,
  parts: [Int],
  limit: Int,
) {
  require list.is_complete(), found.is_explored(first_place, list.grammar.rules)
  require found.has_moves((from, move) => list.is_move(word, from, move))
  claim found.has_parts(parts, limit) == readings.is_typed_reading(list.grammar, parts, word, limit)

  loaded = list.grammar
  prove every steps: lattice.Steps {
    found.has_steps(network.start, steps.all)
      == (lattice.can_move<Place>(
        first_place,
        steps.all,
        (from, move) => list.is_move(word, from, move),
      ) and readings.keeps_rules(loaded, lattice.row_of(steps.all)))
  } by {
    lattice.steps_are_accepted_moves<Place>(
      found,
      first_place,
      loaded.rules,
      steps.all,
      (from, move) => list.is_move(word, from, move),
    )
  }

  prove every steps: lattice.Steps {
    if found.has_steps(network.start, steps.all)
        and lattice.length_along(steps.all) <= limit
        and lattice.parts_of(steps.all) == parts {
      readings.is_typed_reading(loaded, parts, word, limit)
    }
  } by {
    moves_are_reading(list, word, first_place, steps.all, limit)
  }

  prove every hops: readings.Hops {
    every row: readings.Row {
      if readings.leads_to_end(loaded.lexicon, start_class, parts, hops.count)
          and readings.is_spelling(loaded, parts, row.pairs, limit)
          and list.writes_rest(word, 0, row.pairs) {
        found.has_parts(parts, limit)
      }
    }
  } by {
    class_has_moves(list, word, start_class, false, 0, parts, row.pairs, limit, hops.count)
  }
}
