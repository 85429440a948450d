// Why generation finds just the spellings that readings.stet defines.
part of generation

spec fn form_of(items: [Item]) -> [Under] {
  first = items.first() else return []
  if first is :under(under) { [under] + form_of(items[1..]) } else { form_of(items[1..]) }
}

spec fn parts_in(items: [Item]) -> [Int] {
  first = items.first() else return []
  if first is :part(part) { [Int(part)] + parts_in(items[1..]) } else { parts_in(items[1..]) }
}

spec fn are_symbols(items: [Item]) -> Bool {
  every item in items { item is not (:under(:edge) | :under(:nothing)) }
}

proof fn one_more_item(items: [Item], item: Item) {
  claim form_of(items + [item])
    == if item is :under(under) { form_of(items) + [under] } else { form_of(items) }
  claim parts_in(items + [item]).size == parts_in(items).size + if item is :part(_) { 1 } else { 0 }

  if not items.is_empty() { one_more_item(items[1..], item) }
}

spec fn is_move(loaded: Grammar, items: [Item], at: Size, move: Move<Size>) -> Bool {
  to = move.to else return at >= items.size and move.step == :pair(pairs.edge)
  match move.step {
    :pair(id) => loaded.pairs.all.get(id) is some(pair)
      and ((to == at and pair.under is :nothing)
        or (to == at + 1 and items.get(at) == Item.under(pair.under)))
    :part(part) => to == at + 1 and items.get(at) == Item.part(part)
    :pass => false
  }
}

proof fn moves_pair_up(loaded: Grammar, items: [Item], at: Size, steps: [Step], limit: Int) {
  require are_symbols(items), at <= items.size
  require lattice.can_move<Size>(at, steps, (from, move) => is_move(loaded, items, from, move))
  require lattice.length_along(steps) <= limit
  decreases steps.size
  claim readings.pairs_up(
    loaded,
    lattice.row_of(steps),
    form_of(items[at..]),
    limit - parts_in(items[at..]).size,
  )

  prove every move: Move<Size> {
    if is_move(loaded, items, at, move)
        and move.step == steps[0]
        and lattice.can_move<Size>(
          move.to,
          steps[1..],
          (from, next) => is_move(loaded, items, from, next),
        ) {
      readings.pairs_up(
        loaded,
        lattice.row_of(steps),
        form_of(items[at..]),
        limit - parts_in(items[at..]).size,
      )
    }
  } by {
    if move.to is some(to) {
      moves_pair_up(loaded, items, to, steps[1..], limit - move.step.length())
    }
  }
}

proof fn pairs_have_moves(loaded: Grammar, items: [Item], at: Size, row: [PairId], limit: Int) {
  require at <= items.size <= Size.max_items()
  require readings.pairs_up(loaded, row, form_of(items[at..]), limit - parts_in(items[at..]).size)
  decreases row.size + items.size - at
  claim lattice.can_yield<Size>(
    at,
    parts_in(items[at..]),
    row,
    limit,
    (from, move) => is_move(loaded, items, from, move),
  )

  if items.get(at) is some(:part(part)) {
    pairs_have_moves(loaded, items, at + 1, row, limit - 1)
    lattice.move_yields<Size>(
      at,
      Move { step: :part(part), to: at + 1 },
      parts_in(items[at + 1..]),
      row,
      limit,
      (from, move) => is_move(loaded, items, from, move),
    )
  } else if row[0] == pairs.edge {
    lattice.last_move_yields<Size>(at, limit, (from, move) => is_move(loaded, items, from, move))
  } else {
    to = if loaded.pairs.all[row[0]].under is :nothing { at } else { at + 1 }
    step = Step.pair(row[0])
    pairs_have_moves(loaded, items, to, row[1..], limit - step.length())
    lattice.move_yields<Size>(
      at,
      Move { step, to },
      parts_in(items[to..]),
      row[1..],
      limit,
      (from, move) => is_move(loaded, items, from, move),
    )
  }
}

spec fn chars_of(loaded: Grammar, step: Step) -> List<Int> {
  if step is :pair(id) { utf8_chars(readings.written_by(loaded, id)) } else { [] }
}

proof fn chars_spell_word(loaded: Grammar, steps: [Step]) {
  spec word = readings.written_form(loaded, lattice.row_of(steps))
  claim is_utf8(word)
    and lattice.labels_along(steps, step => chars_of(loaded, step)) == utf8_chars(word)

  if steps.first() is some(first) {
    chars_spell_word(loaded, steps[1..])
    if first is :pair(id) {
      rest = readings.written_form(loaded, lattice.row_of(steps[1..]))
      utf8_join(readings.written_by(loaded, id), rest)
    }
  }
}

// These are the characters of a spelling of the parts.
pub spec fn is_written_as(loaded: Grammar, parts: [Int], codes: [Int], limit: Int) -> Bool {
  any row: readings.Row {
    readings.is_spelling(loaded, parts, row.pairs, limit)
      and utf8_chars(readings.written_form(loaded, row.pairs)) == codes
  }
}

spec fn are_items_of(loaded: Grammar, items: [Item], parts: [Int]) -> Bool {
  are_symbols(items)
    and parts_in(items).size == parts.size
    and form_of(items) == readings.underlying_form(loaded.lexicon, parts, false)
}

proof fn labels_are_spellings(
  loaded: Grammar,
  parts: [Int],
  items: [Item],
  found: Lattice<Size>,
  codes: [Int],
  limit: Int,
) {
  require are_items_of(loaded, items, parts),
    items.size <= Size.max_items(),
    found.is_explored(0, loaded.rules)
  require found.has_moves((from, move) => is_move(loaded, items, from, move))
  claim found.has_labels(network.start, codes, limit, step => chars_of(loaded, step))
    == is_written_as(loaded, parts, codes, limit)

  prove every steps: lattice.Steps {
    found.has_steps(network.start, steps.all)
      == (lattice.can_move<Size>(0, steps.all, (from, move) => is_move(loaded, items, from, move))
        and readings.keeps_rules(loaded, lattice.row_of(steps.all)))
  } by {
    lattice.steps_are_accepted_moves<Size>(
      found,
      0,
      loaded.rules,
      steps.all,
      (from, move) => is_move(loaded, items, from, move),
    )
  }

  prove every steps: lattice.Steps {
    lattice.labels_along(steps.all, step => chars_of(loaded, step))
      == utf8_chars(readings.written_form(loaded, lattice.row_of(steps.all)))
  } by {
    chars_spell_word(loaded, steps.all)
  }

  prove every steps: lattice.Steps {
    if found.has_steps(network.start, steps.all) and lattice.length_along(steps.all) <= limit {
      is_written_as(
        loaded,
        parts,
        lattice.labels_along(steps.all, step => chars_of(loaded, step)),
        limit,
      )
    }
  } by {
    moves_pair_up(loaded, items, 0, steps.all, limit)
  }

  prove every row: readings.Row {
    if readings.is_spelling(loaded, parts, row.pairs, limit) {
      found.has_labels(
        network.start,
        utf8_chars(readings.written_form(loaded, row.pairs)),
        limit,
        step => chars_of(loaded, step),
      )
    }
  } by {
    pairs_have_moves(loaded, items, 0, row.pairs, limit)
    unfold lattice.can_yield<Size>(
      0,
      parts_in(items),
      row.pairs,
      limit,
      (from, move) => is_move(loaded, items, from, move),
    )
  }
}
