// Why a request's candidates are just the parts that have its names, and that the classes allow.
part of generation

spec fn is_named(words: Lexicon, id: Int, name: [u8]) -> Bool {
  if not (0 <= id < words.parts.size) { return false }
  part = words.parts[id]
  name == part.form or name == part.gloss or name == "{part.form}={part.gloss}" or name == "*"
}

pub spec fn are_named(words: Lexicon, parts: [Int], names: [Text]) -> Bool {
  first = parts.first() else return names.is_empty()
  names.first() is some(name)
    and is_named(words, first, name)
    and are_named(words, parts[1..], names[1..])
}

spec fn Passage.is_among(self, entries: [lexicon.Entry]) -> Bool {
  any entry in entries { entry.part == @part and entry.next.has(@to) }
}

spec fn Passage.is_in(self, classes: [lexicon.Class]) -> Bool {
  @from < classes.size and @is_among(classes[@from].entries)
}

spec fn Index.is_complete(self) -> Bool {
  every passage: Passage { @passages.has(passage) == passage.is_in(@lexicon.classes) }
}

spec fn is_filed(named: Map<Text, List<Size>>, name: Text, id: Size) -> Bool {
  named.get(name) is some(ids) and ids.has(id)
}

spec fn are_filed(words: Lexicon, passages: [Passage], named: Map<Text, List<Size>>) -> Bool {
  every name: Text {
    every id: Size {
      is_filed(named, name, id) == (id < passages.size and is_named(words, passages[id].part, name))
    }
  }
}

// A node stands for one class and one count of parts.
spec fn is_node(words: Lexicon, node: Node, count: Int, class: Int) -> Bool {
  opaque

  claim if result {
    node > network.finish and count >= 0 and 0 <= class < words.classes.size
  }

  claim if result {
    count == count_at(words, node)
      and class == class_at(words, node)
      and node == node_for(words, count, class)
  }

  count >= 0 and 0 <= class < words.classes.size and node == node_for(words, count, class)
}

spec fn node_for(words: Lexicon, count: Int, class: Int) -> Int {
  opaque
  2 + count * words.classes.size + class
}

spec fn count_at(words: Lexicon, node: Node) -> Int {
  opaque
  (node - 2) / words.classes.size
}

spec fn class_at(words: Lexicon, node: Node) -> Int {
  opaque
  (node - 2) % words.classes.size
}

spec fn is_skip(words: Lexicon, arc: Arc, count: Int, from: Int, to: Int) -> Bool {
  is_node(words, arc.from, count, from)
    and is_node(words, arc.to, count, to)
    and arc.labels.is_empty()
    and arc.length == 0
}

spec fn is_crossing(words: Lexicon, arc: Arc, count: Int, passage: Passage) -> Bool {
  is_node(words, arc.from, count, passage.from)
    and is_node(words, arc.to, count + 1, passage.to)
    and arc.labels == [Int(passage.part)]
    and arc.length == 0
}

spec fn is_opening(words: Lexicon, arc: Arc) -> Bool {
  arc.from == network.start
    and is_node(words, arc.to, 0, start_class)
    and arc.labels.is_empty()
    and arc.length == 0
}

spec fn is_closing(words: Lexicon, arc: Arc, count: Int) -> Bool {
  is_node(words, arc.from, count, end_class)
    and arc.to == network.finish
    and arc.labels.is_empty()
    and arc.length == 0
}

spec fn is_allowed_skip(words: Lexicon, arc: Arc) -> Bool {
  opaque
  any from, class in words.classes {
    any to in class.skips_to { is_skip(words, arc, count_at(words, arc.from), from, to) }
  }
}

spec fn is_allowed_crossing(words: Lexicon, arc: Arc, name: Text) -> Bool {
  opaque
  any passage: Passage {
    passage.is_in(words.classes)
      and is_named(words, passage.part, name)
      and is_crossing(words, arc, count_at(words, arc.from), passage)
  }
}

spec fn is_allowed(words: Lexicon, names: [Text], arc: Arc) -> Bool {
  count = count_at(words, arc.from)
  is_opening(words, arc)
    or is_closing(words, arc, names.size)
    or is_allowed_skip(words, arc)
    or (0 <= count < names.size and is_allowed_crossing(words, arc, names[count]))
}

spec fn has_skips(words: Lexicon, arcs: [Arc], count: Int, from: Int, targets: [ClassId]) -> Bool {
  every to in targets {
    any arc in arcs { is_skip(words, arc, count, from, to) }
  }
}

spec fn has_all_skips(words: Lexicon, arcs: [Arc], count: Int) -> Bool {
  every from, class in words.classes { has_skips(words, arcs, count, from, class.skips_to) }
}

spec fn has_crossings(words: Lexicon, arcs: [Arc], count: Int, name: Text) -> Bool {
  every passage: Passage {
    if passage.is_in(words.classes) and is_named(words, passage.part, name) {
      any arc in arcs { is_crossing(words, arc, count, passage) }
    }
  }
}

spec fn keeps_arcs(arcs: [Arc], earlier: [Arc]) -> Bool {
  earlier.size <= arcs.size and every number, arc in earlier { arcs[number] == arc }
}

spec fn are_arcs_for(words: Lexicon, names: [Text], arcs: [Arc]) -> Bool {
  arcs.size >= 2
    and is_opening(words, arcs[0])
    and is_closing(words, arcs[1], names.size)
    and (every arc in arcs { is_allowed(words, names, arc) })
    and (every count in 0..=names.size { has_all_skips(words, arcs, count) })
    and every count, name in names { has_crossings(words, arcs, count, name) }
}

spec fn fits_from(words: Lexicon, names: [Text], node: Node, parts: [Int], hops: Int) -> Bool {
  if node == network.finish { return parts.is_empty() }
  (count, class) = if node == network.start {
    (0, Int(start_class))
  } else {
    (count_at(words, node), class_at(words, node))
  }

  0 <= count <= names.size
    and 0 <= class < words.classes.size
    and are_named(words, parts, names[count..])
    and readings.leads_to_end(words, class, parts, hops)
}

proof fn walk_fits(
  words: Lexicon,
  names: [Text],
  arcs: [Arc],
  walk: [Int],
  node: Node,
  parts: [Int],
  limit: Int,
) {
  require every arc in arcs { is_allowed(words, names, arc) }
  require network.is_walk(arcs, walk, node, parts, limit)
  decreases walk.size
  claim fits_from(
    words,
    names,
    node,
    parts,
    if node == network.start { walk.size - 1 } else { walk.size },
  )

  if walk.first() is some(number) {
    arc = arcs[number]
    later = parts[arc.labels.size..]
    walk_fits(words, names, arcs, walk[1..], arc.to, later, limit - arc.length)
  }
}

proof fn parts_have_walk(
  words: Lexicon,
  names: [Text],
  arcs: [Arc],
  node: Node,
  count: Int,
  class: ClassId,
  parts: [Int],
  hops: Int,
) {
  require are_arcs_for(words, names, arcs), is_node(words, node, count, class), count <= names.size
  require are_named(words, parts, names[count..]), readings.leads_to_end(words, class, parts, hops)
  decreases max(hops, 0)
  claim network.has_walk(arcs, node, parts, 0)

  if class == end_class {
    network.walk_grows(arcs, 1, [], 0)
    return
  }

  prove every next in words.classes[class].skips_to {
    every number, arc in arcs {
      if readings.leads_to_end(words, next, parts, hops - 1)
          and is_skip(words, arc, count, class, next) {
        network.has_walk(arcs, node, parts, 0)
      }
    }
  } by {
    parts_have_walk(words, names, arcs, arc.to, count, next, parts, hops - 1)
    network.walk_grows(arcs, number, parts, 0)
  }

  prove every entry in words.classes[class].entries {
    every next in entry.next {
      if not parts.is_empty()
          and parts[0] == entry.part
          and readings.leads_to_end(words, next, parts[1..], hops - 1) {
        network.has_walk(arcs, node, parts, 0)
      }
    }
  } by {
    passage = Passage { part: entry.part, from: class, to: next }
    prove every number, arc in arcs {
      if is_crossing(words, arc, count, passage) { network.has_walk(arcs, node, parts, 0) }
    } by {
      parts_have_walk(words, names, arcs, arc.to, count + 1, next, parts[1..], hops - 1)
      network.walk_grows(arcs, number, parts[1..], 0)
    }
  }
}

pub spec fn is_candidate(words: Lexicon, names: [Text], parts: [Int]) -> Bool {
  are_named(words, parts, names) and readings.classes_allow(words, parts)
}

proof fn walks_are_candidates(words: Lexicon, names: [Text], arcs: [Arc], parts: [Int]) {
  require are_arcs_for(words, names, arcs)
  claim network.has_walk(arcs, network.start, parts, 0) == is_candidate(words, names, parts)

  prove every walk: network.Walk {
    if network.is_walk(arcs, walk.arcs, network.start, parts, 0) {
      is_candidate(words, names, parts)
    }
  } by {
    walk_fits(words, names, arcs, walk.arcs, network.start, parts, 0)
  }

  prove every hops: readings.Hops {
    if are_named(words, parts, names)
        and readings.leads_to_end(words, start_class, parts, hops.count) {
      network.has_walk(arcs, network.start, parts, 0)
    }
  } by {
    parts_have_walk(words, names, arcs, arcs[0].to, 0, start_class, parts, hops.count)
    network.walk_grows(arcs, 0, parts, 0)
  }
}
