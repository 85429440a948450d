// Builds written words from parts. A request such as `wasi+PL+*` names each part by its form, its
// gloss or `form=gloss`, and * stands for any one part.
part proofs/candidates, proofs/spellings

import unicode
import ./attempts { Attempt }
import ./grammar { Grammar }
import ./lattice { Lattice, Move, Step }
import ./lexicon { ClassId, Lexicon, PartId, end_class, start_class }
import ./monitors { Monitors }
import ./network { Network }
import ./outline
import ./pairs { PairId, Pairs, Under }
import ./readings

// One way for a part to lead from a class to the next.
data Passage { part: PartId, from: ClassId, to: ClassId }

// For each class and name, the numbers of the passages from that class that the name stands for.
type Filing = Map<(ClassId, Text), List<Size>>

type Index { lexicon: read Lexicon, passages: List<Passage>, named: Filing }
  claim are_filed(@lexicon, @passages, @named)

type Speller { grammar: read Grammar, rules: Monitors }
  claim identical(@rules.rules, @grammar.rules)

pub type Generator { pub readonly grammar: read Grammar, index: Index, speller: Speller }
  claim identical(@speller.grammar, @grammar)
  claim identical(@index.lexicon, @grammar.lexicon) and @index.is_complete()

pub fn Generator.new(loaded: Grammar) -> Generator {
  Generator {
    grammar: loaded,
    index: Index(loaded.lexicon),
    speller: Speller { grammar: loaded, rules: Monitors(loaded.rules, loaded.pairs.all.size) },
  }
}

fn Index.new(words: Lexicon) -> Index {
  claim identical(result.lexicon, words) and result.is_complete()

  var index = Index { lexicon: words, passages: [], named: Map() }
  for from, class in words.classes {
    invariant every passage: Passage {
      index.passages.has(passage) == (passage.from < from and passage.is_in(words.classes))
    }

    index.add_class(from, class.entries)
  }

  index
}

fn Index.add_class(edit self, from: ClassId, entries: [lexicon.Entry]) {
  claim identical(@lexicon, old @lexicon)
  claim every passage: Passage {
    @passages.has(passage)
      == ((old @passages).has(passage) or (passage.from == from and passage.is_among(entries)))
  }

  for entry in entries {
    spec before = @passages
    for count, to in entry.next {
      invariant every passage: Passage {
        @passages.has(passage)
          == (before.has(passage)
            or (passage.from == from
              and passage.part == entry.part
              and entry.next[..count].has(passage.to)))
      }

      @add(Passage { part: entry.part, from, to })
    }
  }
}

fn Index.add(edit self, passage: Passage) {
  claim identical(@lexicon, old @lexicon) and @passages == old @passages + [passage]

  part = @lexicon.parts[passage.part]
  id = @passages.size
  file(edit @named, passage.from, part.form, id)
  file(edit @named, passage.from, part.gloss, id)
  file(edit @named, passage.from, "{part.form}={part.gloss}", id)
  file(edit @named, passage.from, "*", id)
  @passages.push(passage)
}

fn file(edit named: Filing, from: ClassId, name: Text, id: Size) {
  claim every key: (ClassId, Text) {
    every known: Size {
      is_filed(named, key, known)
        == (is_filed(old named, key, known) or (key == (from, name) and known == id))
    }
  }

  named.get_or_insert((from, name), []).push(id)
}

fn Index.passages_named(self, from: ClassId, name: Text) -> List<Passage> {
  claim every passage: Passage {
    result.has(passage)
      == (@passages.has(passage)
        and passage.from == from
        and is_named(@lexicon, passage.part, name))
  }

  ids = @named.get((from, name)) else return []
  ids.map(id => @passages[id])
}

// A part is chosen first. Then come its boundary, if some letters came before it, and its letters.
type Spot = between(has_letters: Bool) | boundary(part: PartId) | inside(part: PartId, at: Size)

// `count` parts have been chosen, and the next is looked for in `class`.
data Place { count: Size, class: ClassId, spot: Spot }

const first_place = Place { count: 0, class: start_class, spot: :between(false) }

// Walks the word list along a request while the rules watch. The work doesn't depend on how many
// sequences of parts have these names.
fn Index.explore(self, possible: Pairs, names: [Text], edit rules: Monitors) -> Lattice<Place> {
  claim identical(rules.rules, old rules.rules) and result.is_explored(first_place, rules.rules)
  claim result.has_moves((from, move) => @is_move(possible, names, from, move))

  lattice.explore(first_place, edit rules, place => @moves(possible, names, place))
}

fn Index.moves(self, possible: Pairs, names: [Text], place: Place) -> List<Move<Place>> {
  claim every move: Move<Place> { result.has(move) == @is_move(possible, names, place, move) }

  onward: List<Move<Place>> = match place.spot {
    :between(has_letters) => @skips(place) + @choices(names, place, has_letters)
    :boundary(part) => pair_moves(possible, :boundary, Place { ..place, spot: :inside(part, 0) })
    :inside(part, at) => if @lexicon.parts[part].letters.get(at) is some(letter) {
      pair_moves(possible, :letter(letter), Place { ..place, spot: :inside(part, at + 1) })
    } else {
      [Move { step: :pass, to: Place { ..place, spot: :between(true) } }]
    }
  }

  onward + pair_moves(possible, :nothing, place)
}

fn Index.skips(self, place: Place) -> List<Move<Place>> {
  claim every move: Move<Place> { result.has(move) == is_skip(@lexicon, place, move) }

  targets = @lexicon.classes[place.class].skips_to
  targets.map(class => Move<Place> { step: :pass, to: Place { ..place, class } })
}

// The moves to each part that has the next name, or to the end of the word if there's no name left.
fn Index.choices(self, names: [Text], place: Place, has_letters: Bool) -> List<Move<Place>> {
  claim every move: Move<Place> {
    result.has(move) == @is_choice(names, place, has_letters, move)
  }

  name = names.get(place.count) else {
    return if place.class == end_class { [lattice.end_word()] } else { [] }
  }

  @passages_named(place.class, name).map(passage => {
    spot = first_spot(@lexicon, passage.part, has_letters)
    Move<Place> {
      step: :part(passage.part),
      to: Place { count: place.count + 1, class: passage.to, spot },
    }
  })
}

fn first_spot(words: Lexicon, part: PartId, has_letters: Bool) -> Spot {
  if words.parts[part].letters.is_empty() { return :between(has_letters) }
  if has_letters { :boundary(part) } else { :inside(part, 0) }
}

fn pair_moves(possible: Pairs, under: Under, to: Place) -> List<Move<Place>> {
  claim every move: Move<Place> { result.has(move) == is_pair_move(possible, under, to, move) }

  possible.with_under(under).map(pair => Move<Place> { step: :pair(pair), to })
}

// The network's labels are the sequences of parts that have these names, and that make a word.
fn Index.candidates(self, loaded: Grammar, names: [Text], edit rules: Monitors) -> Network {
  proved require @is_complete(), identical(@lexicon, loaded.lexicon)
  proved require identical(rules.rules, loaded.rules)
  claim identical(rules.rules, old rules.rules)
  claim every parts: List<Int> {
    every limit: Int {
      network.has_walk(result.arcs, network.start, parts, limit)
        == makes_word(loaded, names, parts, limit)
    }
  }

  found = @explore(loaded.pairs, names, edit rules)
  prove every parts: List<Int> {
    every limit: Int {
      found.has_parts(parts, limit) == makes_word(loaded, names, parts, limit)
    }
  } by {
    labels_make_words(self, loaded, names, found, parts, limit)
  }

  found.parts()
}

// Visits each sequence of parts that has these names, and that makes a word within the limit.
// Returns true if others make longer words.
fn Generator.each_candidate<E>(
  edit self,
  names: [Text],
  limit: Int,
  visit: fn(edit Speller, [PartId]) fails E,
) -> Bool {
  claim before network.pass_on(parts, _) {
    makes_word(old @grammar, names, parts, limit) and not network.pass_on(parts) called
  } except [visit]

  claim if succeeds {
    every parts: List<Int> {
      every length: Int {
        if makes_word(old @grammar, names, parts, length) {
          network.pass_on(parts) called or (length > limit and result)
        }
      }
    }
  } except [visit]

  net = @index.candidates(@grammar, names, edit @speller.rules)
  lattice.each_parts(net, limit, parts => visit(edit @speller, parts))
}

fn split_request(request: Str) -> List<Text> {
  request.split('+').map(name => unicode.nfc(unicode.words(name).join(" ")))
}

// The underlying side of a word, with each part after its letters.
type Item = under(Under) | part(PartId)

fn underlying(loaded: Grammar, parts: [PartId]) -> List<Item> {
  claim are_items_of(loaded, result, parts)

  var items = List<Item>(), has_letters = false
  for done, part in parts {
    invariant are_symbols(items) and parts_in(items).size == done
    invariant form_of(items) + readings.underlying_form(loaded.lexicon, parts[done..], has_letters)
      == readings.underlying_form(loaded.lexicon, parts, false)

    letters = loaded.lexicon.parts[part].letters
    if not letters.is_empty() {
      proof one_more_item(items, :under(:boundary))
      if has_letters { items.push(:under(:boundary)) }
      spec before = form_of(items)
      for count, letter in letters {
        invariant are_symbols(items) and parts_in(items).size == done
        invariant form_of(items) == before + readings.as_under(letters[..count])

        proof one_more_item(items, :under(:letter(letter)))
        items.push(:under(:letter(letter)))
      }

      has_letters = true
    }

    proof one_more_item(items, :part(part))
    items.push(:part(part))
  }

  items
}

fn moves(loaded: Grammar, items: [Item], at: Size) -> List<Move<Size>> {
  claim every move: Move<Size> { result.has(move) == is_move(loaded, items, at, move) }

  var all: List<Move<Size>> = match items.get(at) {
    none => [lattice.end_word()]
    some(:part(part)) => [Move { step: :part(part), to: at + 1 }]
    some(:under(under)) =>
      loaded.pairs.with_under(under).map(pair => Move<Size> { step: :pair(pair), to: at + 1 })
  }

  for pair in loaded.pairs.with_under(:nothing) { all.push(Move { step: :pair(pair), to: at }) }
  all
}

// The network's labels are the characters of the words that these parts make.
fn Speller.words_of(edit self, parts: [PartId]) -> Network {
  claim every codes: List<Int> {
    every limit: Int {
      network.has_walk(result.arcs, network.start, codes, limit)
        == is_written_as(@grammar, parts, codes, limit)
    }
  }

  loaded = @grammar
  items = underlying(loaded, parts)
  found = lattice.explore<Size>(0, edit @rules, at => moves(loaded, items, at))
  prove found.has_moves((from, move) => is_move(loaded, items, from, move))
  net = found.labeled(step => written_chars(loaded, step))
  prove every codes: List<Int> {
    every limit: Int {
      network.has_walk(net.arcs, network.start, codes, limit)
        == is_written_as(@grammar, parts, codes, limit)
    }
  } by {
    labels_are_spellings(loaded, parts, items, found, codes, limit)
    lattice.walks_are_steps(found, net, codes, limit, step => chars_of(loaded, step))
  }

  net
}

// Spellings are told apart by their characters, since l and l look the same as ll.
pub fn written_chars(loaded: Grammar, step: Step) -> List<Int> {
  claim result == chars_of(loaded, step)

  if step is :pair(pair) { loaded.written(pair).char_list().map(c => Int(c)) } else { [] }
}

pub fn text_of(codes: [Int]) -> Text {
  var text = ""
  for code in codes {
    text.push_char(Char.of(u32(code)) else panic("the code came from a Char"))
  }

  unicode.nfc(text)
}

fn Speller.each_word<E>(edit self, parts: [PartId], limit: Int, visit: fn(Str) fails E) -> Bool {
  // Whatever is visited is a spelling within the limit, and hasn't been visited before.
  claim before network.pass_on(codes, _) {
    is_written_as(old @grammar, parts, codes, limit) and not network.pass_on(codes) called
  } except [visit]

  // Every spelling is visited, unless it's over the limit and the caller is told.
  claim if succeeds {
    every codes: List<Int> {
      every length: Int {
        if is_written_as(old @grammar, parts, codes, length) {
          network.pass_on(codes) called or (length > limit and result)
        }
      }
    }
  } except [visit]

  @words_of(parts).each_sequence(limit, codes => visit(text_of(codes)))
}

// Visits each word that's within the limit, with its parts. Returns true if there are others.
pub fn Generator.each_reading<E>(
  edit self,
  request: Str,
  limit: Int,
  visit: fn(Str, [PartId]) fails E,
) -> Bool {
  var has_longer_word = false
  has_longer_parts = @each_candidate(split_request(request), limit, (edit speller, parts) => {
    if speller.each_word(parts, limit, word => visit(word, parts)) { has_longer_word = true }
  })

  has_longer_parts or has_longer_word
}

// Returns none if the classes allow no parts with these names.
pub fn Generator.nearest_attempt(edit self, request: Str) -> Attempt? {
  (possible, names) = (@grammar.pairs, split_request(request))
  all = outline.explore(first_place, place => @index.moves(possible, names, place), place => place)
  attempts.nearest(all, edit @speller.rules, place => @index.moves(possible, names, place))
}

// Why the classes allow no parts with a request's names.
pub type Misfit = unknown(name: Text) | misplaced(name: Text, after: List<Text>) | unfinished

pub fn Generator.misfit(self, request: Str) -> Misfit? {
  names = split_request(request)
  words = @grammar.lexicon
  var classes = words.with_skips([start_class])
  for count, name in names {
    is_known = any from in 0..words.classes.size { @index.named.has((from, name)) }
    if not is_known { return :unknown(name) }
    fitting = classes.keys().flat_map(from => @index.passages_named(from, name))
    if fitting.is_empty() { return :misplaced(name, copy names[..count]) }
    classes = words.with_skips(fitting.map(passage => passage.to))
  }

  if classes.has(end_class) { none } else { :unfinished }
}
