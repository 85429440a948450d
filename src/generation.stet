// Builds written words from parts. A request such as `wasi+PL+*` names each part by its form, its
// gloss or `form=gloss`, and * stands for any one part.
part proofs/candidates, proofs/spellings

import unicode
import ./attempts { Attempt }
import ./grammar { Grammar }
import ./lattice { Lattice, Move, Step }
import ./lexicon { ClassId, Lexicon, PartId, end_class, start_class }
import ./monitors { Monitors }
import ./network { Arc, Network, Node }
import ./pairs { PairId, Under }
import ./readings

// One way for a part to lead from a class to the next.
data Passage { part: PartId, from: ClassId, to: ClassId }

// The passages that each name stands for.
type Index { lexicon: read Lexicon, passages: List<Passage>, named: Map<Text, List<Size>> }
  claim are_filed(@lexicon, @passages, @named)

type Speller { grammar: read Grammar, rules: Monitors }
  claim identical(@rules.rules, @grammar.rules)

pub type Generator { pub readonly grammar: read Grammar, index: Index, speller: Speller }
  claim identical(@speller.grammar, @grammar)
  claim identical(@index.lexicon, @grammar.lexicon) and @index.is_complete()

pub fn Generator.new(loaded: Grammar) -> Generator {
  Generator {
    grammar: loaded,
    index: Index(loaded.lexicon),
    speller: Speller { grammar: loaded, rules: Monitors(loaded.rules, loaded.pairs.all.size) },
  }
}

fn Index.new(words: Lexicon) -> Index {
  claim identical(result.lexicon, words) and result.is_complete()

  var index = Index { lexicon: words, passages: [], named: Map() }
  for from, class in words.classes {
    invariant every passage: Passage {
      index.passages.has(passage) == (passage.from < from and passage.is_in(words.classes))
    }

    index.add_class(from, class.entries)
  }

  index
}

fn Index.add_class(edit self, from: ClassId, entries: [lexicon.Entry]) {
  claim identical(@lexicon, old @lexicon)
  claim every passage: Passage {
    @passages.has(passage)
      == ((old @passages).has(passage) or (passage.from == from and passage.is_among(entries)))
  }

  for entry in entries {
    spec before = @passages
    for count, to in entry.next {
      invariant every passage: Passage {
        @passages.has(passage)
          == (before.has(passage)
            or (passage.from == from
              and passage.part == entry.part
              and entry.next[..count].has(passage.to)))
      }

      @add(Passage { part: entry.part, from, to })
    }
  }
}

fn Index.add(edit self, passage: Passage) {
  claim identical(@lexicon, old @lexicon) and @passages == old @passages + [passage]

  part = @lexicon.parts[passage.part]
  id = @passages.size
  file(edit @named, part.form, id)
  file(edit @named, part.gloss, id)
  file(edit @named, "{part.form}={part.gloss}", id)
  file(edit @named, "*", id)
  @passages.push(passage)
}

fn file(edit named: Map<Text, List<Size>>, name: Str, id: Size) {
  claim every other: Text {
    every known: Size {
      is_filed(named, other, known)
        == (is_filed(old named, other, known) or (other == name and known == id))
    }
  }

  named.get_or_insert(name, []).push(id)
}

fn Index.passages_named(self, name: Text) -> List<Passage> {
  claim every passage: Passage {
    result.has(passage) == (@passages.has(passage) and is_named(@lexicon, passage.part, name))
  }

  ids = @named.get(name) else return []
  ids.map(id => @passages[id])
}

// The node for being at a class, after `count` parts.
fn Index.node(self, count: Size, class: ClassId) -> Node {
  require class < @lexicon.classes.size
  claim is_node(@lexicon, result, count, class)

  2 + count * @lexicon.classes.size + class
}

// The network's labels are the sequences of parts that have these names, and that the classes
// allow.
fn Index.candidates(self, names: [Text]) -> Network {
  proved require @is_complete()
  claim every parts: List<Int> {
    network.has_walk(result.arcs, network.start, parts, 0) == is_candidate(@lexicon, names, parts)
  } by {
    walks_are_candidates(@lexicon, names, result.arcs, parts)
  }

  var net = Network(@node(names.size + 1, start_class))
  net.link(network.start, @node(0, start_class), 0, [])
  net.link(@node(names.size, end_class), network.finish, 0, [])
  @link_skips(edit net, 0)
  for count, name in names {
    invariant every done in 0..=count { has_all_skips(@lexicon, net.arcs, done) }
    invariant every done in 0..count { has_crossings(@lexicon, net.arcs, done, names[done]) }

    @link_passages(edit net, count, name)
    @link_skips(edit net, count + 1)
  }

  net
}

fn Index.link_skips(self, edit net: Network, count: Size) {
  claim keeps_arcs(net.arcs, old net.arcs) and has_all_skips(@lexicon, net.arcs, count)
  claim every number in old net.arcs.size..net.arcs.size {
    is_allowed_skip(@lexicon, net.arcs[number])
  }

  for from, class in @lexicon.classes {
    spec before = net.arcs
    for done, to in class.skips_to {
      invariant keeps_arcs(net.arcs, before)
        and has_skips(@lexicon, net.arcs, count, from, class.skips_to[..done])
      invariant every number in old net.arcs.size..net.arcs.size {
        is_allowed_skip(@lexicon, net.arcs[number])
      }

      net.link(@node(count, from), @node(count, to), 0, [])
    }
  }
}

fn Index.link_passages(self, edit net: Network, count: Size, name: Text) {
  proved require @is_complete()
  claim keeps_arcs(net.arcs, old net.arcs) and has_crossings(@lexicon, net.arcs, count, name)
  claim every number in old net.arcs.size..net.arcs.size {
    count_at(@lexicon, net.arcs[number].from) == count
      and is_allowed_crossing(@lexicon, net.arcs[number], name)
  }

  passages = @passages_named(name)
  for done, passage in passages {
    invariant every earlier in passages[..done] {
      any arc in net.arcs { is_crossing(@lexicon, arc, count, earlier) }
    }

    net.link(@node(count, passage.from), @node(count + 1, passage.to), 0, [passage.part])
  }
}

// Visits each sequence of parts that has these names, and that the classes allow.
fn Index.each_candidate<E>(self, names: [Text], visit: fn([PartId]) fails E) {
  proved require @is_complete()
  claim before network.pass_on(parts, _) {
    is_candidate(@lexicon, names, parts) and not network.pass_on(parts) called
  } except [visit]

  claim if succeeds {
    every parts: List<Int> {
      if is_candidate(@lexicon, names, parts) { network.pass_on(parts) called }
    }
  } except [visit]

  // The links have no length, so this limit hides nothing.
  _ = lattice.each_parts(@candidates(names), 0, visit)
}

fn split_request(request: Str) -> List<Text> {
  request.split('+').map(name => unicode.nfc(unicode.words(name).join(" ")))
}

// The underlying side of a word, with each part after its letters.
type Item = under(Under) | part(PartId)

fn underlying(loaded: Grammar, parts: [PartId]) -> List<Item> {
  claim are_items_of(loaded, result, parts)

  var items = List<Item>(), has_letters = false
  for done, part in parts {
    invariant are_symbols(items) and parts_in(items).size == done
    invariant form_of(items) + readings.underlying_form(loaded.lexicon, parts[done..], has_letters)
      == readings.underlying_form(loaded.lexicon, parts, false)

    letters = loaded.lexicon.parts[part].letters
    if not letters.is_empty() {
      proof one_more_item(items, :under(:boundary))
      if has_letters { items.push(:under(:boundary)) }
      spec before = form_of(items)
      for count, letter in letters {
        invariant are_symbols(items) and parts_in(items).size == done
        invariant form_of(items) == before + readings.as_under(letters[..count])

        proof one_more_item(items, :under(:letter(letter)))
        items.push(:under(:letter(letter)))
      }

      has_letters = true
    }

    proof one_more_item(items, :part(part))
    items.push(:part(part))
  }

  items
}

fn moves(loaded: Grammar, items: [Item], at: Size) -> List<Move<Size>> {
  claim every move: Move<Size> { result.has(move) == is_move(loaded, items, at, move) }

  var all: List<Move<Size>> = match items.get(at) {
    none => [lattice.end_word()]
    some(:part(part)) => [Move { step: :part(part), to: at + 1 }]
    some(:under(under)) =>
      loaded.pairs.with_under(under).map(pair => Move<Size> { step: :pair(pair), to: at + 1 })
  }

  for pair in loaded.pairs.with_under(:nothing) { all.push(Move { step: :pair(pair), to: at }) }
  all
}

fn spellings(loaded: Grammar, edit rules: Monitors, parts: [PartId]) -> Lattice<Size> {
  claim identical(rules.rules, old rules.rules)
  claim if identical(rules.rules, loaded.rules) { has_spellings(loaded, parts, result) }

  items = underlying(loaded, parts)
  found = lattice.explore<Size>(0, edit rules, at => moves(loaded, items, at))
  prove found.has_moves((from, move) => is_move(loaded, items, from, move))
  proof if identical(rules.rules, loaded.rules) {
    prove every codes: List<Int> {
      every limit: Int {
        found.has_labels(network.start, codes, limit, step => chars_of(loaded, step))
          == is_written_as(loaded, parts, codes, limit)
      }
    } by {
      labels_are_spellings(loaded, parts, items, found, codes, limit)
    }
  }

  found
}

// The network's labels are the characters of the words that these parts make.
fn Speller.words_of(edit self, parts: [PartId]) -> Network {
  claim every codes: List<Int> {
    every limit: Int {
      network.has_walk(result.arcs, network.start, codes, limit)
        == is_written_as(@grammar, parts, codes, limit)
    }
  }

  found = spellings(@grammar, edit @rules, parts)
  net = found.labeled(step => written_chars(@grammar, step))
  prove every codes: List<Int> {
    every limit: Int {
      network.has_walk(net.arcs, network.start, codes, limit)
        == is_written_as(@grammar, parts, codes, limit)
    }
  } by {
    lattice.walks_are_steps(found, net, codes, limit, step => chars_of(@grammar, step))
  }

  net
}

// Spellings are told apart by their characters, since l and l look the same as ll.
fn written_chars(loaded: Grammar, step: Step) -> List<Int> {
  claim result == chars_of(loaded, step)

  if step is :pair(pair) { loaded.written(pair).char_list().map(c => Int(c)) } else { [] }
}

fn text_of(codes: [Int]) -> Text {
  var text = ""
  for code in codes {
    text.push_char(Char.of(u32(code)) else panic("the code came from a Char"))
  }

  unicode.nfc(text)
}

fn Speller.each_word<E>(edit self, parts: [PartId], limit: Int, visit: fn(Str) fails E) -> Bool {
  // Whatever is visited is a spelling within the limit, and hasn't been visited before.
  claim before network.pass_on(codes, _) {
    is_written_as(old @grammar, parts, codes, limit) and not network.pass_on(codes) called
  } except [visit]

  // Every spelling is visited, unless it's over the limit and the caller is told.
  claim if succeeds {
    every codes: List<Int> {
      every length: Int {
        if is_written_as(old @grammar, parts, codes, length) {
          network.pass_on(codes) called or (length > limit and result)
        }
      }
    }
  } except [visit]

  @words_of(parts).each_sequence(limit, codes => visit(text_of(codes)))
}

// Visits each word that's within the limit, with its parts. Returns true if there are others.
pub fn Generator.each_reading<E>(
  edit self,
  request: Str,
  limit: Int,
  visit: fn(Str, [PartId]) fails E,
) -> Bool {
  var has_longer = false
  @index.each_candidate(split_request(request), parts => {
    if @speller.each_word(parts, limit, word => visit(word, parts)) { has_longer = true }
  })

  has_longer
}

// Returns none if the classes allow no parts with these names.
pub fn Generator.nearest_attempt(edit self, request: Str) -> Attempt? {
  var best: Attempt? = none, no_rules = Monitors.without_rules()
  @index.each_candidate(split_request(request), parts => {
    attempt = attempts.nearest(spellings(@grammar, edit no_rules, parts), edit @speller.rules)
      else panic("every letter has a pair")
    is_nearer = if best is some(known) { attempt.score < known.score } else { true }
    if is_nearer { best = attempt }
  })

  best
}

// Why the classes allow no parts with a request's names.
pub type Misfit = unknown(name: Text) | misplaced(name: Text, after: List<Text>) | unfinished

pub fn Generator.misfit(self, request: Str) -> Misfit? {
  names = split_request(request)
  words = @grammar.lexicon
  var classes = words.with_skips([start_class])
  for count, name in names {
    passages = @index.passages_named(name)
    if passages.is_empty() { return :unknown(name) }
    fitting = passages.filter(passage => classes.has(passage.from))
    if fitting.is_empty() { return :misplaced(name, copy names[..count]) }
    classes = words.with_skips(fitting.map(passage => passage.to))
  }

  if classes.has(end_class) { none } else { :unfinished }
}
