// Builds written words from parts. A request such as `wasi+PL+*` names each part by its form, its
// gloss or `form=gloss`, and * stands for any one part.
import unicode
import ./attempts { Attempt }
import ./grammar { Grammar }
import ./lattice { Lattice, Move, Step }
import ./lexicon { ClassId, PartId, end_class, start_class }
import ./monitors { Monitors }
import ./network { Network, Node }
import ./pairs { Under }

// One way for a part to lead from a class to the next.
data Passage { part: PartId, from: ClassId, to: ClassId }

// The passages that each name stands for.
type Index { lexicon: read lexicon.Lexicon, passages: List<Passage>, named: Map<Text, List<Size>> }

pub type Generator { pub readonly grammar: read Grammar, index: Index, rules: Monitors }

pub fn Generator.new(loaded: Grammar) -> Generator {
  Generator {
    grammar: loaded,
    index: Index(loaded.lexicon),
    rules: Monitors(loaded.rules, loaded.pairs.all.size),
  }
}

fn Index.new(words: lexicon.Lexicon) -> Index {
  var passages = List<Passage>(), named = Map<Text, List<Size>>()
  for from, class in words.classes {
    for entry in class.entries {
      part = words.parts[entry.part]
      for to in entry.next {
        for name in [part.form, part.gloss, "{part.form}={part.gloss}", "*"] {
          named.get_or_insert(name, []).push(passages.size)
        }

        passages.push(Passage { part: entry.part, from, to })
      }
    }
  }

  Index { lexicon: words, passages, named }
}

fn Index.passages_named(self, name: Str) -> List<Passage> {
  ids = @named.get(name) else return []
  ids.map(id => @passages[id])
}

// The node for being at a class, after `count` parts.
fn Index.node(self, count: Size, class: ClassId) -> Node {
  2 + count * @lexicon.classes.size + class
}

// Visits each sequence of parts that has these names, and that the classes allow.
fn Index.each_candidate<E>(self, names: [Text], visit: fn([PartId]) fails E) {
  var net = Network(@node(names.size + 1, start_class))
  net.link(network.start, @node(0, start_class), 0, [])
  net.link(@node(names.size, end_class), network.finish, 0, [])
  for count in 0..=names.size {
    for from, class in @lexicon.classes {
      for to in class.skips_to { net.link(@node(count, from), @node(count, to), 0, []) }
    }
  }

  for count, name in names {
    for passage in @passages_named(name) {
      net.link(@node(count, passage.from), @node(count + 1, passage.to), 0, [passage.part])
    }
  }

  // The links have no length, so this limit hides nothing.
  _ = net.each_sequence(0, labels => visit(labels.map(label => PartId(label))))
}

fn split_request(request: Str) -> List<Text> {
  request.split('+').map(name => unicode.nfc(unicode.words(name).join(" ")))
}

// The underlying side of a word, with each part after its letters.
type Item = under(Under) | part(PartId)

fn underlying(loaded: Grammar, parts: [PartId]) -> List<Item> {
  var items = List<Item>(), has_letters = false
  for part in parts {
    letters = loaded.lexicon.parts[part].letters
    if not letters.is_empty() {
      if has_letters { items.push(:under(:boundary)) }
      for letter in letters { items.push(:under(:letter(letter))) }
      has_letters = true
    }

    items.push(:part(part))
  }

  items
}

fn moves(loaded: Grammar, items: [Item], at: Size) -> List<Move<Size>> {
  var all: List<Move<Size>> = match items.get(at) {
    none => [lattice.end_word()]
    some(:part(part)) => [Move { step: :part(part), to: at + 1 }]
    some(:under(under)) =>
      loaded.pairs.with_under(under).map(pair => Move<Size> { step: :pair(pair), to: at + 1 })
  }

  for pair in loaded.pairs.with_under(:nothing) { all.push(Move { step: :pair(pair), to: at }) }
  all
}

fn spellings(loaded: Grammar, edit rules: Monitors, parts: [PartId]) -> Lattice<Size> {
  items = underlying(loaded, parts)
  lattice.explore<Size>(0, edit rules, at => moves(loaded, items, at))
}

// Spellings are told apart by their characters, since l and l look the same as ll.
fn written_chars(loaded: Grammar, step: Step) -> List<Int> {
  if step is :pair(pair) { loaded.written(pair).char_list().map(c => Int(c)) } else { [] }
}

fn text_of(codes: [Int]) -> Text {
  var text = ""
  for code in codes {
    text.push_char(Char.of(u32(code)) else panic("the code came from a Char"))
  }

  unicode.nfc(text)
}

// Visits each word that's within the limit, with its parts. Returns true if there are others.
pub fn Generator.each_reading<E>(
  edit self,
  request: Str,
  limit: Int,
  visit: fn(Str, [PartId]) fails E,
) -> Bool {
  var has_longer = false
  @index.each_candidate(split_request(request), parts => {
    net = spellings(@grammar, edit @rules, parts).labeled(step => written_chars(@grammar, step))
    if net.each_sequence(limit, codes => visit(text_of(codes), parts)) { has_longer = true }
  })

  has_longer
}

// Returns none if the classes allow no parts with these names.
pub fn Generator.nearest_attempt(edit self, request: Str) -> Attempt? {
  var best: Attempt? = none, no_rules = Monitors.without_rules()
  @index.each_candidate(split_request(request), parts => {
    attempt = attempts.nearest(spellings(@grammar, edit no_rules, parts), edit @rules)
      else panic("every letter has a pair")
    is_nearer = if best is some(known) { attempt.score < known.score } else { true }
    if is_nearer { best = attempt }
  })

  best
}

// Why the classes allow no parts with a request's names.
pub type Misfit = unknown(name: Text) | misplaced(name: Text, after: List<Text>) | unfinished

pub fn Generator.misfit(self, request: Str) -> Misfit? {
  names = split_request(request)
  words = @grammar.lexicon
  var classes = words.with_skips([start_class])
  for count, name in names {
    passages = @index.passages_named(name)
    if passages.is_empty() { return :unknown(name) }
    fitting = passages.filter(passage => classes.has(passage.from))
    if fitting.is_empty() { return :misplaced(name, copy names[..count]) }
    classes = words.with_skips(fitting.map(passage => passage.to))
  }

  if classes.has(end_class) { none } else { :unfinished }
}
