// Reads a grammar's sets, pairs, patterns and rules.
import bitset { BitSet }
import ./alphabet { Alphabet, LetterId }
import ./contexts { Context, Pattern }
import ./pairs { Pair, Pairs, Under }
import ./rules { Operator, Rule }
import ./source { Declaration, Line }
import ./tokens { Side, Term, Tokens }

// The rules are sorted by name, so that nothing later can depend on their order in the file.
pub data Spelling { pairs: Pairs, rules: List<Rule> }

// Letters, sets and patterns share one space of names.
type Names {
  alphabet: Alphabet,
  sets: Map<Text, List<LetterId>> = Map(),
  patterns: Map<Text, Pattern> = Map(),
}

// A rule that has been read as far as its operator. Its contexts have to wait until every rule has
// said which pairs it brings.
data Draft { name: Text, line: Line, center: List<Term>, operator: Operator, rest: Tokens }

pub fn read(declarations: [Declaration], letters: Alphabet) -> Spelling {
  var names = Names { alphabet: letters }
  for declaration in declarations {
    if declaration.keyword is :set { names.define_set(declaration) }
  }

  drafts = read_drafts(declarations)
  possible = Pairs(letters, names.declared_pairs(declarations, drafts))
  for declaration in declarations {
    if declaration.keyword is :pattern { names.define_pattern(declaration, possible) }
  }

  all = drafts.map(draft => names.finish_rule(draft, possible))
  Spelling { pairs: possible, rules: all.sorted_by(rule => rule.name[..]) }
}

fn read_terms(edit input: Tokens) -> List<Term> {
  var terms = List<Term>()
  while input.eat_term() is some(term) { terms.push(term) }
  if terms.is_empty() { fail input.expected("a pair such as u:a") }
  terms
}

fn read_drafts(declarations: [Declaration]) -> List<Draft> {
  var drafts = List<Draft>()
  for declaration in declarations {
    if declaration.keyword is not :rule { continue }
    line = declaration.head
    name = line.words.join(" ")
    if name.is_empty() or declaration.body.is_empty() {
      fail line.mistake("expected `rule NAME`, and then the rule on indented lines")
    }

    if drafts.any(draft => draft.name == name) { fail line.mistake("two rules have this name") }
    var rest = Tokens(declaration.body)
    center = read_terms(edit rest)
    operator = rest.eat_operator() else fail rest.expected("=>, <=, <=> or /<=")
    drafts.push(Draft { name, line, center, operator, rest })
  }

  drafts
}

// Reads the `NAME =` of a set or a pattern, and returns the name and the lines without it.
fn Names.read_definition(self, declaration: Declaration) -> (Text, List<Line>) {
  head = declaration.head
  if head.words.size < 2 or head.words[1] != "=" {
    fail head.mistake("expected `{declaration.keyword.name} NAME = ...`")
  }

  name = head.words[0]
  if @letters_named(name) is not none or @patterns.has(name) {
    fail head.mistake("the name `{name}` is already taken")
  }

  (name, after_name(declaration))
}

// The lines of a set or a pattern, less its `NAME =`.
pub fn after_name(declaration: Declaration) -> List<Line> {
  require declaration.head.words.size >= 2

  [Line { ..declaration.head, words: copy declaration.head.words[2..] }] + declaration.body
}

fn Names.letters_named(self, name: Str) -> List<LetterId>? {
  if @alphabet.find(name) is some(id) { return [id] }
  @sets.get(name)
}

fn Names.define_set(edit self, declaration: Declaration) {
  (name, lines) = @read_definition(declaration)
  var members = List<LetterId>()
  for line in lines {
    for word in line.words {
      ids = @letters_named(word) else fail line.mistake("`{word}` isn't a letter or an earlier set")
      for id in ids { members.push_unique(id) }
    }
  }

  @sets[name] = members
}

fn Names.declared_pairs(self, declarations: [Declaration], drafts: [Draft]) -> List<Pair> {
  claim if succeeds {
    every pair in result { pair.under is :letter(_) | :nothing }
  }

  var terms = List<Term>()
  for declaration in declarations {
    if declaration.keyword is not :pairs { continue }
    var input = Tokens(declaration.lines())
    terms.append(read_terms(edit input))
    if not input.is_at_end() { fail input.expected("a pair such as u:a") }
  }

  for draft in drafts {
    if not draft.operator.forbids { terms.extend(draft.center) }
  }

  terms.flat_map(term => @pairs_declared_by(term))
}

fn Names.pairs_declared_by(self, term: Term) -> List<Pair> {
  claim if succeeds {
    every pair in result { pair.under is :letter(_) | :nothing }
  }

  written: LetterId? = match term.written {
    some(:zero) => none
    some(:name(name)) => @written_letter(name, term)
    else => fail term.mistake("has to say what's written, as u:a and u:0 do")
  }

  if term.under is :zero and written is not none { return [Pair { under: :nothing, written }] }
  :name(name) = term.under else fail term.mistake("needs a letter or a set before its colon")
  @letters_in(name, term).map(id => Pair { under: :letter(id), written })
}

fn Names.written_letter(self, name: Str, term: Term) -> LetterId {
  id = @alphabet.find(name) else fail term.mistake("needs a single letter, or 0, after its colon")
  if @alphabet.letters[id].is_abstract { fail term.mistake("would write an abstract letter") }
  id
}

fn Names.letters_in(self, name: Str, term: Term) -> List<LetterId> {
  @letters_named(name)
    else fail term.mistake("has a name that isn't declared. Letters need spaces between them")
}

fn Names.fits_under(self, side: Side, under: Under, term: Term) -> Bool {
  match side {
    :anything => under is not :edge
    :zero => under is :nothing
    :boundary => under is :boundary
    :name(name) => @letters_in(name, term).any(id => under == :letter(id))
  }
}

fn Names.fits_written(self, side: Side, written: LetterId?, term: Term) -> Bool {
  match side {
    :anything => true
    :zero | :boundary => written is none
    :name(name) => @letters_in(name, term).any(id => written == id)
  }
}

// A term with no colon has the same thing on both sides.
fn Names.pairs_matching(self, term: Term, possible: Pairs) -> BitSet {
  written = term.written else term.under
  var members = BitSet()
  for id, pair in possible.all {
    fits_under = @fits_under(term.under, pair.under, term)
    if @fits_written(written, pair.written, term) and fits_under { members.add(id) }
  }

  if members.is_empty() {
    hint = if term.written is none { ". To match the underlying letter, add a colon" } else { "" }
    fail term.mistake("matches no pair that the grammar allows{hint}")
  }

  members
}

fn Names.define_pattern(edit self, declaration: Declaration, possible: Pairs) {
  (name, lines) = @read_definition(declaration)
  var input = Tokens(lines)
  pattern = @read_pattern(edit input, possible)
  if not input.is_at_end() { fail input.expected("the end of the pattern") }
  @patterns[name] = pattern
}

fn Names.finish_rule(self, draft: Draft, possible: Pairs) -> Rule {
  var center = BitSet()
  for term in draft.center { center.add_all(@pairs_matching(term, possible)) }

  var input = copy draft.rest, all = List<Context>()
  loop {
    left = @read_pattern(edit input, possible)
    input.expect_sign("_")
    all.push(Context { left, right: @read_pattern(edit input, possible) })
    if not input.is_at_end() { input.expect_sign(";") }
    if input.is_at_end() { break }
  }

  Rule(draft.name, draft.line.number, center, draft.operator, all, possible)
}

fn Names.read_pattern(self, edit input: Tokens, possible: Pairs) -> Pattern {
  @read_choice(edit input, possible) catch TooDeep(_) { fail input.expected("fewer brackets") }
}

fn Names.read_choice(self, edit input: Tokens, possible: Pairs) -> Pattern {
  var options = List<Pattern>()
  loop {
    var items = List<Pattern>()
    while @read_item(edit input, possible) is some(item) {
      items.push(if input.eat("*") { :repeated(item) } else { item })
    }

    options.push(:sequence(items))
    if not input.eat("|") { return :choice(options) }
  }
}

fn Names.read_item(self, edit input: Tokens, possible: Pairs) -> Pattern? {
  max_depth 500

  if input.eat("#") { return :one(BitSet.of([pairs.edge])) }
  if input.eat("[") {
    inner = @read_choice(edit input, possible)
    input.expect_sign("]")
    return inner
  }

  if input.eat("(") {
    inner = @read_choice(edit input, possible)
    input.expect_sign(")")
    return :choice([inner, :sequence([])])
  }

  if input.eat("\\") {
    mistake = input.expected("single pairs after \\")
    inner = @read_item(edit input, possible) else fail mistake
    var others = (inner.single_pairs() else fail mistake).complement(possible.all.size)
    others.remove(pairs.edge)
    return :one(others)
  }

  term = try input.eat_term()
  if term.written is none and term.under is :name(name) and @patterns.get(name) is some(pattern) {
    return pattern
  }

  :one(@pairs_matching(term, possible))
}
