// The tokens of rules, patterns and pairs. A % makes the next character part of a name.
import scan { Scanner }
import ./rules { Operator }
import ./source { Line, Mistake }

// Half of a term. A name is that of a letter, a set or a pattern.
pub type Side = anything | zero | boundary | name(Text)

// Something like `u:a`, `u:`, `:a` or `u`. Only the last of those has no `written`.
pub data Term { text: Text, line: Int, under: Side, written: Side? }

type Kind = term(Term) | operator(Operator) | sign

data Token { text: Text, line: Int, kind: Kind }

// A lone sign is a token by itself, and an inner one belongs to a term or an operator. Either kind
// ends a name.
const lone_signs = ascii_set("[]()|*\\;_#=")
const inner_signs = ascii_set(":+?%<>/")

// A side of a term may be left open, so `[a | i]:0` would otherwise be read as two pairs.
const colon_by_group = "a colon can't join a group. Name a set, as in `Vowel:0`, or for two pairs "
  + "in a row, write a space between the colon and the bracket"

pub type Tokens { all: List<Token>, at: Size = 0, last_line: Int }

pub fn Tokens.new(lines: [Line]) -> Tokens {
  require not lines.is_empty()

  var all = List<Token>()
  for line in lines {
    for word in line.words {
      var input = scan.new(word)
      while not input.is_at_end() {
        start = input.offset()
        kind = read_token(edit input, line)
        all.push(Token { text: input.text_since(start), line: line.number, kind })
      }
    }
  }

  Tokens { all, last_line: lines[lines.size - 1].number }
}

fn read_token(edit input: Scanner, line: Line) -> Kind {
  for operator in Operator.all.sorted_by(operator => -operator.sign.size) {
    if input.eat(operator.sign) { return :operator(operator) }
  }

  if input.peek_byte() is some(byte) and lone_signs.has(byte) {
    _ = input.next()
    if byte is ']' | ')' and input.peek() == ':' { fail line.mistake(colon_by_group) }
    return :sign
  }

  start = input.offset()
  under = if input.eat("+") { Side.boundary } else { read_side(edit input, line) }
  has_colon = input.eat(":")
  if has_colon and input.peek() is some('[' | '(') { fail line.mistake(colon_by_group) }
  written: Side? = if has_colon { read_side(edit input, line) } else { none }
  text = input.text_since(start)
  if text.is_empty() or text == ":" or input.peek() == ':' {
    fail line.mistake("there's a stray sign. If it's part of a letter, write % before it")
  }

  :term(Term { text, line: line.number, under, written })
}

fn read_side(edit input: Scanner, line: Line) -> Side {
  if input.eat("?") { return :anything }
  var name = ""
  while input.peek() is some(c) {
    if not input.eat("%") and is_sign(c) { break }
    name.push_char(input.next() else fail line.mistake("expected a character after %"))
  }

  if name.is_empty() { :anything } else if name == "0" { :zero } else { :name(name) }
}

// How a letter's name is written in a term.
pub fn escaped(name: Str) -> Text {
  name.char_list().map(c => if is_sign(c) { "%{c}" } else { "{c}" }).join("")
}

fn is_sign(c: Char) -> Bool {
  u8.of(Int(c)) is some(byte) and (lone_signs.has(byte) or inner_signs.has(byte))
}

// The terms that have yet to be read.
pub fn Tokens.terms_left(self) -> List<Term> {
  @all[@at..].filter_map(token => if token.kind is :term(term) { term } else { none })
}

pub fn Tokens.is_at_end(self) -> Bool { @at == @all.size }

pub fn Tokens.eat(edit self, sign: Str) -> Bool {
  is_next = @all.get(@at) is some(token) and token.kind is :sign and token.text == sign
  if is_next { @at += 1 }
  is_next
}

pub fn Tokens.eat_term(edit self) -> Term? {
  :term(term) = (try @all.get(@at)).kind else return none
  @at += 1
  term
}

pub fn Tokens.eat_operator(edit self) -> Operator? {
  :operator(operator) = (try @all.get(@at)).kind else return none
  @at += 1
  operator
}

pub fn Tokens.expect_sign(edit self, sign: Str) {
  if not @eat(sign) { fail @expected("`{sign}`") }
}

pub fn Tokens.expected(self, what: Str) -> Mistake {
  token = @all.get(@at) else return Mistake { line: @last_line, message: "expected {what}" }
  Mistake { line: token.line, message: "expected {what}, but found `{token.text}`" }
}

pub fn Term.mistake(self, problem: Str) -> Mistake {
  Mistake { line: @line, message: "`{@text}` {problem}" }
}
