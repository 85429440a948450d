fn tokens_of(text: Str) -> Tokens {
  Tokens([Line { number: 7, words: text.words().map(word => copy word) }])
}

fn sides_of(text: Str) -> (Side, Side?) {
  var tokens = tokens_of(text)
  term = tokens.eat_term() else panic("expected a term")
  expect tokens.is_at_end()
  (term.under, term.written)
}

test "signs need no spaces around them" {
  expect tokens_of(`ch':0<=>[a|:b]*_+\q;#/<==><=`).all.map(token => token.text).join(" ")
    == `ch':0 <=> [ a | :b ] * _ + \ q ; # /<= => <=`
}

test "either side of a term may be left open" {
  expect sides_of("ll:ñ") == (:name("ll"), some(:name("ñ")))
  expect sides_of("u") == (:name("u"), none)
  expect sides_of(each("u:", "u:?")) == (:name("u"), some(:anything))
  expect sides_of(":0") == (:anything, some(:zero))
  expect sides_of("+:0") == (:boundary, some(:zero))
  expect sides_of("?") == (:anything, none)
}

test "a % makes a sign part of a letter" {
  expect sides_of("a%::%?") == (:name("a:"), some(:name("?")))
}

test "a stray sign is refused" {
  expect tokens_of(each("a < b", ":", "a:b:c", "a%")) fails Mistake { line: 7, .. }
}

fn kinds_of(text: Str) -> List<(Text, Kind)>? {
  tokens = tokens_of(text) catch _ { return none }
  tokens.all.map(token => (token.text, token.kind))
}

// Every row of up to `count` pieces. A piece that begins with % is part of a letter.
fn rows_of_pieces(count: Int) -> List<List<Text>> {
  if count == 0 { return [[]] }
  pieces: List<Text> = ["a", "?", "*", ":", "[", "]", "(", ")", "%:", "%]", "%(", "%%"]
  shorter = rows_of_pieces(count - 1)
  [[]] + pieces.flat_map(piece => shorter.map(rest => [piece] + rest))
}

test "spaces around a bracket change nothing, unless a group would be one side of a colon" {
  for row in rows_of_pieces(4) {
    text = row.join("")
    spaced = row.map(piece => if "[]()".contains(piece) { " {piece} " } else { piece }).join("")
    joins_group = any at in 1..row.size {
      (row[at - 1][..], row[at][..]) is ("]" | ")", ":") | (":", "[" | "(")
    }

    expect (text, kinds_of(text)) == (text, if joins_group { none } else { kinds_of(spaced) })
  }
}
