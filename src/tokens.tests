fn tokens_of(text: Str) -> Tokens {
  Tokens([Line { number: 7, words: text.words().map(word => copy word) }])
}

fn sides_of(text: Str) -> (Side, Side?) {
  var tokens = tokens_of(text)
  term = tokens.eat_term() else panic("expected a term")
  expect tokens.is_at_end()
  (term.under, term.written)
}

test "signs need no spaces around them" {
  expect tokens_of(`ch':0<=>[a|:b]*_+\q;#/<==><=`).all.map(token => token.text).join(" ")
    == `ch':0 <=> [ a | :b ] * _ + \ q ; # /<= => <=`
}

test "either side of a term may be left open" {
  expect sides_of("ll:ñ") == (:name("ll"), some(:name("ñ")))
  expect sides_of("u") == (:name("u"), none)
  expect sides_of(each("u:", "u:?")) == (:name("u"), some(:anything))
  expect sides_of(":0") == (:anything, some(:zero))
  expect sides_of("+:0") == (:boundary, some(:zero))
  expect sides_of("?") == (:anything, none)
}

test "a % makes a sign part of a letter" {
  expect sides_of("a%::%?") == (:name("a:"), some(:name("?")))
}

test "a stray sign is refused" {
  expect tokens_of(each("a < b", ":", "a:b:c", "a%")) fails Mistake { line: 7, .. }
}
