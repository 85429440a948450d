// The layout of a grammar file. A declaration begins in the first column with a keyword, and the
// indented lines below it belong to it. A comment begins with a word that starts with //.
import unicode

// What gets a grammar refused.
pub data Mistake { line: Int, message: Text }

pub data Line { number: Int, words: List<Text> }

pub type Keyword =
  | letters
  | abstract
  | set
  | pairs
  | pattern
  | rule
  | start
  | class
  | optional
  | typed

// `head` has the words after the keyword.
pub data Declaration { keyword: Keyword, head: Line, body: List<Line> = [] }

pub fn Line.mistake(self, message: Str) -> Mistake { Mistake { line: @number, message } }

pub fn Declaration.lines(self) -> List<Line> { [@head] + @body }

pub fn read_declarations(text: Str) -> List<Declaration> {
  var declarations = List<Declaration>()
  for index, raw in text.trim_prefix("\u{feff}").lines() {
    line = Line { number: index + 1, words: words_before_comment(raw) }
    first = line.words.first() else continue
    if line.words.any(word => word.char_list().any(c => c.is_unsafe_to_print())) {
      fail line.mistake("this line has a control character")
    }

    if not raw.starts_with(unicode.words(raw)[0]) {
      if declarations.is_empty() { fail line.mistake("this line is indented under nothing") }
      declarations[declarations.size - 1].body.push(line)
    } else {
      keyword = Keyword.from_name(first) else fail line.mistake(not_a_keyword(first))
      head = Line { number: line.number, words: copy line.words[1..] }
      declarations.push(Declaration { keyword, head })
    }
  }

  declarations
}

fn words_before_comment(line: Str) -> List<Text> {
  var words = List<Text>()
  for word in unicode.words(line) {
    if word.starts_with("//") { break }
    words.push(unicode.nfc(word))
  }

  words
}

fn not_a_keyword(word: Str) -> Text {
  keywords = Keyword.all.map(keyword => keyword.name).join(", ")
  "`{word}` isn't one of {keywords}. If it belongs to the declaration above, indent it"
}

test "indented lines belong to the declaration above, and comments are dropped" {
  expect read_declarations("\u{feff}// Top\r\nletters a // b\r\n\r\n\tch  ll\r\nstart Root") == [
    Declaration {
      keyword: :letters,
      head: Line { number: 2, words: ["a"] },
      body: [Line { number: 4, words: ["ch", "ll"] }],
    },
    Declaration { keyword: :start, head: Line { number: 5, words: ["Root"] } },
  ]
}

test "a line that's out of place is refused" {
  expect read_declarations("  wasi house") fails Mistake { line: 1, .. }
  expect read_declarations("class Root\nwasi house") fails Mistake { line: 2, .. }
  expect read_declarations("letters a \u{1b}") fails Mistake { line: 1, .. }
}
