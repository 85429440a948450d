// What's printed for each word. A reading is one line, with tabs between the word, its parts and
// their glosses. No other line has a tab.
import printf
import ./analysis { Analyzer }
import ./grammar { Grammar }
import ./lexicon { PartId }

fn reading_line(loaded: Grammar, word: Str, parts: [PartId]) -> Text {
  "{word}\t{loaded.lexicon.forms(parts)}\t{loaded.lexicon.glosses(parts)}"
}

fn limit_line(input: Str, count: Int, limit: Int) -> Text {
  others = if count == 0 { "every reading is" } else { "other readings are" }
  "{input}: {others} longer than the limit of {limit}, which --limit can raise"
}

// Returns true if a reading was printed.
pub fn analyze(edit analyzer: Analyzer, word: Str, limit: Int, print: fn(Str)) -> Bool {
  loaded = analyzer.grammar
  shown = printf.replace_control_chars(word)
  var count = 0
  has_longer = analyzer.each_reading(word, limit, parts => {
    print(reading_line(loaded, shown, parts))
    count += 1
  })

  if has_longer {
    print(limit_line(shown, count, limit))
  } else if count == 0 {
    print("{shown}: no reading")
  }

  count > 0
}
