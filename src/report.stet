// What's printed for each word. A reading is one line, with tabs between the word, its parts and
// their glosses. No other line has a tab.
import printf
import ./analysis { Analyzer }
import ./generation { Generator }
import ./grammar { Grammar }
import ./lexicon { PartId }

fn reading_line(loaded: Grammar, word: Str, parts: [PartId]) -> Text {
  "{word}\t{loaded.lexicon.forms(parts)}\t{loaded.lexicon.glosses(parts)}"
}

// Says why there were no readings, or that there are more. Returns true if there were any.
fn conclude(input: Str, count: Int, has_longer: Bool, limit: Int, print: fn(Str)) -> Bool {
  shown = printf.replace_control_chars(input)
  if has_longer {
    others = if count == 0 { "every reading is" } else { "other readings are" }
    print("{shown}: {others} longer than the limit of {limit}, which --limit can raise")
  } else if count == 0 {
    print("{shown}: no reading")
  }

  count > 0
}

// Returns true if a reading was printed.
pub fn analyze(edit analyzer: Analyzer, word: Str, limit: Int, print: fn(Str)) -> Bool {
  loaded = analyzer.grammar
  var count = 0
  has_longer = analyzer.each_reading(word, limit, parts => {
    print(reading_line(loaded, word, parts))
    count += 1
  })

  conclude(word, count, has_longer, limit, print)
}

// Returns true if a reading was printed.
pub fn generate(edit generator: Generator, request: Str, limit: Int, print: fn(Str)) -> Bool {
  loaded = generator.grammar
  var count = 0
  has_longer = generator.each_reading(request, limit, (word, parts) => {
    print(reading_line(loaded, word, parts))
    count += 1
  })

  conclude(request, count, has_longer, limit, print)
}
