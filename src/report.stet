// What's printed for each word or request. A reading is one line, with tabs between the word, its
// parts and their glosses. No other line has a tab.
import printf
import unicode
import ./analysis { Analyzer, DeadEnd, Explanation, Match }
import ./attempts { Attempt }
import ./generation { Generator, Misfit }
import ./grammar { Grammar }
import ./lexicon { PartId }
import ./pairs { PairId, Under }
import ./preparation { Word }
import ./punctuation
import ./rules { Fault, Rule }

pub type Command = analyze | lookup | generate

// What a command keeps from one word or request to the next.
type Searcher = analyze(Analyzer) | lookup(Analyzer) | generate(Generator)

pub type Reporter { grammar: read Grammar, limit: Int, searcher: Searcher }

pub fn Reporter.new(loaded: Grammar, command: Command, limit: Int) -> Reporter {
  searcher: Searcher = match command {
    :analyze => :analyze(Analyzer(loaded))
    :lookup => :lookup(Analyzer(loaded))
    :generate => :generate(Generator(loaded))
  }

  Reporter { grammar: loaded, limit, searcher }
}

// Prints the answer to one word or request. Returns true for a success, which is that a reading was
// printed, or that there's no word but only punctuation.
pub fn Reporter.answer(edit self, input: Str, print: fn(Str)) -> Bool {
  loaded = @grammar
  var count = 0, last_heading = ""
  over_limit = @each_reading(input, (heading, word, parts) => {
    if heading != last_heading {
      print(heading)
      last_heading = heading
    }

    print(reading_line(loaded, word, parts))
    count += 1
  })

  if over_limit is some(name) {
    print(limit_line(name, count, @limit))
  } else if count == 0 {
    name = if @searcher is :generate(_) {
      input
    } else {
      punctuation.word_in(input) else return true
    }

    print("{printable(name)}: no reading")
    for line in @explanation(name) { print(line) }
  }

  count > 0
}

// Visits each reading with its heading, its word and its parts. Only `lookup` has headings. If the
// limit hides other readings, returns the input as the line about the limit names it.
fn Reporter.each_reading(edit self, input: Str, visit: fn(Str, Str, [PartId])) -> Text? {
  match edit @searcher {
    :analyze(analyzer) => {
      word = analyzer.prepare(input)
      has_longer = analyzer.each_reading(word, @limit, (shown, parts) => visit("", shown, parts))
      if has_longer { analyzer.word_read(word) } else { none }
    }
    :lookup(analyzer) => {
      word = analyzer.prepare(input, @grammar.swaps)
      has_longer = analyzer.look_up(word, @limit, found => {
        visit(heading_of(found), found.spelling, found.parts)
      })

      if has_longer { analyzer.word_read(word) } else { none }
    }
    :generate(generator) => {
      has_longer = generator.each_reading(input, @limit, (word, parts) => visit("", word, parts))
      if has_longer { input } else { none }
    }
  }
}

// The lines below "no reading".
fn Reporter.explanation(edit self, name: Str) -> List<Text> {
  match edit @searcher {
    :analyze(analyzer) => explain_analysis(edit analyzer, analyzer.prepare(name))
    :lookup(analyzer) => explain_analysis(edit analyzer, analyzer.prepare(name, @grammar.swaps))
    :generate(generator) => explain_generation(edit generator, name)
  }
}

fn heading_of(found: Match) -> Text {
  "{printable(found.typed)}: {found.swaps} {if found.swaps == 1 { "swap" } else { "swaps" }}"
}

fn reading_line(loaded: Grammar, word: Str, parts: [PartId]) -> Text {
  "{word}\t{loaded.lexicon.forms(parts)}\t{loaded.lexicon.glosses(parts)}"
}

fn limit_line(input: Str, count: Int, limit: Int) -> Text {
  others = if count == 0 { "every reading is" } else { "other readings are" }
  "{printable(input)}: {others} longer than the limit of {limit}, which --limit can raise"
}

fn printable(input: Str) -> Text { printf.replace_control_chars(input) }

fn glossed(loaded: Grammar, parts: [PartId]) -> Text {
  "{loaded.lexicon.forms(parts)} ({loaded.lexicon.glosses(parts)})"
}

// Lines up the attempt's two levels, points to where it goes wrong, and names the rules.
fn attempt_lines(loaded: Grammar, attempt: Attempt) -> List<Text> {
  blockages = attempt.blockages(loaded.rules)
  faulty = Set.of(blockages.map(blockage => Int(blockage.violation.column)))
  var upper = "  underlying ", lower = "  written    ", carets = "             "
  for column, id in attempt.row {
    under = loaded.pairs.all[id].under_text(loaded.alphabet)
    written = loaded.pairs.all[id].written_text(loaded.alphabet)
    width = max(unicode.display_width(under), unicode.display_width(written))
    upper += " " + unicode.pad_end(under, width)
    lower += " " + unicode.pad_end(written, width)
    carets += " " + unicode.pad_end(if faulty.has(column) { "^" } else { "" }, width)
  }

  var lines: List<Text> = [
    "  nearest attempt: {glossed(loaded, attempt.parts)}",
    upper,
    lower,
    carets.trim_end(),
  ]
  for blockage in blockages {
    rule = loaded.rules[blockage.rule]
    pair = attempt.row[blockage.violation.column]
    reason = fault_text(loaded, rule, pair, blockage.violation.fault)
    lines.push("  blocked by rule \"{rule.name}\" (line {rule.line}): {reason}")
  }

  lines
}

fn fault_text(loaded: Grammar, rule: Rule, id: PairId, fault: Fault) -> Text {
  pair = loaded.pairs.all[id]
  found = pair.text(loaded.alphabet)
  match fault {
    :outside_context => "{found} is outside the rule's context"
    :banned_in_context if rule.operator.forbids => "{found} is forbidden here"
    :banned_in_context => "{found} has to be {wanted(loaded, rule, pair.under)} here"
    :missing_insertion => "{wanted(loaded, rule, :nothing)} is missing before {found}"
  }
}

// The pairs that a rule asks for, for one underlying letter.
fn wanted(loaded: Grammar, rule: Rule, under: Under) -> Text {
  ids = loaded.pairs.with_under(under).filter(id => rule.center.has(id))
  ids.map(id => loaded.pairs.all[id].text(loaded.alphabet)).join(" or ")
}

fn dead_end_text(loaded: Grammar, dead_end: DeadEnd) -> Text {
  if dead_end.parts.is_empty() {
    no_root = if dead_end.is_blocked { "the rules allow no root that" } else { "no root" }
    return "{no_root} fits the start of the word"
  }

  problem = if dead_end.rest.is_empty() {
    "the word can't end there"
  } else if dead_end.is_blocked {
    "the rules allow nothing that fits \"{printable(dead_end.rest)}\""
  } else {
    "nothing that may follow fits \"{printable(dead_end.rest)}\""
  }

  "got as far as {glossed(loaded, dead_end.parts)}, but {problem}"
}

fn explain_analysis(edit analyzer: Analyzer, word: Word) -> List<Text> {
  loaded = analyzer.grammar
  Explanation { nearest, dead_end, with_swaps } = analyzer.explain(word)
  var lines: List<Text> = if nearest is some(attempt) { attempt_lines(loaded, attempt) } else { [] }

  // Where rules delete letters, almost any word has an attempt, whose root may be unrelated.
  has_other_root = dead_end.parts.first() is some(root) and nearest?.parts.first() != root
  if nearest is none or has_other_root { lines.push("  {dead_end_text(loaded, dead_end)}") }
  if with_swaps is some(further) { lines.push("  with swaps, {dead_end_text(loaded, further)}") }
  lines
}

fn explain_generation(edit generator: Generator, request: Str) -> List<Text> {
  if generator.misfit(request) is some(misfit) { return ["  {printable(misfit_text(misfit))}"] }
  attempt = generator.nearest_attempt(request) else panic("parts that fit give an attempt")
  attempt_lines(generator.grammar, attempt)
}

fn misfit_text(misfit: Misfit) -> Text {
  match misfit {
    :unknown(name) => "no root or suffix has the form or gloss \"{name}\""
    :misplaced(name, after) if after.is_empty() => "{name} can't begin a word"
    :misplaced(name, after) => "{name} can't follow {after.join("+")}"
    :unfinished => "the word can't end there"
  }
}
