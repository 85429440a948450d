// Finds things in a grammar that are allowed, but are unlikely to be what its author meant.
import graph
import ./alphabet { Alphabet }
import ./grammar { Grammar }
import ./lexicon { Lexicon, end_class, start_class }
import ./notation
import ./source { Declaration }
import ./swaps
import ./tokens { Term, Tokens }

pub data Warning { line: Int, message: Text }

// The warnings are in the order of their lines.
pub data Checked { grammar: Grammar, warnings: List<Warning> }

// Fails as `grammar.read` does. A warning may be about what the grammar means or about how it's
// written, so this keeps the declarations to look at.
pub fn check(text: Str) -> Checked {
  declarations = source.read_declarations(text)
  loaded = grammar.from_declarations(declarations)
  found = about_classes(loaded.lexicon)
    + about_rules(loaded)
    + about_terms(declarations, loaded.alphabet)
    + about_ways(declarations)
  Checked { grammar: loaded, warnings: found.sorted_by(warning => warning.line) }
}

fn about_classes(words: Lexicon) -> List<Warning> {
  followers = graph.Graph.of(words.classes, (edges, class) => {
    for next in class.skips_to + class.entries.flat_map(entry => entry.next) { edges.add(next) }
  })

  is_reached = followers.reached([start_class])
  can_end = followers.reversed().reached([end_class])
  var found = List<Warning>()
  for id, class in words.classes {
    if id == start_class or id == end_class or (is_reached[id] and can_end[id]) { continue }
    problem = if is_reached[id] { "no word can end after" } else { "no word can reach" }
    found.push(Warning { line: class.line, message: "{problem} the class `{class.name}`" })
  }

  if words.with_skips([start_class]).has(end_class) {
    found.push(Warning { line: 1, message: "a word can skip every class, and have no parts" })
  }

  found
}

// Some two-level compilers quietly join the contexts of such rules. Here each rule holds by itself.
fn about_rules(loaded: Grammar) -> List<Warning> {
  restricting = loaded.rules.filter(rule => rule.operator.restricts).sorted_by(rule => rule.line)
  var found = List<Warning>()
  for index, rule in restricting {
    for earlier in restricting[..index] {
      shared = rule.center.list().first_where(id => earlier.center.has(id)) else continue
      message = "the rule at line {earlier.line} also restricts {loaded.pairs.all[shared].text(loaded.alphabet)}, "
        + "so it needs a context of each. If either will do, put both in one rule"
      found.push(Warning { line: rule.line, message })
    }
  }

  found
}

// With the letters `a` and `a:`, the term `a:` is still an underlying `a`, however it's written.
fn about_terms(declarations: [Declaration], letters: Alphabet) -> List<Warning> {
  var found = Set<Warning>()
  for term in declarations.flat_map(declaration => context_terms(declaration)) {
    if term.written is none or letters.find(term.text) is none { continue }
    message = "`{term.text}` isn't the letter here, which is written `{tokens.escaped(term.text)}`"
    found.add(Warning { line: term.line, message })
  }

  found.keys()
}

// The terms of a pattern, or of a rule's contexts.
fn context_terms(declaration: Declaration) -> List<Term> {
  if declaration.keyword is :pattern {
    return Tokens(notation.after_name(declaration)).terms_left()
  }

  if declaration.keyword is not :rule { return [] }

  var input = Tokens(declaration.body)
  while input.eat_term() is not none {}  // Those are the pairs before the operator.
  input.terms_left()
}

// Such a line is probably a declaration of its own that lacks its keyword.
fn about_ways(declarations: [Declaration]) -> List<Warning> {
  var found = Set<Warning>()
  for declaration in declarations {
    if declaration.keyword is not :typed { continue }
    (_, ways) = swaps.sides_of(declaration)
    for way in ways {
      if way.text == "=" {
        found.add(Warning { line: way.line, message: "`=` is read as a way here" })
      }
    }
  }

  found.keys()
}
