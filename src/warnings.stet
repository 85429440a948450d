// Finds things in a grammar that are allowed, but are unlikely to be what its author meant.
import graph
import ./grammar { Grammar }
import ./lexicon { Lexicon, end_class, start_class }
import ./source { Mistake }
import ./tokens

pub fn find(loaded: Grammar) -> List<Mistake> {
  found =
    about_classes(loaded.lexicon) + about_rules(loaded) + about_terms(loaded) + about_ways(loaded)
  found.sorted_by(warning => warning.line)
}

fn about_classes(words: Lexicon) -> List<Mistake> {
  followers = graph.Graph.of(words.classes, (edges, class) => {
    for next in class.skips_to + class.entries.flat_map(entry => entry.next) { edges.add(next) }
  })

  is_reached = followers.reached([start_class])
  can_end = followers.reversed().reached([end_class])
  var found = List<Mistake>()
  for id, class in words.classes {
    if id == start_class or id == end_class or (is_reached[id] and can_end[id]) { continue }
    problem = if is_reached[id] { "no word can end after" } else { "no word can reach" }
    found.push(Mistake { line: class.line, message: "{problem} the class `{class.name}`" })
  }

  if words.with_skips([start_class]).has(end_class) {
    found.push(Mistake { line: 1, message: "a word can skip every class, and have no parts" })
  }

  found
}

// Some two-level compilers quietly join the contexts of such rules. Here each rule holds by itself.
fn about_rules(loaded: Grammar) -> List<Mistake> {
  restricting = loaded.rules.filter(rule => rule.operator.restricts).sorted_by(rule => rule.line)
  var found = List<Mistake>()
  for index, rule in restricting {
    for earlier in restricting[..index] {
      shared = rule.center.list().first_where(id => earlier.center.has(id)) else continue
      message = "the rule at line {earlier.line} also restricts {loaded.pairs.all[shared].text(loaded.alphabet)}, "
        + "so it needs a context of each. If either will do, put both in one rule"
      found.push(Mistake { line: rule.line, message })
    }
  }

  found
}

// With the letters `a` and `a:`, the term `a:` is still an underlying `a`, however it's written.
fn about_terms(loaded: Grammar) -> List<Mistake> {
  var warned = Set<(Int, Text)>()
  firsts = loaded.letter_lookalikes.filter(term => warned.add((term.line, term.text)))
  firsts.map(term => {
    term.mistake("isn't the letter here, which is written `{tokens.escaped(term.text)}`")
  })
}

// Such a line is probably a declaration of its own that lacks its keyword.
fn about_ways(loaded: Grammar) -> List<Mistake> {
  loaded.lines_with_equals_way.map(line => Mistake { line, message: "`=` is read as a way here" })
}
