// Lemmas for the claims in promises.stet.
part of readings

proof fn has_written_chars(analyzer: Analyzer, row: [PairId]) {
  spec word = written_form(analyzer.grammar, row)
  claim is_utf8(word) and analyzer.are_written(utf8_chars(word))
  claim not characters.begins_with_accent(utf8_chars(word))

  if row.first() is some(first) {
    has_written_chars(analyzer, row[1..])
    rest = written_form(analyzer.grammar, row[1..])
    letter = written_by(analyzer.grammar, first)
    utf8_join(letter, rest)
    characters.groups_stay_apart(utf8_chars(letter), utf8_chars(rest))
  }
}

proof fn shared_rules_are_kept(one: Grammar, other: Grammar, row: [PairId]) {
  require has_rules_of(one, other)
  claim if keeps_rules(one, row) { keeps_rules(other, row) }

  prove every own in one.rules {
    every rule in other.rules {
      if own.says_the_same_as(rule) { monitors.accepts(own, row) == monitors.accepts(rule, row) }
    }
  } by {
    monitors.same_rule_accepts(own, rule, row)
  }
}
