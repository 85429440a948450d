import ./samples

fn warnings_for(more: Str) -> List<Text> {
  loaded = grammar.read("letters a k\nstart Root\nclass Root -> end\n  ka be\n{more}")
  find(loaded).map(warning => "{warning.line}: {warning.message}")
}

test "the sample grammar has no warnings" { expect find(grammar.read(samples.quechua)).is_empty() }

test "a class that no word can use is pointed out" {
  expect warnings_for("class Lost -> end\n  a x") == ["5: no word can reach the class `Lost`"]
  expect warnings_for("  a x -> Trap\nclass Trap -> Trap\n  a y")
    == ["6: no word can end after the class `Trap`"]
  expect warnings_for("start end") == ["1: a word can skip every class, and have no parts"]
}

test "two rules that restrict the same pair are pointed out" {
  found = warnings_for("rule z\n  a:0 => k _\nrule y\n  a:0 <=> _ k\nrule x\n  a:0 <= _ a")
  expect found.size == 1 and found[0].starts_with("7: the rule at line 5 also restricts a:0,")
}
