// Tests of what the sample grammar, examples/quechua.grammar, says about Quechua.
import ./analysis { Analyzer }
import ./grammar
import ./samples { quechua }

fn forms_of(word: Str) -> Text {
  loaded = grammar.read(quechua)
  var analyzer = Analyzer(loaded), found = List<Text>()
  _ = analyzer.each_reading(word, 100, parts => found.push(loaded.lexicon.forms(parts)))
  found.join(", ")
}

test "U may be written o near q" {
  expect forms_of("qollqe") == "qullqi"
  expect forms_of(each("aparqon", "aparqun")) == "apa+rqU+n"
  expect forms_of("purikorqan") == "puri+kU+rqa+n"
}

test "U isn't written o away from q, or where it has to be lowered" {
  expect forms_of(each("purikon", "aparqomun", "aparqomoq", "aparqocheq")) == ""
}

test "U is lowered before a suffix that's in the old spelling" {
  expect forms_of("aparqamoq") == "apa+rqU+mu+q" and forms_of("aparqumoq") == ""
  expect forms_of("aparqacheq") == "apa+rqU+chi+q" and forms_of("aparqucheq") == ""
}
