import server/scenarios { CommandResult, run_command }
import ./alphabet { Alphabet }
import ./samples { compound, endless, english, quechua }
import ./tool { lines, with_tool }

fn words(text: Str, request: Str, limit: Int = 100) -> Text {
  loaded = grammar.read(text)
  var generator = Generator(loaded), found = List<Text>()
  if generator.each_reading(request, limit, (word, _) => found.push(word)) { found.push("...") }
  found.join(", ")
}

test "rules that depend on each other apply together" {
  expect words(english, "fly+PL") == "flies" and words(english, "fox+PL") == "foxes"
  expect words(quechua, "wasi+GEN+WITNESS") == "wasipmi"
  expect words(quechua, "yawar+GEN+WITNESS") == "yawarpan"
  expect words(quechua, "yawar+1SG.POSS+HEARSAY") == "yawarniysi"
  expect words(quechua, "apa+ykU+kU+pU+mu+3") == "apaykukapamun"
}

test "another of a rule's pairs doesn't stand in for its insertion" {
  text = "letters k y i e\nrule r\n  0:e y:i <=> k _\nstart Root\nclass Root -> end\n  ky root"
  expect words(text, "root") == "key"
}

test "a part is named by its form, its gloss or both" {
  expect words(english, each("cafe+s", " cafe\u{301} + PL", "café=cafe+s=PL")) == "cafés"
  expect words(english, "of  the cat") == "cat's" and words(english, "cat+0") == "cat"
  expect words(english, "fly+s") == "flies, flies"
}

test "a star stands for any one part" {
  expect words(english, "*+PL") == "cats, foxes, dishes, flies, cafés"
  expect words(english, "mis+*") == "misfly, mishap"
}

test "parts that the classes or the rules refuse give no word" {
  expect words(english, each("cat", "PL", "cat+3SG", "cat+PL+PL", "dog+PL", "boss+PL", "")) == ""
}

test "an optional rule gives every spelling" {
  expect words(quechua, "money") == "qollqe, qollqi, qullqe, qullqi"
}

test "the limit ends an endless list of spellings" {
  expect words(endless, "root", 4) == "a, ah, ahh, ha, hah, hha, ..."
}

test "two rows of letters that look the same are one word" {
  text = "letters a l ll\nabstract L\npairs L:l L:ll L:0\nstart A\nclass A -> end\n  aLL x"
  expect words(text, "x") == "a, al, all, alll, allll"
}

// `promises.round_trip` counts on this. Decomposing only moves a character past accents of a higher
// class, and U+0345 has the highest.
test "a word decomposes into its letters again, whichever character begins a letter" {
  var tried = 0
  for code in 1..=0x10ffff {
    c = Char.of(u32(code)) else continue
    if unicode.category(c) is :unassigned | :private_use { continue }
    var letters = Alphabet.new()
    letters.add("{c}", false) catch _ { continue }
    joined = "a\u{345}" + letters.letters[0].text.repeat(2)
    expect unicode.nfd(text_of(joined.char_list().map(each_char => Int(each_char)))) == joined
    tried += 1
  }

  expect tried > 150_000
}

test "the compounds within the limit are listed, and the others are reported" with scenarios {
  with_tool([("compound", compound)], () => {
    expect run_command("generate compound *+* --limit 9") == CommandResult {
      stdout: lines([
        "wasuma\twasi+uma\thouse+head",
        "wasipi\twasi+pi\thouse+LOC",
        "umawasi\tuma+wasi\thead+house",
        "umuma\tuma+uma\thead+head",
        "umayaku\tuma+yaku\thead+water",
        "umapi\tuma+pi\thead+LOC",
        "yakuma\tyaku+uma\twater+head",
        "yakupi\tyaku+pi\twater+LOC",
        "*+*: other readings are longer than the limit of 9, which --limit can raise",
      ]),
    }
  })
}
