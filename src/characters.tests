// How a reader's capitals are understood.
import server/scenarios { CommandResult, run_command }
import ./analysis { Analyzer }
import ./grammar
import ./model
import ./tool { lines, with_tool }

const names = """
  letters a Á i u k ll n N ñ p q s sh w
  typed q = c
  start Noun
  class Noun -> Case
    ñan     road
    nina    fire
    Nasqa   Nazca
    allqu   dog
    Ánkash  Ancash
  optional class Case -> end
    pi      LOC
  """

const work = """
  letters i ı k ş
  typed k = q
  typed ı = y
  start Noun
  class Noun -> end
    iş    work
    şiş   skewer
    ışık  light
    iki   two
  """

test "a capital only stays one if a letter has it with the same accents" with scenarios {
  with_tool([("names", names)], () => {
    expect run_command("analyze names Ñanpi Ñan ¿Allqupi? Ánkashpi Nasqa NASQAPI Nina")
      == CommandResult {
        exit_code: 1,
        stdout: lines([
          "Ñanpi\tñan+pi\troad+LOC",
          "Ñan\tñan\troad",
          "Allqupi\tallqu+pi\tdog+LOC",
          "Ánkashpi\tÁnkash+pi\tAncash+LOC",
          "Nasqa\tNasqa\tNazca",
          "NASQAPI\tNasqa+pi\tNazca+LOC",
          "Nina: no reading",
          "  no root fits the start of the word",
        ]),
      }
  })
}

test "reading a capital as its small letter takes no swap" with scenarios {
  with_tool([("names", names)], () => {
    expect run_command("lookup names Ñanpi Allcu Nasca") == CommandResult {
      stdout: lines([
        "Ñanpi: 0 swaps",
        "ñanpi\tñan+pi\troad+LOC",
        "Allcu: 1 swap",
        "allqu\tallqu\tdog",
        "Nasca: 1 swap",
        "Nasqa\tNasqa\tNazca",
      ]),
    }
  })
}

test "İ is read as i, and I is never read as ı" with scenarios {
  with_tool([("work", work)], () => {
    expect run_command("analyze work İş ŞİŞ ışık Işık") == CommandResult {
      exit_code: 1,
      stdout: lines([
        "İş\tiş\twork",
        "ŞİŞ\tşiş\tskewer",
        "ışık\tışık\tlight",
        "Işık: no reading",
        "  got as far as iş (work), but nothing that may follow fits \"ık\"",
      ]),
    }
  })
}

test "swaps and punctuation are found in their places after an İ" with scenarios {
  with_tool([("work", work)], () => {
    expect run_command("lookup work «İş», İQİ. İqiz") == CommandResult {
      exit_code: 1,
      stdout: lines([
        "İş: 0 swaps",
        "iş\tiş\twork",
        "İQİ: 1 swap",
        "iki\tiki\ttwo",
        "İqiz: no reading",
        "  no root fits the start of the word",
        "  with swaps, got as far as iki (two), but nothing that may follow fits \"z\"",
      ]),
    }
  })
}

const dotted = """
  letters i k n ş
  typed k = q
  typed ş = si
  start Noun
  class Noun -> end
    şik  smart
    iki  two
  """

test "an İ may be part of a way, and the rest of a word is quoted as it was read" with scenarios {
  with_tool([("dotted", dotted)], () => {
    expect run_command("lookup dotted «SİİQ» ikiZ İQİZ.") == CommandResult {
      exit_code: 1,
      stdout: lines([
        "SİİQ: 2 swaps",
        "şik\tşik\tsmart",
        "ikiZ: no reading",
        "  got as far as iki (two), but nothing that may follow fits \"z\"",
        "İQİZ: no reading",
        "  no root fits the start of the word",
        "  with swaps, got as far as iki (two), but nothing that may follow fits \"z\"",
      ]),
    }
  })
}

fn with_letters(letters: [Text]) -> grammar.Grammar {
  grammar.read("letters {letters.join(" ")}\nstart Root\nclass Root -> end\n  0 root")
}

test "any two letters that differ in case or accents leave each of the others as the model does" {
  all: List<Text> = ["i", "I", "ı", "n", "N"].flat_map(base => {
    ["", "\u{301}", "\u{307}", "\u{323}\u{307}"].map(accents => base + accents)
  })

  for index, first in all {
    for second in all[..index] {
      letters: List<Text> = [first, "k{second}'"]
      loaded = with_letters(letters)
      analyzer = Analyzer(loaded)
      for typed in all + [all.join("")] {
        expect (letters, typed, unicode.nfc(analyzer.prepare(unicode.nfc(typed)).text))
          == (letters, typed, model.meant_by(letters, typed))
      }
    }
  }
}

test "every capital is read as its small letter, unless a letter has it with just its accents" {
  var tried = 0
  for code in 0..0x20000 {
    c = Char.of(u32(code)) else continue
    (capital, small) = ("{c}", "{unicode.lower_char(c)}")
    if capital == small { continue }

    // The alphabet has the capital with more accents, and with none if it has some.
    bare = unicode.nfd(capital).first_chars(1)
    var letters: List<Text> = [small, capital + "\u{345}"]
    if bare != unicode.nfd(capital) { letters.push(bare) }
    (without, with_it) = (with_letters(letters), with_letters(letters + [capital]))
    expect Analyzer(without).prepare(capital).text == unicode.nfd(small)
    expect Analyzer(with_it).prepare(capital).text == unicode.nfd(capital)
    tried += 1
  }

  expect tried > 1400
}
