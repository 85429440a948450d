import server/scenarios { CommandResult, run_command }
import ./tool { lines, with_tool }

const listed = `. , ; : ! ? ¡ ¿ … — ( ) [ ] « » " “ ” ' ‘ ’`

test "any mix of the marks and spaces is ignored at the ends, and none inside" {
  expect bare("{listed}\u{a0}wa{listed}si\t{listed}") == "wa{listed}si"
  expect bare(listed) == ""
}

test "no other character is ignored, and each that is stays one character when it's decomposed" {
  var ignored = Set<Char>()
  for code in 0..=0x10ffff {
    c = Char.of(u32(code)) else continue
    if not is_ignorable(c) { continue }
    expect unicode.nfd("{c}").char_count() == 1
    if not c.is_space() { ignored.add(c) }
  }

  expect ignored == Set.of(listed.replace(" ", "").char_list())
}

const wasi = """
  letters a i u ch k m n ñ p s t t' w y
  abstract N
  pairs N:0
  set Consonant = ch k m n ñ p s t t' w y
  typed t' = t
  typed k = c
  typed w = hu
  rule n after a consonant
    N:n <=> :Consonant + _
  start Noun
  class Noun -> Number
    wasi    house
    t'anta  bread
    ñan     road
  optional class Number -> Case
    kuna    PL
  optional class Case -> Mood
    pi      LOC
    ta      ACC
    Na      GEN
  optional class Mood -> end
    chu     QUESTION
  """

// Marks are letters here, or parts of letters, or ways to type them.
const marked = """
  letters a a: i m t t' ʔ !
  typed t' = t
  typed ʔ = ?
  start Root
  class Root -> end
    mat    gourd
    mat'   tight
    tit'   lead
    ma:    long
    !i     click
    ʔim    stop
    !      alone
    0      silence
  """

test "marks at the ends of an argument are ignored, and capitals stay" with scenarios {
  with_tool([("wasi", wasi)], () => {
    expect run_command(
      `analyze wasi wasipi, ¿Wasichu? «Ñanpi», (wasikuna). “t’antata” ¡wasi!… [ñan]; '"wasita":'`
    )
      == CommandResult {
        stdout: lines([
          "wasipi\twasi+pi\thouse+LOC",
          "Wasichu\twasi+chu\thouse+QUESTION",
          "Ñanpi\tñan+pi\troad+LOC",
          "wasikuna\twasi+kuna\thouse+PL",
          "t’antata\tt'anta+ta\tbread+ACC",
          "wasi\twasi\thouse",
          "ñan\tñan\troad",
          "wasita\twasi+ta\thouse+ACC",
        ]),
      }
  })
}

test "marks and spaces around a line are ignored, and a line of marks prints nothing"
    with scenarios {
  with_tool([("wasi", wasi)], () => {
    expect run_command(
      `analyze wasi`,
      input: "« wasipi » .\n—\n—¿ñanchu ?\n\n. . .\n‘t'anta’\n'wasikuna',\n",
    )
      == CommandResult {
        stdout: lines([
          "wasipi\twasi+pi\thouse+LOC",
          "ñanchu\tñan+chu\troad+QUESTION",
          "t'anta\tt'anta\tbread",
          "wasikuna\twasi+kuna\thouse+PL",
        ]),
      }
  })
}

test "lookup leaves marks out of its headings, and they aren't swaps" with scenarios {
  with_tool([("wasi", wasi)], () => {
    expect run_command(`lookup wasi ¿Huasicunapi? ‘tanta’, … ñanta.`) == CommandResult {
      stdout: lines([
        "Huasicunapi: 2 swaps",
        "wasikunapi\twasi+kuna+pi\thouse+PL+LOC",
        "tanta: 1 swap",
        "t'anta\tt'anta\tbread",
        "ñanta: 0 swaps",
        "ñanta\tñan+ta\troad+ACC",
      ]),
    }
  })
}

test "marks inside a word stay, other characters do too, and explanations have no marks"
    with scenarios {
  with_tool([("wasi", wasi)], () => {
    expect run_command(`analyze wasi wasi,pi. (wasikunakama) wasi- *wasi ¿misi? 'wasi, ñan.' ñana!`)
      == CommandResult {
        exit_code: 1,
        stdout: lines([
          "wasi,pi: no reading",
          "  got as far as wasi (house), but nothing that may follow fits \",pi\"",
          "wasikunakama: no reading",
          "  got as far as wasi+kuna (house+PL), but nothing that may follow fits \"kama\"",
          "wasi-: no reading",
          "  got as far as wasi (house), but nothing that may follow fits \"-\"",
          "*wasi: no reading",
          "  no root fits the start of the word",
          "misi: no reading",
          "  no root fits the start of the word",
          "wasi, ñan: no reading",
          "  got as far as wasi (house), but nothing that may follow fits \", ñan\"",
          "ñana: no reading",
          "  nearest attempt: ñan+Na (road+GEN)",
          "  underlying  # ñ a n + N a #",
          "  written     # ñ a n 0 0 a #",
          "                        ^",
          "  blocked by rule \"n after a consonant\" (line 8): N:0 has to be N:n here",
        ]),
      }
  })
}

test "marks add nothing to a reading's length" with scenarios {
  with_tool([("wasi", wasi)], () => {
    expect run_command(`lookup wasi --limit 8 «huasipi», ¡huasikunapi! (huasicunaz)`)
      == CommandResult {
        exit_code: 1,
        stdout: lines([
          "huasipi: 1 swap",
          "wasipi\twasi+pi\thouse+LOC",
          "huasikunapi: every reading is longer than the limit of 8, which --limit can raise",
          "huasicunaz: no reading",
          "  no root fits the start of the word",
          "  with swaps, got as far as wasi+kuna (house+PL), but nothing that may follow fits \"z\"",
        ]),
      }
  })
}

test "generate takes its names exactly" with scenarios {
  with_tool([("wasi", wasi)], () => {
    expect run_command(`generate wasi wasi+LOC. wasi+LOC`) == CommandResult {
      exit_code: 1,
      stdout: lines([
        "wasi+LOC.: no reading",
        "  no root or suffix has the form or gloss \"LOC.\"",
        "wasipi\twasi+pi\thouse+LOC",
      ]),
    }
  })
}

test "a word keeps the marks that spell it, and punctuation that looks the same costs it nothing"
    with scenarios {
  with_tool([("marked", marked)], () => {
    expect run_command("analyze marked", input: "tit'\n‘tit’’.\nMa::\n¡!i!\n'mat'\nmat '\n")
      == CommandResult {
        stdout: lines([
          "tit'\ttit'\tlead",
          "tit’\ttit'\tlead",
          "Ma:\tma:\tlong",
          "!i\t!i\tclick",
          "mat\tmat\tgourd",
          "mat'\tmat'\ttight",
          "mat\tmat\tgourd",
        ]),
      }
  })
}

test "lookup shows parts once, and keeps a mark that saves a swap or is a way" with scenarios {
  with_tool([("marked", marked)], () => {
    expect run_command("lookup marked", input: "‘mat’\n¿?im?\ntit.'\n") == CommandResult {
      stdout: lines([
        "mat: 0 swaps",
        "mat\tmat\tgourd",
        "mat’: 0 swaps",
        "mat'\tmat'\ttight",
        "?im: 1 swap",
        "ʔim\tʔim\tstop",
        "tit: 1 swap",
        "tit'\ttit'\tlead",
      ]),
    }
  })
}

test "marks alone print nothing unless they spell a word, and aren't the empty word"
    with scenarios {
  command = each("analyze", "lookup")
  with_tool([("marked", marked)], () => {
    expect run_command("{command} marked — '. . .' ’") == CommandResult {}
    expect run_command("{command} marked (!)").stdout.lines().last() == "!\t!\talone"
    expect run_command("{command} marked \"\"").stdout.lines().last() == "\t0\tsilence"
  })
}

test "the limit's line has the marks that a reading needs, and no reading has none" with scenarios {
  command = each("analyze", "lookup")
  hidden = "every reading is longer than the limit of 1, which --limit can raise"
  with_tool([("marked", marked)], () => {
    expect run_command("{command} marked --limit 1", input: "'tit''\n'mat'\n(!)\n'at'\n")
      == CommandResult {
        exit_code: 1,
        stdout: lines([
          "tit': {hidden}",
          "mat: {hidden}",
          "!: {hidden}",
          "at: no reading",
          "  no root fits the start of the word",
        ]),
      }
  })
}

test "capitals, apostrophes and marks are all understood in one word" with scenarios {
  with_tool([("marked", marked)], () => {
    expect run_command("analyze marked", input: "'mat'.\n‘tit’’\nMa::\n(!)\n…\n") == CommandResult {
      stdout: lines([
        "mat\tmat\tgourd",
        "mat'\tmat'\ttight",
        "tit’\ttit'\tlead",
        "Ma:\tma:\tlong",
        "!\t!\talone",
      ]),
    }
  })
}

test "lookup's headings have the capitals and apostrophes that were typed" with scenarios {
  with_tool([("marked", marked)], () => {
    expect run_command("lookup marked «Mat’» ¿?im? tit.") == CommandResult {
      stdout: lines([
        "Mat: 0 swaps",
        "mat\tmat\tgourd",
        "Mat’: 0 swaps",
        "mat'\tmat'\ttight",
        "?im: 1 swap",
        "ʔim\tʔim\tstop",
        "tit: 1 swap",
        "tit'\ttit'\tlead",
      ]),
    }
  })
}

test "the limit's line has the marks that a reading with swaps needs" with scenarios {
  with_tool([("marked", marked)], () => {
    expect run_command(`lookup marked --limit 2 "(tit')" ¿?im? "'at'" (!)`) == CommandResult {
      exit_code: 1,
      stdout: lines([
        "tit': every reading is longer than the limit of 2, which --limit can raise",
        "?im: every reading is longer than the limit of 2, which --limit can raise",
        "at: no reading",
        "  no root fits the start of the word",
        "!: 0 swaps",
        "!\t!\talone",
      ]),
    }
  })
}
