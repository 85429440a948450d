// Runs `simi lookup` on a simulated machine.
import server/scenarios { CommandResult, run_command }
import ./tool { lines, with_tool }

const bread = """
  letters a i u k k' l ll m n ñ p s t t' th w
  typed t t' th = t
  typed k k' = k c
  typed ñ = n
    ny
  typed w = hu
  start Noun Verb
  class Noun -> Number
    thanta  rag
    t'anta  bread
    tanta   gathering
    ñan     road
    wasi    house
  class Verb -> Person
    llamk'a work
  optional class Number -> Case
    kuna    PL
  optional class Case -> end
    ta      ACC
    pi      LOC
  class Person -> end
    ni      1SG
  """

const whole = """
  letters a i u ch h k n p q qh r
  typed h = J
  typed q = k
  typed k = c
  start Root
  class Root -> Like
    chaki  foot
    puriq  walker
    qhari  man
  optional class Like -> end
    hina   LIKE
  """

const changing = """
  letters a i k m n p r u w y
  abstract U
  pairs U:u
  typed i = e
  typed u = o
  typed k = c
  rule lowering
    U:a <=> _ + m
  rule linking
    0:i <=> r + _ y
  start Noun Verb
  class Noun -> Owner
    yawar  blood
  class Owner -> end
    y      MY
  class Verb -> Reflexive
    puri   walk
  class Reflexive -> Hither
    kU     REFL
  optional class Hither -> end
    mu     HITHER
  """

const older = """
  letters a e i o u ll q
  typed q = c qu
  typed i e = y
  typed u = o
  rule e and o near q
    i:e u:o => q _
  start Root
  class Root -> end
    qullqi  money
  """

const drop = """
  letters a h i m n t
  typed h = 0
  start Root
  class Root -> Suffix
    ima    what
    hima   edge
  optional class Suffix -> end
    hina   LIKE
  """

const long = """
  letters a k k' kh q
  typed k' kh q = k
  start Root
  class Root -> Suffix
    qa    root
  optional class Suffix -> end
    k'a   AGAIN -> Suffix
  """

// w may be written as hu, which is longer. A typed I is read as i, though it's ı's capital too.
const either = """
  letters a h i u w
  pairs w:h 0:u
  typed w = hu
  typed a = ı
  start Root
  class Root -> end
    wa  root
  """

test "readings are grouped by their swaps, under the word as it was typed" with scenarios {
  with_tool([("bread", bread)], () => {
    expect run_command("lookup bread tantata Huasicunapi nyanpi T’anta llamcani") == CommandResult {
      stdout: lines([
        "tantata: 0 swaps",
        "tantata\ttanta+ta\tgathering+ACC",
        "tantata: 1 swap",
        "thantata\tthanta+ta\trag+ACC",
        "t'antata\tt'anta+ta\tbread+ACC",
        "Huasicunapi: 2 swaps",
        "wasikunapi\twasi+kuna+pi\thouse+PL+LOC",
        "nyanpi: 1 swap",
        "ñanpi\tñan+pi\troad+LOC",
        "T’anta: 0 swaps",
        "t'anta\tt'anta\tbread",
        "llamcani: 1 swap",
        "llamk'ani\tllamk'a+ni\twork+1SG",
      ]),
    }
  })
}

test "a swap replaces one whole letter, goes one way and doesn't chain" with scenarios {
  with_tool([("whole", whole)], () => {
    expect run_command("lookup whole purikjina cjaki qjari puric chaqi chaci") == CommandResult {
      exit_code: 1,
      stdout: lines([
        "purikjina: 2 swaps",
        "puriqhina\tpuriq+hina\twalker+LIKE",
        "cjaki: no reading",
        "  no root fits the start of the word",
        "qjari: no reading",
        "  no root fits the start of the word",
        "puric: no reading",
        "  no root fits the start of the word",
        "chaqi: no reading",
        "  no root fits the start of the word",
        "chaci: 1 swap",
        "chaki\tchaki\tfoot",
      ]),
    }
  })
}

test "a letter that a rule changed or inserted can be swapped, and the rules still hold"
    with scenarios {
  with_tool([("rules", changing)], () => {
    expect run_command("lookup rules yawarey purico puricamo purikumu") == CommandResult {
      exit_code: 1,
      stdout: lines([
        "yawarey: 1 swap",
        "yawariy\tyawar+y\tblood+MY",
        "purico: 2 swaps",
        "puriku\tpuri+kU\twalk+REFL",
        "puricamo: 2 swaps",
        "purikamu\tpuri+kU+mu\twalk+REFL+HITHER",
        "purikumu: no reading",
        "  nearest attempt: puri+kU+mu (walk+REFL+HITHER)",
        "  underlying  # p u r i + k U + m u #",
        "  written     # p u r i 0 k u 0 m u #",
        "                            ^",
        "  blocked by rule \"lowering\" (line 7): U:u has to be U:a here",
      ]),
    }
  })
}

test "a reading has its spelling with the fewest swaps, and of those the first" with scenarios {
  with_tool([("old", older)], () => {
    expect run_command("lookup old collque qullqy qollqi") == CommandResult {
      stdout: lines([
        "collque: 2 swaps",
        "qollqe\tqullqi\tmoney",
        "qullqy: 1 swap",
        "qullqe\tqullqi\tmoney",
        "qollqi: 0 swaps",
        "qollqi\tqullqi\tmoney",
      ]),
    }
  })
}

test "a letter may be left out, and still counts toward the limit" with scenarios {
  with_tool([("drop", drop)], () => {
    expect run_command("lookup drop ima imaina himahina --limit 9") == CommandResult {
      exit_code: 1,
      stdout: lines([
        "ima: 0 swaps",
        "ima\tima\twhat",
        "ima: 1 swap",
        "hima\thima\tedge",
        "imaina: 1 swap",
        "imahina\tima+hina\twhat+LIKE",
        "imaina: other readings are longer than the limit of 9, which --limit can raise",
        "himahina: every reading is longer than the limit of 9, which --limit can raise",
      ]),
    }
  })
}

test "a word with 31 swaps is answered" with scenarios {
  with_tool([("long", long)], () => {
    word = "ka".repeat(31)
    expect run_command("lookup long {word}") == CommandResult {
      stdout: lines([
        "{word}: 31 swaps",
        "qa{"k'a".repeat(30)}\tqa{"+k'a".repeat(30)}\troot{"+AGAIN".repeat(30)}",
      ]),
    }
  })
}

test "a word that nothing fits is told if swaps get further into it" with scenarios {
  with_tool([("bread", bread)], () => {
    expect run_command(
      "lookup bread",
      input: "llamka\nhuasicunapuni\nwasicunapuni\nwasipuni\nmisi\n",
    )
      == CommandResult {
        exit_code: 1,
        stdout: lines([
          "llamka: no reading",
          "  no root fits the start of the word",
          "  with swaps, got as far as llamk'a (work), but the word can't end there",
          "huasicunapuni: no reading",
          "  no root fits the start of the word",
          "  with swaps, got as far as wasi+kuna (house+PL), but nothing that may follow fits \"puni\"",
          "wasicunapuni: no reading",
          "  got as far as wasi (house), but nothing that may follow fits \"cunapuni\"",
          "  with swaps, got as far as wasi+kuna (house+PL), but nothing that may follow fits \"puni\"",
          "wasipuni: no reading",
          "  got as far as wasi (house), but nothing that may follow fits \"puni\"",
          "misi: no reading",
          "  no root fits the start of the word",
        ]),
      }
  })
}

test "of the parts that get equally far, those with the fewest swaps are shown" with scenarios {
  with_tool([("bread", bread)], () => {
    expect run_command("lookup bread tantacunaz").stdout.lines().last()
      == `  with swaps, got as far as tanta+kuna (gathering+PL), but nothing that may follow fits "z"`
  })
}

test "a rule that stops a word with swaps is blamed, and the limit doesn't matter" with scenarios {
  with_tool([("rules", changing)], () => {
    expect run_command("lookup rules puricomo --limit {each(0, 100)}") == CommandResult {
      exit_code: 1,
      stdout: lines([
        "puricomo: no reading",
        `  got as far as puri (walk), but nothing that may follow fits "como"`,
        `  with swaps, got as far as puri+kU (walk+REFL), but the rules allow nothing that fits "mo"`,
      ]),
    }
  })
}

test "a spelling over the limit gives way to one with more swaps, with no notice" with scenarios {
  with_tool([("either", either)], () => {
    expect run_command("lookup either hua --limit 4")
      == CommandResult { stdout: lines(["hua: 0 swaps", "hua\twa\troot"]) }
    expect run_command("lookup either hua --limit 3")
      == CommandResult { stdout: lines(["hua: 1 swap", "wa\twa\troot"]) }
  })
}

test "a way matches in capitals, whichever letter the alphabet makes of those" with scenarios {
  with_tool([("either", either)], () => {
    expect run_command("lookup either WI")
      == CommandResult { stdout: lines(["WI: 1 swap", "wa\twa\troot"]) }
    expect run_command("lookup either wi").exit_code == 1
  })
}
