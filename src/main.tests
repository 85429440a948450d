// These tests run the real main on a simulated machine.
import server/scenarios { CommandResult, run_command }
import ./samples
import ./tool { lines, with_tool }

const tiny = "letters a k\nstart Root\nclass Root -> end\n  ka be\n"

const awkward = """
  letters a n nn ñ Q q’ ' -
  start Root
  class Root -> end
    anña  accent
    Qaq’' marks
    -a    dash
    0     silence
  """

const long = """
  letters a i k m n p r s u w
  abstract U
  pairs U:u
    U:a
  start Noun
    Verb
  class Noun -> end
    wasi house
  class Verb -> end
    purikU stroll
  """

const accents = """
  letters a i n n\u{303} w
  start Root
  class Root -> end
    n\u{303}awi ojo pequen\u{303}o
  """

fn with_entry(entry: Str) -> Text {
  """
    letters a c e i s w
    start Noun
    class Noun -> Number
      {entry}
    optional class Number -> end
      s PL
    """
}

fn with_context(context: Str) -> Text {
  """
    letters a i k s t
    pairs a:0
    rule t softens
      t:s <=> {context} _
    start Root
    class Root -> Person // the only roots
      kiat see
    class Person -> end
      ki 1->2 // I to you
    """
}

test "check sums up a good grammar" with scenarios {
  with_tool([("tiny", tiny)], () => {
    expect run_command("check tiny")
      == CommandResult { stdout: "2 letters, 1 root or suffix, 0 rules\n" }
  })
}

test "check gives exit code 1 for a warning" with scenarios {
  with_tool([("odd", "letters a\nstart end\n")], () => {
    expect run_command("check odd") == CommandResult {
      exit_code: 1,
      stdout: lines([
        "odd:1: warning: a word can skip every class, and have no parts",
        "1 letter, 0 roots and suffixes, 0 rules",
      ]),
    }
  })
}

test "a grammar that can't be used gives exit code 2" with scenarios {
  with_tool([("bad", "letters a k\nstart Root\nclass Root -> end\n  ki be\n")], () => {
    expect run_command("check bad") == CommandResult {
      exit_code: 2,
      stderr: "simi: bad:4: in `ki`, no declared letter begins `i`\n",
    }

    expect run_command("check missing")
      == CommandResult { exit_code: 2, stderr: "simi: missing: no such file or folder\n" }
    expect run_command("check").exit_code == 2
  })
}

test "a slip in a gloss is refused, with its line and how to write it" with scenarios {
  (arrow, note) = (with_entry("ice frozen ->end"), with_entry("wasi house// note"))
  with_tool([("arrow", arrow), ("note", note)], () => {
    expect run_command("analyze arrow ices") == CommandResult {
      exit_code: 2,
      stderr: "simi: arrow:4: the gloss has an arrow in `->end`. Write a space on each side of `->`\n",
    }

    expect run_command("check note") == CommandResult {
      exit_code: 2,
      stderr: "simi: note:4: a gloss can't have //. To begin a comment, write a space before it\n",
    }
  })
}

test "a colon that touches a group is refused, and one after a space isn't" with scenarios {
  with_tool([("group", with_context("[a | i]:0")), ("spaced", with_context("[a | i] :0"))], () => {
    expect run_command("check group") == CommandResult {
      exit_code: 2,
      stderr: "simi: group:4: a colon can't join a group. Name a set, as in `Vowel:0`, or for two "
        + "pairs in a row, write a space between the colon and the bracket\n",
    }

    expect run_command(`generate spaced "see+1->2"`)
      == CommandResult { stdout: "kiatki\tkiat+ki\tsee+1->2\nkiski\tkiat+ki\tsee+1->2\n" }
  })
}

const slip = """
  letters a k u
  abstract U
  pairs U:u
  typed k = c
  typed U = o
  start Root
  class Root -> end
    akU  root
  """

test "a mistake in a typed declaration gives exit code 2" with scenarios {
  with_tool([("slip", slip)], () => {
    expect run_command(each("check slip", "lookup slip aku")) == CommandResult {
      exit_code: 2,
      stderr: "simi: slip:5: `U` isn't from `letters`, so it's never typed\n",
    }
  })
}

test "analyze finds a root under many suffixes, and gives every reading" with scenarios {
  with_tool([("quechua", samples.quechua)], () => {
    expect run_command("analyze quechua yachachikamuchkarqankichikraqsi wasin Qollqeyoq")
      == CommandResult {
        stdout: lines([
          "yachachikamuchkarqankichikraqsi\tyacha+chi+kU+mu+chka+rqa+nkichik+raq+sI"
            + "\tknow+CAUS+REFL+HITHER+PROG+PST+2PL+STILL+HEARSAY",
          "wasin\twasi+NIn\thouse+3.POSS",
          "wasin\twasi+MI\thouse+WITNESS",
          "Qollqeyoq\tqullqi+yuq\tmoney+HAVING",
        ]),
      }
  })
}

test "start classes and pairs may be on the lines below their keyword" with scenarios {
  with_tool([("long", long)], () => {
    expect run_command("analyze long wasi puriku purika") == CommandResult {
      stdout: lines(["wasi\twasi\thouse", "puriku\tpurikU\tstroll", "purika\tpurikU\tstroll"]),
    }
  })
}

test "analyze reads lines, and goes on after a word with no reading" with scenarios {
  with_tool([("tiny", tiny)], () => {
    expect run_command("analyze tiny", input: concat(["a\tb\r\n\n", [0xff], "\n ka "]))
      == CommandResult {
        exit_code: 1,
        stdout: lines([
          "a\u{fffd}b: no reading",
          "  no root fits the start of the word",
          "\u{fffd}: no reading",
          "  no root fits the start of the word",
          "ka\tka\tbe",
        ]),
      }
  })
}

test "analyze says when the limit hides readings" with scenarios {
  with_tool([("endless", samples.endless), ("tiny", tiny)], () => {
    expect run_command("analyze endless a --limit 3") == CommandResult {
      stdout: lines([
        "a\ta\troot",
        "a\ta+0\troot+AGAIN",
        "a: other readings are longer than the limit of 3, which --limit can raise",
      ]),
    }

    expect run_command("analyze tiny ka --limit 2") == CommandResult {
      exit_code: 1,
      stdout: "ka: every reading is longer than the limit of 2, which --limit can raise\n",
    }

    expect run_command("analyze tiny ka --limit=-1").exit_code == 2
  })
}

test "generate has the same limit, and one argument that fails gives exit code 1" with scenarios {
  with_tool([("long", long)], () => {
    hidden = "every reading is longer than the limit of 5, which --limit can raise"
    expect run_command("generate long house stroll --limit 5")
      == CommandResult { exit_code: 1, stdout: lines(["wasi\twasi\thouse", "stroll: {hidden}"]) }
    expect run_command("analyze long puriku wasi --limit 5")
      == CommandResult { exit_code: 1, stdout: lines(["puriku: {hidden}", "wasi\twasi\thouse"]) }
  })
}

// The root counts for 2, and each silent suffix for 1.
test "both directions stop at the same length, whether it's raised or not" with scenarios {
  (option, limit) = each(("--limit 4", 4), ("", 100), ("--limit 120", 120))
  with_tool([("endless", samples.endless)], () => {
    request = "root" + "+AGAIN".repeat(limit - 2)
    longest = "a\ta{"+0".repeat(limit - 2)}\t{request}"
    expect run_command("generate endless {request} {option}").stdout.lines()[0] == longest
    expect run_command("generate endless {request}+AGAIN {option}").exit_code == 1
    analyzed = run_command("analyze endless a {option}").stdout.lines()
    expect analyzed.has(longest) and not analyzed.any(line => line.ends_with("{request}+AGAIN"))
  })
}

test "every line that generate prints, analyze prints for the same word" with scenarios {
  with_tool([("quechua", samples.quechua)], () => {
    generated = run_command("generate quechua", input: "qullqi+*+*\npuri+*+*+*\n*+3.POSS\n")
    expect generated.exit_code == 0 and generated.stdout.lines().size > 2000
    expect generated.stdout.contains("puriqhinachu\tpuri+q+hina+chu\twalk+AGENT+LIKE+QUESTION\n")
    words = generated.stdout.lines().map(line => line.cut('\t').0).join("\n")
    analyzed = run_command("analyze quechua", input: words)
    expect analyzed.exit_code == 0
    expect Set.of(analyzed.stdout.lines()).has_all(Set.of(generated.stdout.lines()))
  })
}

test "words that are awkward to type come back through the command line" with scenarios {
  with_tool([("awkward", awkward)], () => {
    found = CommandResult {
      stdout: lines(["anña\tanña\taccent", "Qaq’'\tQaq’'\tmarks", "-a\t-a\tdash"]),
    }

    expect run_command("generate awkward accent marks dash") == found
    expect run_command("analyze awkward", input: "anña\nQaq’'\n-a\n") == found
    expect run_command("analyze awkward -- -a") == CommandResult { stdout: "-a\t-a\tdash\n" }

    silent = CommandResult { stdout: "\t0\tsilence\n" }
    expect run_command("generate awkward silence") == silent
    expect run_command(`analyze awkward ""`) == silent
  })
}

test "generate finds names that the grammar's file has with combining marks" with scenarios {
  with_tool([("accents", accents)], () => {
    found = CommandResult { stdout: "ñawi\tñawi\tojo pequeño\n".repeat(2) }
    expect run_command(`generate accents ñawi "ojo pequeño"`) == found
    expect run_command("generate accents", input: "n\u{303}awi\nojo pequen\u{303}o\n") == found
  })
}
