// How far a word with no reading is followed, in scripts whose characters join up on the screen.
import server/scenarios { CommandResult, run_command }
import ./main

const joined = """
  letters a i u k n p s w ک ت ا ب ه \u{200c} स त् व \u{1100} \u{1161} \u{11af}
  typed w = hu
  start Root
  class Root -> Number
    wasi  house
    کتاب  book
    सत्  being
    가  go
  optional class Number -> end
    kuna  PL
  """

fn with_tool(scene: fn()) {
  files: List<(Str, [u8])> = [("joined", joined)]
  scenarios.run(main.main, autostart: false, files: files, scene)
}

fn lines(all: [Str]) -> Text { all.join("\n") + "\n" }

test "a part is found though it's displayed as one with what follows" with scenarios {
  with_tool(() => {
    words = "wasi\u{200c}kuna wasikuna\u{200c}pi کتاب\u{200c}ها सत्व 갈 wasíkuna"
    expect run_command("analyze joined {words}") == CommandResult {
      exit_code: 1,
      stdout: lines([
        "wasi\u{200c}kuna: no reading",
        "  got as far as wasi (house), but nothing that may follow fits \"\u{200c}kuna\"",
        "wasikuna\u{200c}pi: no reading",
        "  got as far as wasi+kuna (house+PL), but nothing that may follow fits \"\u{200c}pi\"",
        "کتاب\u{200c}ها: no reading",
        "  got as far as کتاب (book), but nothing that may follow fits \"\u{200c}ها\"",
        "सत्व: no reading",
        "  got as far as सत् (being), but nothing that may follow fits \"व\"",
        "갈: no reading",
        "  got as far as 가 (go), but nothing that may follow fits \"\u{11af}\"",
        "wasíkuna: no reading",
        "  no root fits the start of the word",
      ]),
    }
  })
}

test "swaps get up to a non-joiner too" with scenarios {
  with_tool(() => {
    expect run_command("lookup joined huasi\u{200c}kuna") == CommandResult {
      exit_code: 1,
      stdout: lines([
        "huasi\u{200c}kuna: no reading",
        "  no root fits the start of the word",
        "  with swaps, got as far as wasi (house), but nothing that may follow fits \"\u{200c}kuna\"",
      ]),
    }
  })
}
