// Runs simi on a grammar in which a noun may follow a noun. test/compounds.sh has the large ones.
import server/scenarios { CommandResult, run_command }
import ./tool { lines, with_tool }

const compound = """
  letters a i u k m n p r s t w y
  set Vowel = a i u
  start Noun
  class Noun -> Noun Case
    wasi  house
    uma   head
    yaku  water
  optional class Case -> end
    pi    LOC
    manta ABL
  rule hiatus
    Vowel:0 <=> _ + Vowel
  """

test "the compounds within the limit are listed, and the others are reported" with scenarios {
  with_tool([("compound", compound)], () => {
    expect run_command("generate compound *+* --limit 9") == CommandResult {
      stdout: lines([
        "wasuma\twasi+uma\thouse+head",
        "wasipi\twasi+pi\thouse+LOC",
        "umawasi\tuma+wasi\thead+house",
        "umuma\tuma+uma\thead+head",
        "umayaku\tuma+yaku\thead+water",
        "umapi\tuma+pi\thead+LOC",
        "yakuma\tyaku+uma\twater+head",
        "yakupi\tyaku+pi\twater+LOC",
        "*+*: other readings are longer than the limit of 9, which --limit can raise",
      ]),
    }
  })
}

test "a compound with no reading is explained with its own roots" with scenarios {
  with_tool([("compound", compound)], () => {
    expect run_command("analyze compound yakuwasimantakama wasiumapi") == CommandResult {
      exit_code: 1,
      stdout: lines([
        "yakuwasimantakama: no reading",
        "  got as far as yaku+wasi+manta (water+house+ABL), but nothing that may follow fits \"kama\"",
        "wasiumapi: no reading",
        "  nearest attempt: wasi+uma+pi (house+head+LOC)",
        "  underlying  # w a s i + u m a + p i #",
        "  written     # w a s i 0 u m a 0 p i #",
        "                      ^",
        "  blocked by rule \"hiatus\" (line 11): i:i has to be i:0 here",
      ]),
    }
  })
}
