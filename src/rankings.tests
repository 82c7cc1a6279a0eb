import ./assembler
import ./comparison
import ./config { Config, Prediction }
import ./printed { table_rows }

fn table_for(source: Str, top: Positive) -> Text {
  program = assembler.assemble(source)
  results = comparison.compare(
    program.image,
    Config { limit: 200 },
    Prediction {},
    [:full, :loops],
    _ => {},
  )
  copies_table(results.trials, program.labels, top)
}

// `full` unrolls the first loop three times in each of two traces, and the second, which has no
// conditional branch, far more.
const two_loops = """
          li   r1, 11
  first:  addi r1, r1, -1
          bne  r1, r0, first
  second: addi r2, r2, 1
          jmp  second
  """

test "the instructions with the most copies are listed in the program's order" {
  expect table_for(two_loops, 3) == """
    Most copies in the cache at once, for 3 of 4 duplicated instructions:

    address  label     instruction      full  loops
    0x0004   first     addi r1, r1, -1     8      2
    0x000c   second    addi r2, r2, 1     14      1
    0x0010   second+4  jmp 0x000c         14      1

    """
}

test "a rule that never stored an instruction shows no copies of it" {
  // This halts before `full` has the three branches that would end its first trace.
  source = "li r1, 2\nagain: addi r1, r1, -1\nbne r1, r0, again\nhalt"
  expect table_for(source, 1) == """
    Most copies in the cache at once, for 1 of 2 duplicated instructions:

    address  label  instruction      full  loops
    0x0004   again  addi r1, r1, -1     0      2

    """
}

test "of rules that tie for the most copies of rewritten code, the leftmost gives the instruction" {
  source = """
    again: addi r1, r1, 1
    patch: li   r2, 0
           andi r3, r1, 7
           bne  r3, r0, again
           sb   r1, patch + 2(r0)
           jmp  again
    """
  (image, config) = (assembler.assemble(source).image, Config { branches: 4, limit: 200 })
  trials = comparison.compare(image, config, Prediction {}, [:half, :calls], _ => {}).trials

  // `calls` had its four copies first, before the code was rewritten.
  expect copies_table(trials[1..], Map(), 2).contains("li r2, 0")
  expect table_rows(copies_table(trials, Map(), 2), "Most")[1] == ["0x0004", "li r2, 8", "4", "4"]
}

expect table_for("halt", 3) == "No instruction was in the cache more than once.\n"

test "an address is named by the last label before it" {
  labels: Map<Text, Int> = Map.of_pairs([("a", 4), ("b", 4), ("c", 16)])
  expect [0, 4, 12, 16].map(at => label_for(u16(at), labels)) == ["", "b", "b+8", "c"]
}
