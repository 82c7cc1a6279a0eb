import ./assembler
import ./comparison
import ./config { Config, Prediction }

fn table_for(source: Str, top: Positive) -> Text {
  program = assembler.assemble(source)
  results = comparison.compare(
    program.image,
    Config { limit: 200 },
    Prediction {},
    [:full, :loops],
    _ => {},
  )
  copies_table(results.trials, program.labels, top)
}

// `full` unrolls the first loop three times in each of two traces, and the second, which has no
// conditional branch, far more.
const two_loops = """
          li   r1, 11
  first:  addi r1, r1, -1
          bne  r1, r0, first
  second: addi r2, r2, 1
          jmp  second
  """

test "the instructions with the most copies are listed in the program's order" {
  expect table_for(two_loops, 3) == """
    Most copies in the cache at once, for 3 of 4 duplicated instructions:

    address  label     instruction      full  loops
    0x0004   first     addi r1, r1, -1     8      2
    0x000c   second    addi r2, r2, 1     14      1
    0x0010   second+4  jmp 0x000c         14      1

    """
}

test "a rule that never stored an instruction shows no copies of it" {
  // This halts before `full` has the three branches that would end its first trace.
  source = "li r1, 2\nagain: addi r1, r1, -1\nbne r1, r0, again\nhalt"
  expect table_for(source, 1) == """
    Most copies in the cache at once, for 1 of 2 duplicated instructions:

    address  label  instruction      full  loops
    0x0004   again  addi r1, r1, -1     0      2

    """
}

expect table_for("halt", 3) == "No instruction was in the cache more than once.\n"
