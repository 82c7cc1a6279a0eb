// What `run` prints.
import server/scenarios { CommandResult, run_command, write_file }
import /src/config { Config, Prediction }
import /src/guess_model { Choices }
import /src/main { failure, with_tool }
import /src/printed { table_rows }
import /src/reference
import /src/report_model
import /src/rules { Rule }
import /src/setups { Hardware, Setup }
import ./layout { Report }

// Without the cache this takes 11 cycles. `full` takes 9: after 6 misses it has a trace of three
// turns of the loop, which hits once and is then partly used. `loops` gets one turn a cycle.
test "run prints the program's output, and then compares the rules" with scenarios {
  with_tool(() => {
    write_file("loop.asm", "li r1, 11\nagain: addi r1, r1, -1\nbne r1, r0, again\nout r1\nhalt")
    expected = """
      0
      The program halted after 25 instructions.
      The cache has 64 sets of 4 traces, each of up to 16 instructions and 3 branches.

      full    ends a trace only when it's full
      loops   ends a trace at a backward branch or jump

      rule     per cycle   gain    hit  partial   miss  held  duplicates  wasted  built  evicted  overwritten
      off           2.27  1.00x
      full *        2.78  1.22x  11.1%    11.1%  77.8%   8.1         5.8   71.2%      2        0            0
      loops *       2.08  0.92x  75.0%     0.0%  25.0%   4.8         1.8   37.9%      2        0            0

      per cycle: instructions supplied. held, duplicates: instructions in the cache, on average.
      * No other rule here is as good in both gain and duplicates, and better in one.

      Most copies in the cache at once, for 2 of 2 duplicated instructions:

      address  label    instruction         full  loops
      0x0004   again    addi r1, r1, -1        6      2
      0x0008   again+4  bne r1, r0, 0x0004     6      2

      """
    expect run_command("run loop.asm -r loops -r full") == CommandResult { stdout: expected }
  })
}

test "run reports on a program that faults or is stopped" with scenarios {
  with_tool(() => {
    write_file("empty", "")
    expect run_command("run empty --limit 9") == CommandResult {
      ..failure(1, "fault at 0x0000: 0x00000000 isn't an instruction"),
      stdout: "No instruction completed.\n",
    }

    write_file("zero.asm", "out r0\ndiv r1, r1, r0")
    faulted = run_command("run zero.asm --limit 9")
    expect faulted.stdout.starts_with("0\nThe program faulted after 1 instruction.\n")
    expect faulted.exit_code == 1
    expect faulted.stderr == "tracecache: fault at 0x0004: division by zero\n"

    stopped = run_command("run countdown.asm --limit 5")
    expect stopped.stdout.starts_with("3\n2\nThe program was stopped after 5 instructions.\n")
    expect stopped.exit_code == 0
  })
}

test "if no instruction completed, run says only that, and lists no locks" with scenarios {
  with_tool(() => {
    write_file("p.asm", ".word 0x101")
    expect run_command("run p.asm --lock 0") == CommandResult {
      ..failure(1, "fault at 0x0000: 0x00000101 isn't an instruction"),
      stdout: "No instruction completed.\n",
    }
  })
}

test "run counts overwritten traces, and lists rewritten code as the leftmost rule had it"
    with scenarios {
  with_tool(() => {
    source = """
      again: addi r1, r1, 1
      patch: li r2, 0
             andi r3, r1, 7
             bne r3, r0, again
             sb r1, patch + 2(r0)
             jmp again
      """
    write_file("p.asm", source)
    expected = Report {
      ending: "was stopped after 200 instructions",
      longest: "16 instructions and 4 branches",
      speeds: """
        rule     per cycle   gain    hit  partial   miss  held  duplicates  wasted  built  evicted  overwritten
        off           4.17  1.00x
        half          4.76  1.14x  28.6%     7.1%  64.3%   9.3         5.6   60.2%     11        0            9
        calls *       4.76  1.14x   7.1%     0.0%  92.9%   7.2         4.8   66.4%      6        0            5
        """,
      tables: """
        Most copies in the cache at once, for 2 of 4 duplicated instructions:

        address  label  instruction     half  calls
        0x0000   again  addi r1, r1, 1     4      4
        0x0004   patch  li r2, 8           4      4
        """,
    }

    expect run_command("run p.asm -r half -r calls --branches 4 --limit 200 --top 2")
      == expected.printed()
  })
}

// The options that ask for this setup.
fn options_for(setup: Setup) -> Text {
  Config { sets, ways, width, branches, locks, limit } = setup.config
  Prediction { predictor, penalty, counters, history, returns } = setup.prediction
  var options = "--sets {sets} --ways {ways} --width {width} --branches {branches}"
    + " --predictor {predictor.name} --penalty {penalty} --counters {counters}"
    + " --history {history} --returns {returns}"
  for lock in locks { options.add(" --lock {lock.address}") }
  if limit is some(most) { options.add(" --limit {most}") }
  if setup.rule is some(rule) { options.add(" -r {rule.name}") }
  options
}

type Top = Int where 1 <= it <= 12

test "run prints the slow model's figures for the sizes and predictor that it's given" (
  seed: u64,
  hardware: Hardware,
  top: Top,
  rule: Rule,
  choices: Choices,
  lock_seed: u64?,
) with scenarios {
  (image, prediction) = (reference.random_program(seed), choices.settings())
  unlocked = Setup { image, config: hardware.config(), rule, prediction }
  setup = if lock_seed is some(chosen) { unlocked.with_random_locks(chosen) } else { unlocked }
  (model, uncached) = (setup.model(), Setup { ..setup, rule: none }.model())
  with_tool(() => {
    write_file("random", image)
    stdout = run_command("run random {options_for(setup)} --top {top}").stdout

    speeds = table_rows(stdout, "rule ")
    expect speeds[0][0] == "off"
    expect speeds.map(row => copy row[1..]) == [
      copy report_model.speed_figures(uncached, uncached)[..2],
      report_model.speed_figures(model, uncached),
    ]

    // A program's bytes have no labels, so these rows have no cell for one.
    expect table_rows(stdout, "Most copies").map(row => (row[0], row[2]))
      == report_model.most_copies(model, top)

    guesses = report_model.guesses(setup.execution().completed, prediction, top)
    expect stdout.contains(guesses.line) == (prediction.predictor is not :perfect)
    expect stdout.contains("Most wrong guesses") == not guesses.rows.is_empty()
    expect table_rows(stdout, guesses.title) == guesses.rows
  })
}
