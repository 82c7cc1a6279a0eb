// What `log` and `run` show of a predictor's guesses.
import server/scenarios { CommandResult, run_command, write_file }
import /src/config { PredictorKind }
import /src/main { failure, with_tool }
import ./layout { Report }

test "log numbers the lost cycles too" with scenarios {
  with_tool(() => {
    write_file("p.asm", "li r1, 2\nloop: addi r1, r1, -1\nbne r1, r0, loop\nout r1\nhalt")
    expected = """
      0x0000  li r1, 2
      0x0004  addi r1, r1, -1
      0x0008  bne r1, r0, 0x0004
      ------  cycle 1: miss
      0x0004  addi r1, r1, -1
      0x0008  bne r1, r0, 0x0004
      ------  cycle 2: miss, then 3 lost
      0x000c  out r1  ; 0
      0x0010  halt
      ------  cycle 6: miss

      """
    expect run_command("log p.asm --cycles --predictor static --penalty 3")
      == CommandResult { stdout: expected }
  })
}

test "log shows a trace that's cut short by a wrong guess" with scenarios {
  with_tool(() => {
    write_file("p.asm", "li r1, 8\nloop: addi r1, r1, -1\nbne r1, r0, loop\nout r1\nhalt")
    expected = """
      0x0000  li r1, 8
      0x0004  addi r1, r1, -1
      0x0008  bne r1, r0, 0x0004
      ------  cycle 1: miss, then 10 lost
      0x0004  addi r1, r1, -1
      0x0008  bne r1, r0, 0x0004
      ------  cycle 12: miss
      0x0004  addi r1, r1, -1
      0x0008  bne r1, r0, 0x0004
      ------  cycle 13: miss
      0x0004  addi r1, r1, -1
      0x0008  bne r1, r0, 0x0004
      ------  cycle 14: miss
      0x0004  addi r1, r1, -1
      0x0008  bne r1, r0, 0x0004
      ------  cycle 15: miss
      0x0004  addi r1, r1, -1
      0x0008  bne r1, r0, 0x0004
      ------  cycle 16: miss
      0x0004  addi r1, r1, -1
      0x0008  bne r1, r0, 0x0004
      0x0004  addi r1, r1, -1
      0x0008  bne r1, r0, 0x0004
      ------  cycle 17: partial, then 10 lost
      0x000c  out r1  ; 0
      0x0010  halt
      ------  cycle 28: miss

      """
    expect run_command("log p.asm -r full --cycles --predictor bimodal")
      == CommandResult { stdout: expected }
  })
}

test "log marks a wrong guess that costs nothing, and doesn't guess a fault" with scenarios {
  with_tool(() => {
    write_file("p.asm", "beq r0, r0, next\nnext: li r15, 12\nret\nli r15, 2\nret")
    expected = """
      0x0000  beq r0, r0, 0x0004
      0x0004  li r15, 12
      0x0008  ret
      ------  cycle 1: miss, then 0 lost
      0x000c  li r15, 2
      ------  cycle 2: miss

      """
    expect run_command("log p.asm -r full --cycles --predictor static --penalty 0")
      == CommandResult {
        ..failure(1, "fault at 0x0010: the address 0x0002 isn't a multiple of 4"),
        stdout: expected,
      }
  })
}

test "a predictor changes nothing that log lists, at either end of its options' ranges"
    with scenarios {
  with_tool(() => {
    expected = run_command("log countdown.asm")
    for predictor in PredictorKind.all {
      command = "log countdown.asm -r loops --predictor {predictor.name}"
      expect run_command("{command} --penalty 0 --counters 1 --history 0 --returns 0") == expected
      expect run_command("{command} --penalty 1000 --counters 65536 --history 16 --returns 1000")
        == expected
    }
  })
}

const odd_or_even = """
  li r1, 200
  loop: andi r2, r1, 1
  beq r2, r0, even
  addi r3, r3, 1
  even: addi r1, r1, -1
  bne r1, r0, loop
  out r3
  halt
  """

test "the perfect predictor loses nothing, and isn't mentioned" with scenarios {
  with_tool(() => {
    write_file("p.asm", odd_or_even)
    expected = Report {
      output: "100\n",
      ending: "halted after 903 instructions",
      speeds: """
        rule     per cycle   gain    hit  partial  miss  held  duplicates  wasted  built  evicted  overwritten
        off           3.01  1.00x
        full *        6.45  2.14x  92.1%     1.4%  6.4%  32.0        26.2   81.7%      5        0            0
        loops *       4.45  1.48x  97.0%     0.5%  2.5%  13.8         7.9   56.9%      3        0            0
        """,
      tables: """
        Most copies in the cache at once, for 2 of 5 duplicated instructions:

        address  label   instruction         full  loops
        0x0004   loop    andi r2, r1, 1         8      3
        0x0008   loop+4  beq r2, r0, 0x0010     8      3
        """,
    }

    expect run_command("run p.asm -r full -r loops --predictor perfect --penalty 50 --top 2")
      == expected.printed()
  })
}

test "run charges for wrong guesses, and lists where they were" with scenarios {
  with_tool(() => {
    write_file("p.asm", odd_or_even)
    expected = Report {
      output: "100\n",
      ending: "halted after 903 instructions",
      notes: ["The gshare predictor got 7 of 400 guesses wrong, which lost 70 cycles."],
      speeds: """
        rule     per cycle   gain    hit  partial  miss  held  duplicates  wasted  built  evicted  overwritten
        off           2.43  1.00x
        full *        4.30  1.77x  92.1%     1.4%  6.4%  32.0        26.2   81.7%      5        0            0
        loops *       3.30  1.35x  96.6%     1.0%  2.5%  15.8         9.8   62.1%      4        0            0
        """,
      tables: """
        Most copies in the cache at once, for 2 of 5 duplicated instructions:

        address  label   instruction         full  loops
        0x0004   loop    andi r2, r1, 1         8      3
        0x0008   loop+4  beq r2, r0, 0x0010     8      3

        Most wrong guesses, for 2 of 2 mispredicted instructions:

        address  label   instruction         guesses  wrong
        0x0008   loop+4  beq r2, r0, 0x0010      200      2
        0x0014   even+4  bne r1, r0, 0x0004      200      5
        """,
    }

    expect run_command(
      "run p.asm -r full -r loops --predictor gshare --history 4 --counters 16 --top 2"
    ) == expected.printed()
  })
}

test "run lists the instructions with the most wrong guesses, of any kind" with scenarios {
  with_tool(() => {
    source = """
      li r1, 5
      call down
      li r3, 3
      li r4, back
      hop: jr r4
      back: addi r3, r3, -1
      bne r3, r0, hop
      halt
      down: beq r1, r0, leave
      addi r14, r14, -4
      sw r15, 0(r14)
      addi r1, r1, -1
      call down
      lw r15, 0(r14)
      addi r14, r14, 4
      leave: ret
      """
    write_file("p.asm", source)
    expected = Report {
      ending: "halted after 56 instructions",
      notes: ["The bimodal predictor got 8 of 18 guesses wrong, which lost 40 cycles."],
      speeds: """
        rule     per cycle   gain    hit  partial   miss  held  duplicates  wasted  built  evicted  overwritten
        off           0.97  1.00x
        calls *       0.97  1.00x  44.4%     5.6%  50.0%  10.4         0.8    8.0%      7        0            0
        """,
      tables: """
        Most copies in the cache at once, for 2 of 2 duplicated instructions:

        address  label  instruction  calls
        0x0010   hop    jr r4            3
        0x003c   leave  ret              2

        Most wrong guesses, for 2 of 4 mispredicted instructions:

        address  label   instruction         guesses  wrong
        0x0018   back+4  bne r3, r0, 0x0010        3      2
        0x003c   leave   ret                       6      4
        """,
    }

    expect run_command("run p.asm -r calls --predictor bimodal --returns 2 --penalty 5 --top 2")
      == expected.printed()
  })
}

test "rewritten code is listed as it was at its last wrong guess" with scenarios {
  with_tool(() => {
    source = """
      li r1, 6
      lw r2, other(r0)
      loop: addi r1, r1, -1
      test: bne r1, r0, loop
      sw r2, test(r0)
      li r1, 5
      jmp loop
      other: blt r0, r1, loop
      """
    write_file("p.asm", source)
    expected = Report {
      ending: "was stopped after 27 instructions",
      notes: ["The bimodal predictor got 3 of 11 guesses wrong, which lost 30 cycles."],
      speeds: """
        rule     per cycle   gain    hit  partial   miss  held  duplicates  wasted  built  evicted  overwritten
        off           0.64  1.00x
        loops *       0.64  1.00x  66.7%     0.0%  33.3%   5.2         0.8   16.1%      4        0            2
        """,
      tables: """
        Most copies in the cache at once, for 2 of 2 duplicated instructions:

        address  label  instruction         loops
        0x0008   loop   addi r1, r1, -1         2
        0x000c   test   bne r1, r0, 0x0008      2

        Most wrong guesses, for 1 of 1 mispredicted instruction:

        address  label  instruction         guesses  wrong
        0x000c   test   blt r0, r1, 0x0008       11      3
        """,
    }

    expect run_command("run p.asm -r loops --predictor bimodal --limit 27") == expected.printed()
  })
}

test "a later right guess doesn't change the instruction that's listed" with scenarios {
  with_tool(() => {
    source = """
      test:  bne r0, r0, test
             lw  r1, other(r0)
             sw  r1, test(r0)
             jmp test
      other: beq r0, r0, 4
      """
    write_file("p.asm", source)
    expected = """

      No instruction was in the cache more than once.

      Most wrong guesses, for 1 of 1 mispredicted instruction:

      address  label  instruction         guesses  wrong
      0x0000   test   bne r0, r0, 0x0000        2      1

      """
    expect run_command("run p.asm --predictor static --limit 5").stdout.ends_with(expected)
  })
}
