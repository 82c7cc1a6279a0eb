// What `log` and `run` show of locked traces.
import server/scenarios { CommandResult, run_command, write_file }
import /src/main { with_tool }
import ./layout { Report }

// Three blocks take turns, so a smaller cache never hits unless one is locked.
const three_blocks = """
  li r1, 4
  a: addi r1, r1, -1
  jmp b
  c: bne r1, r0, a
  halt
  b: addi r2, r2, 1
  jmp c
  """

test "log shows a locked trace that hits while the others replace each other" with scenarios {
  with_tool(() => {
    write_file("p.asm", three_blocks)
    expected = """
      0x0000  li r1, 4
      0x0004  addi r1, r1, -1
      0x0008  jmp 0x0014
      ------  cycle 1: miss
      0x0014  addi r2, r2, 1
      0x0018  jmp 0x000c
      ------  cycle 2: miss
      0x000c  bne r1, r0, 0x0004
      ------  cycle 3: miss
      0x0004  addi r1, r1, -1
      0x0008  jmp 0x0014
      ------  cycle 4: miss
      0x0014  addi r2, r2, 1
      0x0018  jmp 0x000c
      ------  cycle 5: miss
      0x000c  bne r1, r0, 0x0004
      ------  cycle 6: miss
      0x0004  addi r1, r1, -1
      0x0008  jmp 0x0014
      ------  cycle 7: hit
      0x0014  addi r2, r2, 1
      0x0018  jmp 0x000c
      ------  cycle 8: miss
      0x000c  bne r1, r0, 0x0004
      ------  cycle 9: miss
      0x0004  addi r1, r1, -1
      0x0008  jmp 0x0014
      ------  cycle 10: hit
      0x0014  addi r2, r2, 1
      0x0018  jmp 0x000c
      ------  cycle 11: miss
      0x000c  bne r1, r0, 0x0004
      0x0010  halt
      ------  cycle 12: miss

      """
    expect run_command("log p.asm -r blocks --cycles --sets 1 --ways 2 --lock 0x0004")
      == CommandResult { stdout: expected }
  })
}

test "a lock has no effect with the cache off" with scenarios {
  with_tool(() => {
    expect run_command("log countdown.asm --cycles --lock 0 --lock 4")
      == run_command("log countdown.asm --cycles")
  })
}

test "a write removes a locked trace, so the new instruction is the one that runs" with scenarios {
  with_tool(() => {
    source = """
             jmp  again
             halt
      again: li   r2, 0
             out  r2
             jmp  patch
             halt
      patch: addi r2, r2, 1
             sb   r2, again + 2(r0)
             jmp  again
      """
    write_file("p.asm", source)
    locked = run_command("log p.asm --limit 19 -r blocks --lock 8")
    expect locked == run_command("log p.asm --limit 19")
    expect locked.stdout.contains("0x0008  li r2, 2\n0x000c  out r2  ; 2\n")
  })
}

test "run counts a locked trace as overwritten, and locks the next from its address"
    with scenarios {
  with_tool(() => {
    source = """
             li   r2, 3
      outer: li   r1, 3
      inner: addi r3, r3, 1
             addi r1, r1, -1
             bne  r1, r0, inner
             out  r3
             sb   r2, inner + 2(r0)
             addi r2, r2, -1
             bne  r2, r0, outer
             halt
      """
    write_file("p.asm", source)
    expected = Report {
      output: "3\n12\n18\n",
      ending: "halted after 44 instructions",
      cache: "1 set of 1 trace",
      notes: ["Traces are locked at 0x0008."],
      speeds: """
        rule      per cycle   gain    hit  partial   miss  held  duplicates  wasted  built  evicted  overwritten
        off            4.89  1.00x
        blocks *       3.67  0.75x  25.0%     0.0%  75.0%   3.6         0.0    0.0%      9        5            3
        """,
    }

    expect run_command("run p.asm -r blocks --sets 1 --ways 1 --lock 8") == expected.printed()
  })
}

test "run doesn't count a trace that's dropped" with scenarios {
  with_tool(() => {
    write_file("p.asm", three_blocks)
    expected = Report {
      ending: "halted after 22 instructions",
      cache: "1 set of 1 trace",
      notes: ["Traces are locked at 0x0014."],
      speeds: """
        rule      per cycle   gain    hit  partial   miss  held  duplicates  wasted  built  evicted  overwritten
        off            1.83  1.00x
        blocks *       1.83  1.00x  25.0%     0.0%  75.0%   2.1         0.0    0.0%      2        1            0
        """,
    }

    expect run_command("run p.asm -r blocks --sets 1 --ways 1 --lock 20") == expected.printed()
  })
}

test "a lock where no trace starts is listed, and locks nothing" with scenarios {
  with_tool(() => {
    write_file("p.asm", three_blocks)
    expected = Report {
      ending: "halted after 22 instructions",
      cache: "1 set of 2 traces",
      notes: ["Traces are locked at 0x0018, 0xfffc."],
      speeds: """
        rule      per cycle   gain   hit  partial    miss  held  duplicates  wasted  built  evicted  overwritten
        off            1.83  1.00x
        blocks *       1.83  1.00x  0.0%     0.0%  100.0%   3.4         0.0    0.0%     12       10            0
        """,
    }

    expect run_command("run p.asm -r blocks --sets 1 --ways 2 --lock 0x18 --lock 0xfffc")
      == expected.printed()
  })
}

test "a lock covers every path from its address" with scenarios {
  with_tool(() => {
    source = """
      li r4, 3
      again: li r1, 6
      top: andi r2, r1, 1
      beq r2, r0, even
      addi r3, r3, 5
      even: addi r1, r1, -1
      bne r1, r0, top
      sw r3, 256(r0)
      addi r4, r4, -1
      bne r4, r0, again
      out r3
      halt
      """
    write_file("p.asm", source)
    expected = Report {
      output: "45\n",
      ending: "halted after 96 instructions",
      cache: "1 set of 2 traces",
      notes: ["Traces are locked at 0x0008."],
      speeds: """
        rule     per cycle   gain    hit  partial   miss  held  duplicates  wasted  built  evicted  overwritten
        off           3.43  1.00x
        loops *       3.84  1.12x  52.0%     4.0%  44.0%   8.7         3.7   42.4%      3        1            0
        """,
      tables: """
        Most copies in the cache at once, for 3 of 4 duplicated instructions:

        address  label  instruction         loops
        0x0008   top    andi r2, r1, 1          2
        0x000c   top+4  beq r2, r0, 0x0014      2
        0x0014   even   addi r1, r1, -1         2
        """,
    }

    expect run_command("run p.asm -r loops --sets 1 --ways 2 --top 3 --lock 0x0008")
      == expected.printed()
  })
}

test "run lists each lock once, in rising order, before the predictor" with scenarios {
  with_tool(() => {
    source = """
      li r1, 12
      top: andi r2, r1, 1
      beq r2, r0, even
      addi r3, r3, 5
      even: add r3, r3, r1
      addi r1, r1, -1
      bne r1, r0, top
      out r3
      halt
      """
    write_file("p.asm", source)
    expected = Report {
      output: "108\n",
      ending: "halted after 69 instructions",
      cache: "1 set of 1 trace",
      notes: [
        "Traces are locked at 0x0004, 0x0014.",
        "The static predictor got 7 of 24 guesses wrong, which lost 14 cycles.",
      ],
      speeds: """
        rule     per cycle   gain    hit  partial   miss  held  duplicates  wasted  built  evicted  overwritten
        off           2.09  1.00x
        full          1.86  0.89x   0.0%    34.8%  65.2%   6.5         1.8   28.0%      2        1            0
        loops *       2.09  1.00x  26.3%    26.3%  47.4%   5.7         0.0    0.0%      2        1            0
        """,
      tables: """
        Most copies in the cache at once, for 2 of 2 duplicated instructions:

        address  label  instruction         full  loops
        0x0004   top    andi r2, r1, 1         2      1
        0x0008   top+4  beq r2, r0, 0x0010     2      1

        Most wrong guesses, for 2 of 2 mispredicted instructions:

        address  label   instruction         guesses  wrong
        0x0008   top+4   beq r2, r0, 0x0010       12      6
        0x0018   even+8  bne r1, r0, 0x0004       12      1
        """,
    }

    expect run_command(
      "run p.asm -r full -r loops --sets 1 --ways 1 --predictor static --penalty 2 --top 2 --lock 0x14 --lock 4 --lock 0x0004"
    ) == expected.printed()
  })
}

test "run compares the rules with a function's traces locked" with scenarios {
  with_tool(() => {
    source = """
      li r1, 6
      top: call f
      call g
      call f
      addi r1, r1, -1
      bne r1, r0, top
      out r2
      halt
      f: addi r2, r2, 1
      ret
      g: addi r2, r2, 10
      ret
      """
    write_file("p.asm", source)
    expected = Report {
      output: "72\n",
      ending: "halted after 69 instructions",
      cache: "1 set of 5 traces",
      notes: ["Traces are locked at 0x0028."],
      speeds: """
        rule     per cycle   gain    hit  partial   miss  held  duplicates  wasted  built  evicted  overwritten
        off           1.64  1.00x
        calls *       1.77  1.08x  76.9%     2.6%  20.5%   8.5         0.0    0.0%      6        1            0
        blocks        1.64  1.00x  38.1%     0.0%  61.9%   7.4         0.0    0.0%     26       21            0
        """,
    }

    expect run_command("run p.asm -r calls -r blocks --sets 1 --ways 5 --lock 0x0028")
      == expected.printed()
  })
}
