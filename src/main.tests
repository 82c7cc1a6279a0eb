// The tests in commands/ use these to run the real main on a simulated machine.
import server/scenarios { CommandResult, read_file_bytes, run_command, write_file }

pub const countdown = """
        li   r1, 3
  again: out  r1
        addi r1, r1, -1
        bne  r1, r0, again
        halt
  """

pub fn with_tool(scene: fn()) {
  scenarios.run(main, autostart: false, files: [("countdown.asm", countdown)], scene)
}

pub fn failure(exit_code: u8, message: Str) -> CommandResult {
  CommandResult { exit_code, stderr: "tracecache: {message}\n" }
}

test "log numbers the lost cycles too" with scenarios {
  with_tool(() => {
    write_file("p.asm", "li r1, 2\nloop: addi r1, r1, -1\nbne r1, r0, loop\nout r1\nhalt")
    expected = """
      0x0000  li r1, 2
      0x0004  addi r1, r1, -1
      0x0008  bne r1, r0, 0x0004
      ------  cycle 1: miss
      0x0004  addi r1, r1, -1
      0x0008  bne r1, r0, 0x0004
      ------  cycle 2: miss, then 3 lost
      0x000c  out r1  ; 0
      0x0010  halt
      ------  cycle 6: miss

      """
    expect run_command("log p.asm --cycles --predictor static --penalty 3")
      == CommandResult { stdout: expected }
  })
}

test "log shows a trace that's cut short by a wrong guess" with scenarios {
  with_tool(() => {
    write_file("p.asm", "li r1, 8\nloop: addi r1, r1, -1\nbne r1, r0, loop\nout r1\nhalt")
    expected = """
      0x0000  li r1, 8
      0x0004  addi r1, r1, -1
      0x0008  bne r1, r0, 0x0004
      ------  cycle 1: miss, then 10 lost
      0x0004  addi r1, r1, -1
      0x0008  bne r1, r0, 0x0004
      ------  cycle 12: miss
      0x0004  addi r1, r1, -1
      0x0008  bne r1, r0, 0x0004
      ------  cycle 13: miss
      0x0004  addi r1, r1, -1
      0x0008  bne r1, r0, 0x0004
      ------  cycle 14: miss
      0x0004  addi r1, r1, -1
      0x0008  bne r1, r0, 0x0004
      ------  cycle 15: miss
      0x0004  addi r1, r1, -1
      0x0008  bne r1, r0, 0x0004
      ------  cycle 16: miss
      0x0004  addi r1, r1, -1
      0x0008  bne r1, r0, 0x0004
      0x0004  addi r1, r1, -1
      0x0008  bne r1, r0, 0x0004
      ------  cycle 17: partial, then 10 lost
      0x000c  out r1  ; 0
      0x0010  halt
      ------  cycle 28: miss

      """
    expect run_command("log p.asm -r full --cycles --predictor bimodal")
      == CommandResult { stdout: expected }
  })
}

test "log marks a wrong guess that costs nothing, and doesn't guess a fault" with scenarios {
  with_tool(() => {
    write_file("p.asm", "beq r0, r0, next\nnext: li r15, 12\nret\nli r15, 2\nret")
    expected = """
      0x0000  beq r0, r0, 0x0004
      0x0004  li r15, 12
      0x0008  ret
      ------  cycle 1: miss, then 0 lost
      0x000c  li r15, 2
      ------  cycle 2: miss

      """
    expect run_command("log p.asm -r full --cycles --predictor static --penalty 0")
      == CommandResult {
        ..failure(1, "fault at 0x0010: the address 0x0002 isn't a multiple of 4"),
        stdout: expected,
      }
  })
}

test "a predictor changes nothing that log lists, at either end of its options' ranges"
    with scenarios {
  with_tool(() => {
    expected = run_command("log countdown.asm")
    for predictor in config.PredictorKind.all {
      command = "log countdown.asm -r loops --predictor {predictor.name}"
      expect run_command("{command} --penalty 0 --counters 1 --history 0 --returns 0") == expected
      expect run_command("{command} --penalty 1000 --counters 65536 --history 16 --returns 1000")
        == expected
    }
  })
}

const odd_or_even = """
  li r1, 200
  loop: andi r2, r1, 1
  beq r2, r0, even
  addi r3, r3, 1
  even: addi r1, r1, -1
  bne r1, r0, loop
  out r3
  halt
  """

test "the perfect predictor loses nothing, and isn't mentioned" with scenarios {
  with_tool(() => {
    write_file("p.asm", odd_or_even)
    expected = """
      100
      The program halted after 903 instructions.
      The cache has 64 sets of 4 traces, each of up to 16 instructions and 3 branches.

      full    ends a trace only when it's full
      loops   ends a trace at a backward branch or jump

      rule     per cycle   gain    hit  partial  miss  held  duplicates  wasted  built  evicted  overwritten
      off           3.01  1.00x
      full *        6.45  2.14x  92.1%     1.4%  6.4%  32.0        26.2   81.7%      5        0            0
      loops *       4.45  1.48x  97.0%     0.5%  2.5%  13.8         7.9   56.9%      3        0            0

      per cycle: instructions supplied. held, duplicates: instructions in the cache, on average.
      * No other rule here is as good in both gain and duplicates, and better in one.

      Most copies in the cache at once, for 2 of 5 duplicated instructions:

      address  label   instruction         full  loops
      0x0004   loop    andi r2, r1, 1         8      3
      0x0008   loop+4  beq r2, r0, 0x0010     8      3

      """
    expect run_command("run p.asm -r full -r loops --predictor perfect --penalty 50 --top 2")
      == CommandResult { stdout: expected }
  })
}

test "run charges for wrong guesses, and lists where they were" with scenarios {
  with_tool(() => {
    write_file("p.asm", odd_or_even)
    expected = """
      100
      The program halted after 903 instructions.
      The cache has 64 sets of 4 traces, each of up to 16 instructions and 3 branches.
      The gshare predictor got 7 of 400 guesses wrong, which lost 70 cycles.

      full    ends a trace only when it's full
      loops   ends a trace at a backward branch or jump

      rule     per cycle   gain    hit  partial  miss  held  duplicates  wasted  built  evicted  overwritten
      off           2.43  1.00x
      full *        4.30  1.77x  92.1%     1.4%  6.4%  32.0        26.2   81.7%      5        0            0
      loops *       3.30  1.35x  96.6%     1.0%  2.5%  15.8         9.8   62.1%      4        0            0

      per cycle: instructions supplied. held, duplicates: instructions in the cache, on average.
      * No other rule here is as good in both gain and duplicates, and better in one.

      Most copies in the cache at once, for 2 of 5 duplicated instructions:

      address  label   instruction         full  loops
      0x0004   loop    andi r2, r1, 1         8      3
      0x0008   loop+4  beq r2, r0, 0x0010     8      3

      Most wrong guesses, for 2 of 2 mispredicted instructions:

      address  label   instruction         guesses  wrong
      0x0008   loop+4  beq r2, r0, 0x0010      200      2
      0x0014   even+4  bne r1, r0, 0x0004      200      5

      """
    expect run_command(
      "run p.asm -r full -r loops --predictor gshare --history 4 --counters 16 --top 2"
    ) == CommandResult { stdout: expected }
  })
}

test "run lists the instructions with the most wrong guesses, of any kind" with scenarios {
  with_tool(() => {
    source = """
      li r1, 5
      call down
      li r3, 3
      li r4, back
      hop: jr r4
      back: addi r3, r3, -1
      bne r3, r0, hop
      halt
      down: beq r1, r0, leave
      addi r14, r14, -4
      sw r15, 0(r14)
      addi r1, r1, -1
      call down
      lw r15, 0(r14)
      addi r14, r14, 4
      leave: ret
      """
    write_file("p.asm", source)
    expected = """
      The program halted after 56 instructions.
      The cache has 64 sets of 4 traces, each of up to 16 instructions and 3 branches.
      The bimodal predictor got 8 of 18 guesses wrong, which lost 40 cycles.

      calls   ends a trace at a call, a return or a computed jump

      rule     per cycle   gain    hit  partial   miss  held  duplicates  wasted  built  evicted  overwritten
      off           0.97  1.00x
      calls *       0.97  1.00x  44.4%     5.6%  50.0%  10.4         0.8    8.0%      7        0            0

      per cycle: instructions supplied. held, duplicates: instructions in the cache, on average.
      * No other rule here is as good in both gain and duplicates, and better in one.

      Most copies in the cache at once, for 2 of 2 duplicated instructions:

      address  label  instruction  calls
      0x0010   hop    jr r4            3
      0x003c   leave  ret              2

      Most wrong guesses, for 2 of 4 mispredicted instructions:

      address  label   instruction         guesses  wrong
      0x0018   back+4  bne r3, r0, 0x0010        3      2
      0x003c   leave   ret                       6      4

      """
    expect run_command("run p.asm -r calls --predictor bimodal --returns 2 --penalty 5 --top 2")
      == CommandResult { stdout: expected }
  })
}

test "rewritten code is listed as it was at its last wrong guess" with scenarios {
  with_tool(() => {
    source = """
      li r1, 6
      lw r2, other(r0)
      loop: addi r1, r1, -1
      test: bne r1, r0, loop
      sw r2, test(r0)
      li r1, 5
      jmp loop
      other: blt r0, r1, loop
      """
    write_file("p.asm", source)
    expected = """
      The program was stopped after 27 instructions.
      The cache has 64 sets of 4 traces, each of up to 16 instructions and 3 branches.
      The bimodal predictor got 3 of 11 guesses wrong, which lost 30 cycles.

      loops   ends a trace at a backward branch or jump

      rule     per cycle   gain    hit  partial   miss  held  duplicates  wasted  built  evicted  overwritten
      off           0.64  1.00x
      loops *       0.64  1.00x  66.7%     0.0%  33.3%   5.2         0.8   16.1%      4        0            2

      per cycle: instructions supplied. held, duplicates: instructions in the cache, on average.
      * No other rule here is as good in both gain and duplicates, and better in one.

      Most copies in the cache at once, for 2 of 2 duplicated instructions:

      address  label  instruction         loops
      0x0008   loop   addi r1, r1, -1         2
      0x000c   test   bne r1, r0, 0x0008      2

      Most wrong guesses, for 1 of 1 mispredicted instruction:

      address  label  instruction         guesses  wrong
      0x000c   test   blt r0, r1, 0x0008       11      3

      """
    expect run_command("run p.asm -r loops --predictor bimodal --limit 27")
      == CommandResult { stdout: expected }
  })
}

test "a later right guess doesn't change the instruction that's listed" with scenarios {
  with_tool(() => {
    source = """
      test:  bne r0, r0, test
             lw  r1, other(r0)
             sw  r1, test(r0)
             jmp test
      other: beq r0, r0, 4
      """
    write_file("p.asm", source)
    expected = """

      No instruction was in the cache more than once.

      Most wrong guesses, for 1 of 1 mispredicted instruction:

      address  label  instruction         guesses  wrong
      0x0000   test   bne r0, r0, 0x0000        2      1

      """
    expect run_command("run p.asm --predictor static --limit 5").stdout.ends_with(expected)
  })
}

// Three blocks take turns, so a smaller cache never hits unless one is locked.
const three_blocks = """
  li r1, 4
  a: addi r1, r1, -1
  jmp b
  c: bne r1, r0, a
  halt
  b: addi r2, r2, 1
  jmp c
  """

test "log shows a locked trace that hits while the others replace each other" with scenarios {
  with_tool(() => {
    write_file("p.asm", three_blocks)
    expected = """
      0x0000  li r1, 4
      0x0004  addi r1, r1, -1
      0x0008  jmp 0x0014
      ------  cycle 1: miss
      0x0014  addi r2, r2, 1
      0x0018  jmp 0x000c
      ------  cycle 2: miss
      0x000c  bne r1, r0, 0x0004
      ------  cycle 3: miss
      0x0004  addi r1, r1, -1
      0x0008  jmp 0x0014
      ------  cycle 4: miss
      0x0014  addi r2, r2, 1
      0x0018  jmp 0x000c
      ------  cycle 5: miss
      0x000c  bne r1, r0, 0x0004
      ------  cycle 6: miss
      0x0004  addi r1, r1, -1
      0x0008  jmp 0x0014
      ------  cycle 7: hit
      0x0014  addi r2, r2, 1
      0x0018  jmp 0x000c
      ------  cycle 8: miss
      0x000c  bne r1, r0, 0x0004
      ------  cycle 9: miss
      0x0004  addi r1, r1, -1
      0x0008  jmp 0x0014
      ------  cycle 10: hit
      0x0014  addi r2, r2, 1
      0x0018  jmp 0x000c
      ------  cycle 11: miss
      0x000c  bne r1, r0, 0x0004
      0x0010  halt
      ------  cycle 12: miss

      """
    expect run_command("log p.asm -r blocks --cycles --sets 1 --ways 2 --lock 0x0004")
      == CommandResult { stdout: expected }
  })
}

test "a lock has no effect with the cache off" with scenarios {
  with_tool(() => {
    expect run_command("log countdown.asm --cycles --lock 0 --lock 4")
      == run_command("log countdown.asm --cycles")
  })
}

test "a write removes a locked trace, so the new instruction is the one that runs" with scenarios {
  with_tool(() => {
    source = """
             jmp  again
             halt
      again: li   r2, 0
             out  r2
             jmp  patch
             halt
      patch: addi r2, r2, 1
             sb   r2, again + 2(r0)
             jmp  again
      """
    write_file("p.asm", source)
    locked = run_command("log p.asm --limit 19 -r blocks --lock 8")
    expect locked == run_command("log p.asm --limit 19")
    expect locked.stdout.contains("0x0008  li r2, 2\n0x000c  out r2  ; 2\n")
  })
}

test "run counts a locked trace as overwritten, and locks the next from its address"
    with scenarios {
  with_tool(() => {
    source = """
             li   r2, 3
      outer: li   r1, 3
      inner: addi r3, r3, 1
             addi r1, r1, -1
             bne  r1, r0, inner
             out  r3
             sb   r2, inner + 2(r0)
             addi r2, r2, -1
             bne  r2, r0, outer
             halt
      """
    write_file("p.asm", source)
    expected = """
      3
      12
      18
      The program halted after 44 instructions.
      The cache has 1 set of 1 trace, each of up to 16 instructions and 3 branches.
      Traces are locked at 0x0008.

      blocks  ends a trace at every branch or jump

      rule      per cycle   gain    hit  partial   miss  held  duplicates  wasted  built  evicted  overwritten
      off            4.89  1.00x
      blocks *       3.67  0.75x  25.0%     0.0%  75.0%   3.6         0.0    0.0%      9        5            3

      per cycle: instructions supplied. held, duplicates: instructions in the cache, on average.
      * No other rule here is as good in both gain and duplicates, and better in one.

      No instruction was in the cache more than once.

      """
    expect run_command("run p.asm -r blocks --sets 1 --ways 1 --lock 8")
      == CommandResult { stdout: expected }
  })
}

test "run doesn't count a trace that's dropped" with scenarios {
  with_tool(() => {
    write_file("p.asm", three_blocks)
    expected = """
      The program halted after 22 instructions.
      The cache has 1 set of 1 trace, each of up to 16 instructions and 3 branches.
      Traces are locked at 0x0014.

      blocks  ends a trace at every branch or jump

      rule      per cycle   gain    hit  partial   miss  held  duplicates  wasted  built  evicted  overwritten
      off            1.83  1.00x
      blocks *       1.83  1.00x  25.0%     0.0%  75.0%   2.1         0.0    0.0%      2        1            0

      per cycle: instructions supplied. held, duplicates: instructions in the cache, on average.
      * No other rule here is as good in both gain and duplicates, and better in one.

      No instruction was in the cache more than once.

      """
    expect run_command("run p.asm -r blocks --sets 1 --ways 1 --lock 20")
      == CommandResult { stdout: expected }
  })
}

test "a lock where no trace starts is listed, and locks nothing" with scenarios {
  with_tool(() => {
    write_file("p.asm", three_blocks)
    expected = """
      The program halted after 22 instructions.
      The cache has 1 set of 2 traces, each of up to 16 instructions and 3 branches.
      Traces are locked at 0x0018, 0xfffc.

      blocks  ends a trace at every branch or jump

      rule      per cycle   gain   hit  partial    miss  held  duplicates  wasted  built  evicted  overwritten
      off            1.83  1.00x
      blocks *       1.83  1.00x  0.0%     0.0%  100.0%   3.4         0.0    0.0%     12       10            0

      per cycle: instructions supplied. held, duplicates: instructions in the cache, on average.
      * No other rule here is as good in both gain and duplicates, and better in one.

      No instruction was in the cache more than once.

      """
    expect run_command("run p.asm -r blocks --sets 1 --ways 2 --lock 0x18 --lock 0xfffc")
      == CommandResult { stdout: expected }
  })
}

test "a lock covers every path from its address" with scenarios {
  with_tool(() => {
    source = """
      li r4, 3
      again: li r1, 6
      top: andi r2, r1, 1
      beq r2, r0, even
      addi r3, r3, 5
      even: addi r1, r1, -1
      bne r1, r0, top
      sw r3, 256(r0)
      addi r4, r4, -1
      bne r4, r0, again
      out r3
      halt
      """
    write_file("p.asm", source)
    expected = """
      45
      The program halted after 96 instructions.
      The cache has 1 set of 2 traces, each of up to 16 instructions and 3 branches.
      Traces are locked at 0x0008.

      loops   ends a trace at a backward branch or jump

      rule     per cycle   gain    hit  partial   miss  held  duplicates  wasted  built  evicted  overwritten
      off           3.43  1.00x
      loops *       3.84  1.12x  52.0%     4.0%  44.0%   8.7         3.7   42.4%      3        1            0

      per cycle: instructions supplied. held, duplicates: instructions in the cache, on average.
      * No other rule here is as good in both gain and duplicates, and better in one.

      Most copies in the cache at once, for 3 of 4 duplicated instructions:

      address  label  instruction         loops
      0x0008   top    andi r2, r1, 1          2
      0x000c   top+4  beq r2, r0, 0x0014      2
      0x0014   even   addi r1, r1, -1         2

      """
    expect run_command("run p.asm -r loops --sets 1 --ways 2 --top 3 --lock 0x0008")
      == CommandResult { stdout: expected }
  })
}

test "run lists each lock once, in rising order, before the predictor" with scenarios {
  with_tool(() => {
    source = """
      li r1, 12
      top: andi r2, r1, 1
      beq r2, r0, even
      addi r3, r3, 5
      even: add r3, r3, r1
      addi r1, r1, -1
      bne r1, r0, top
      out r3
      halt
      """
    write_file("p.asm", source)
    expected = """
      108
      The program halted after 69 instructions.
      The cache has 1 set of 1 trace, each of up to 16 instructions and 3 branches.
      Traces are locked at 0x0004, 0x0014.
      The static predictor got 7 of 24 guesses wrong, which lost 14 cycles.

      full    ends a trace only when it's full
      loops   ends a trace at a backward branch or jump

      rule     per cycle   gain    hit  partial   miss  held  duplicates  wasted  built  evicted  overwritten
      off           2.09  1.00x
      full          1.86  0.89x   0.0%    34.8%  65.2%   6.5         1.8   28.0%      2        1            0
      loops *       2.09  1.00x  26.3%    26.3%  47.4%   5.7         0.0    0.0%      2        1            0

      per cycle: instructions supplied. held, duplicates: instructions in the cache, on average.
      * No other rule here is as good in both gain and duplicates, and better in one.

      Most copies in the cache at once, for 2 of 2 duplicated instructions:

      address  label  instruction         full  loops
      0x0004   top    andi r2, r1, 1         2      1
      0x0008   top+4  beq r2, r0, 0x0010     2      1

      Most wrong guesses, for 2 of 2 mispredicted instructions:

      address  label   instruction         guesses  wrong
      0x0008   top+4   beq r2, r0, 0x0010       12      6
      0x0018   even+8  bne r1, r0, 0x0004       12      1

      """
    expect run_command(
      "run p.asm -r full -r loops --sets 1 --ways 1 --predictor static --penalty 2 --top 2 --lock 0x14 --lock 4 --lock 0x0004"
    ) == CommandResult { stdout: expected }
  })
}

test "run compares the rules with a function's traces locked" with scenarios {
  with_tool(() => {
    source = """
      li r1, 6
      top: call f
      call g
      call f
      addi r1, r1, -1
      bne r1, r0, top
      out r2
      halt
      f: addi r2, r2, 1
      ret
      g: addi r2, r2, 10
      ret
      """
    write_file("p.asm", source)
    expected = """
      72
      The program halted after 69 instructions.
      The cache has 1 set of 5 traces, each of up to 16 instructions and 3 branches.
      Traces are locked at 0x0028.

      calls   ends a trace at a call, a return or a computed jump
      blocks  ends a trace at every branch or jump

      rule     per cycle   gain    hit  partial   miss  held  duplicates  wasted  built  evicted  overwritten
      off           1.64  1.00x
      calls *       1.77  1.08x  76.9%     2.6%  20.5%   8.5         0.0    0.0%      6        1            0
      blocks        1.64  1.00x  38.1%     0.0%  61.9%   7.4         0.0    0.0%     26       21            0

      per cycle: instructions supplied. held, duplicates: instructions in the cache, on average.
      * No other rule here is as good in both gain and duplicates, and better in one.

      No instruction was in the cache more than once.

      """
    expect run_command("run p.asm -r calls -r blocks --sets 1 --ways 5 --lock 0x0028")
      == CommandResult { stdout: expected }
  })
}
