// What `log` lists.
import server/scenarios { CommandResult, run_command, write_file }
import /src/main { failure, with_tool }
import /src/rules { Rule }

test "log lists each completed instruction, with what it printed" with scenarios {
  with_tool(() => {
    expected = """
      0x0000  li r1, 3
      0x0004  out r1  ; 3
      0x0008  addi r1, r1, -1
      0x000c  bne r1, r0, 0x0004
      0x0004  out r1  ; 2

      """
    expect run_command("log countdown.asm --limit 5") == CommandResult { stdout: expected }
  })
}

test "a fault is reported after the instructions that did complete" with scenarios {
  with_tool(() => {
    write_file("cut.bin", [0x0b, 1, 3, 0, 0xff])
    expect run_command("log cut.bin --limit 9") == CommandResult {
      ..failure(1, "fault at 0x0004: 0x000000ff isn't an instruction"),
      stdout: "0x0000  li r1, 3\n",
    }
  })
}

test "a fault in the middle of a trace is reported as it is with the cache off" with scenarios {
  with_tool(() => {
    write_file("odd.asm", "again: addi r1, r1, 1\nshr r2, r1, 4\nlw r3, 0(r2)\njmp again")
    uncached = run_command("log odd.asm --limit 99")
    expect uncached.stdout.lines().size == 62 and uncached.exit_code == 1
    expect uncached.stderr
      == "tracecache: fault at 0x0008: the address 0x0001 isn't a multiple of 4\n"
    for rule in Rule.all {
      expect run_command("log odd.asm --limit 99 -r {rule.name}") == uncached
    }
  })
}

test "log shows the cycles if it's asked to" with scenarios {
  with_tool(() => {
    write_file("spin.asm", "jmp 8\nhalt\njmp 0")
    expected = """
      0x0000  jmp 0x0008
      ------  cycle 1: miss
      0x0008  jmp 0x0000
      ------  cycle 2: miss
      0x0000  jmp 0x0008
      0x0008  jmp 0x0000
      ------  cycle 3: hit

      """
    expect run_command("log spin.asm --limit 4 --rule loops --cycles")
      == CommandResult { stdout: expected }
  })
}

test "log shows a trace that a fault cuts short as partly used" with scenarios {
  with_tool(() => {
    write_file("p.asm", "li r1, 4\nagain: addi r1, r1, -1\nrem r2, r1, r1\njmp again")
    expected = """
      0x0000  li r1, 4
      0x0004  addi r1, r1, -1
      0x0008  rem r2, r1, r1
      0x000c  jmp 0x0004
      ------  cycle 1: miss
      0x0004  addi r1, r1, -1
      0x0008  rem r2, r1, r1
      0x000c  jmp 0x0004
      ------  cycle 2: miss
      0x0004  addi r1, r1, -1
      0x0008  rem r2, r1, r1
      0x000c  jmp 0x0004
      ------  cycle 3: hit
      0x0004  addi r1, r1, -1
      ------  cycle 4: partial

      """
    expect run_command("log p.asm -r both --cycles")
      == CommandResult { ..failure(1, "fault at 0x0008: division by zero"), stdout: expected }
  })
}

test "log shows a trace that the limit cuts short as partly used" with scenarios {
  with_tool(() => {
    write_file("p.asm", "again: addi r1, r1, 1\nout r1\njmp again")
    expected = """
      0x0000  addi r1, r1, 1
      0x0004  out r1  ; 1
      0x0008  jmp 0x0000
      ------  cycle 1: miss
      0x0000  addi r1, r1, 1
      0x0004  out r1  ; 2
      0x0008  jmp 0x0000
      ------  cycle 2: miss
      0x0000  addi r1, r1, 1
      0x0004  out r1  ; 3
      0x0008  jmp 0x0000
      0x0000  addi r1, r1, 1
      0x0004  out r1  ; 4
      0x0008  jmp 0x0000
      ------  cycle 3: hit
      0x0000  addi r1, r1, 1
      0x0004  out r1  ; 5
      0x0008  jmp 0x0000
      0x0000  addi r1, r1, 1
      ------  cycle 4: partial

      """
    expect run_command("log p.asm -r half --cycles --width 8 --limit 16")
      == CommandResult { stdout: expected }
  })
}
