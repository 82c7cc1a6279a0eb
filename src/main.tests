// These tests run the real main on a simulated machine.
import server/scenarios { CommandResult, read_file_bytes, run_command, write_file }

const countdown = """
        li   r1, 3
  again: out  r1
        addi r1, r1, -1
        bne  r1, r0, again
        halt
  """

fn with_tool(scene: fn()) {
  scenarios.run(main, autostart: false, files: [("countdown.asm", countdown)], scene)
}

fn failure(exit_code: u8, message: Str) -> CommandResult {
  CommandResult { exit_code, stderr: "tracecache: {message}\n" }
}

test "assemble saves a program's bytes" with scenarios {
  with_tool(() => {
    expect run_command("assemble countdown.asm -o countdown.bin") == CommandResult {}
    expect read_file_bytes("countdown.bin")
      == [0x0b, 1, 3, 0, 0x02, 1, 0, 0, 0x0c, 0x11, 0xff, 0xff, 0x15, 1, 4, 0, 0x01, 0, 0, 0]
    expect run_command("assemble countdown.asm -o ./countdown.asm")
      == failure(2, "--out would overwrite the program")
  })
}

test "a program that can't be loaded is refused" with scenarios {
  with_tool(() => {
    write_file("typo.asm", "halt\njmp nowhere\n")
    expect run_command("assemble typo.asm -o out")
      == failure(1, "typo.asm:2: the label 'nowhere' isn't defined")

    write_file("large.bin", List.filled(65537, u8(1)))
    expect run_command("assemble large.bin -o out")
      == failure(1, "large.bin: the program doesn't fit in 64 KiB of memory")
    expect run_command("assemble missing -o out") == failure(2, `"missing": no such file or folder`)
    expect read_file_bytes("out") is none
  })
}

test "log lists each completed instruction, with what it printed" with scenarios {
  with_tool(() => {
    expected = """
      0x0000  li r1, 3
      0x0004  out r1  ; 3
      0x0008  addi r1, r1, -1
      0x000c  bne r1, r0, 0x0004
      0x0004  out r1  ; 2

      """
    expect run_command("log countdown.asm --limit 5") == CommandResult { stdout: expected }
  })
}

test "a fault is reported after the instructions that did complete" with scenarios {
  with_tool(() => {
    write_file("cut.bin", [0x0b, 1, 3, 0, 0xff])
    expect run_command("log cut.bin --limit 9") == CommandResult {
      ..failure(1, "fault at 0x0004: 0x000000ff isn't an instruction"),
      stdout: "0x0000  li r1, 3\n",
    }
  })
}
