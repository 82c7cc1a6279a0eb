// How the commands read a program, and what they say when they can't.
import server/scenarios { CommandResult, read_file_bytes, run_command, write_file }
import /src/main { failure, with_tool }

test "a program that can't be loaded is refused" with scenarios {
  with_tool(() => {
    write_file("typo.asm", "halt\njmp nowhere\n")
    expect run_command("assemble typo.asm -o out")
      == failure(1, "typo.asm:2: the label 'nowhere' isn't defined")

    write_file("large.bin", List.filled(65537, u8(1)))
    expect run_command("run large.bin")
      == failure(1, "large.bin: the program doesn't fit in 64 KiB of memory")
    expect run_command("assemble missing -o out") == failure(2, `"missing": no such file or folder`)
    expect read_file_bytes("out") is none
  })
}

test "bytes that aren't UTF-8 are a mistake in the program, except in a comment" with scenarios {
  with_tool(() => {
    write_file("latin.asm", concat(["halt\ncaf", [0xe9], ": halt"]))
    expect run_command("log latin.asm") == failure(1, "latin.asm:2: 'caf\u{fffd}' can't be a label")

    write_file("latin.asm", concat(["halt ; caf", [0xe9]]))
    expect run_command("log latin.asm") == CommandResult { stdout: "0x0000  halt\n" }
  })
}

test "a comment ends with its line, even at a CR alone" with scenarios {
  with_tool(() => {
    write_file(
      "p.asm",
      "; counts down\r\rli r1, 2 ; from two\ragain: out r1\r\naddi r1, r1, -1\n"
        + "bne r1, r0, again ; to one\rhalt\r",
    )
    expected = """
      0x0000  li r1, 2
      0x0004  out r1  ; 2
      0x0008  addi r1, r1, -1
      0x000c  bne r1, r0, 0x0004
      0x0004  out r1  ; 1
      0x0008  addi r1, r1, -1
      0x000c  bne r1, r0, 0x0004
      0x0010  halt

      """
    expect run_command("log p.asm") == CommandResult { stdout: expected }
  })
}

test "an error's line number counts lines that end in a CR alone" with scenarios {
  with_tool(() => {
    write_file("p.asm", "; one\rli r1, 1\r\n\rnope r1\nhalt\n")
    expect run_command("assemble p.asm -o p.bin")
      == failure(1, "p.asm:4: 'nope' isn't an instruction")
  })
}
