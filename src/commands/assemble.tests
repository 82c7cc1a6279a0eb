// What `assemble` saves, and what it refuses to save over.
import server/scenarios { CommandResult, read_file, read_file_bytes, run_command, write_file }
import /src/main { countdown, failure, with_tool }

test "assemble saves a program's bytes" with scenarios {
  with_tool(() => {
    expect run_command("assemble countdown.asm -o countdown.bin") == CommandResult {}
    expect read_file_bytes("countdown.bin")
      == [0x0b, 1, 3, 0, 0x02, 1, 0, 0, 0x0c, 0x11, 0xff, 0xff, 0x15, 1, 4, 0, 0x01, 0, 0, 0]
  })
}

test "assemble takes assembly, whatever the file's name" with scenarios {
  with_tool(() => {
    for name in ["halt.s", "HALT.ASM", "halt"] {
      write_file(name, "halt")
      expect run_command("assemble {name} -o {name}.bin") == CommandResult {}
      expect read_file_bytes("{name}.bin") == [1, 0, 0, 0]
    }
  })
}

test "assemble never saves over a source, even if its two files are swapped" with scenarios {
  with_tool(() => {
    write_file("countdown.s", countdown)
    expect run_command("assemble countdown.s -o ./countdown.s")
      == failure(2, "--out would overwrite the program")
    expect read_file("countdown.s") == countdown

    expect run_command("assemble countdown.s -o countdown.bin") == CommandResult {}
    expect run_command("assemble countdown.bin -o countdown.s").exit_code == 1
    expect read_file("countdown.s") == countdown
  })
}

test "an output that's named as assembly is refused, and neither file changes" with scenarios {
  with_tool(() => {
    write_file("other.asm", "out r2\nhalt")
    write_file("typo.asm", "jmp nowhere")
    expect run_command("assemble countdown.asm -o countdown.bin") == CommandResult {}

    source = each("countdown.asm", "countdown.bin", "typo.asm", "missing.asm")
    out = each(
      "countdown.asm",
      "./countdown.asm",
      "other.asm",
      "typo.asm",
      "new.asm",
      "missing/new.asm",
    )
    before = (read_file_bytes(source), read_file_bytes(out))
    for arguments in ["{source} -o {out}", "-o {out} {source}", "{source} --out {out}"] {
      expect run_command("assemble {arguments}")
        == failure(2, "--out can't end in .asm, which is for assembly")
      expect (read_file_bytes(source), read_file_bytes(out)) == before
    }
  })
}

test "assemble refuses just the outputs that run would take for assembly" with scenarios {
  with_tool(() => {
    out = each("p.asm", ".asm", "./p.bin.asm", "p.ASM", "p.asm.bin", "p.asmx", "pasm")
    write_file(out, "halt")
    is_assembly = run_command("run {out}").exit_code == 0
    expect (run_command("assemble countdown.asm -o {out}").exit_code == 2) == is_assembly
    expect (read_file(out) == "halt") == is_assembly
  })
}
