// What `assemble` saves, and what it refuses to save over.
import server/scenarios { CommandResult, read_file, read_file_bytes, run_command, write_file }
import /src/main { countdown, failure, with_tool }
import ./layout { Report }

test "assemble saves a program's bytes" with scenarios {
  with_tool(() => {
    expect run_command("assemble countdown.asm -o countdown.bin") == CommandResult {}
    expect read_file_bytes("countdown.bin")
      == [0x0b, 1, 3, 0, 0x02, 1, 0, 0, 0x0c, 0x11, 0xff, 0xff, 0x15, 1, 4, 0, 0x01, 0, 0, 0]
  })
}

test "assemble takes assembly, whatever the file's name" with scenarios {
  with_tool(() => {
    for name in ["halt.s", "HALT.ASM", "halt"] {
      write_file(name, "halt")
      expect run_command("assemble {name} -o {name}.bin") == CommandResult {}
      expect read_file_bytes("{name}.bin") == [1, 0, 0, 0]
    }
  })
}

test "assemble never saves over a source, even if its two files are swapped" with scenarios {
  with_tool(() => {
    write_file("countdown.s", countdown)
    expect run_command("assemble countdown.s -o ./countdown.s")
      == failure(2, "--out would overwrite the program")
    expect read_file("countdown.s") == countdown

    expect run_command("assemble countdown.s -o countdown.bin") == CommandResult {}
    expect run_command("assemble countdown.bin -o countdown.s").exit_code == 1
    expect read_file("countdown.s") == countdown
  })
}

test "an output that's named as assembly is refused, and neither file changes" with scenarios {
  with_tool(() => {
    write_file("other.asm", "out r2\nhalt")
    write_file("typo.asm", "jmp nowhere")
    expect run_command("assemble countdown.asm -o countdown.bin") == CommandResult {}

    source = each("countdown.asm", "countdown.bin", "typo.asm", "missing.asm")
    out = each(
      "countdown.asm",
      "./countdown.asm",
      "other.asm",
      "typo.asm",
      "new.asm",
      "missing/new.asm",
    )
    before = (read_file_bytes(source), read_file_bytes(out))
    for arguments in ["{source} -o {out}", "-o {out} {source}", "{source} --out {out}"] {
      expect run_command("assemble {arguments}")
        == failure(2, "--out can't end in .asm, which is for assembly")
      expect (read_file_bytes(source), read_file_bytes(out)) == before
    }
  })
}

test "assemble refuses just the outputs that run would take for assembly" with scenarios {
  with_tool(() => {
    out = each("p.asm", ".asm", "./p.bin.asm", "p.ASM", "p.asm.bin", "p.asmx", "pasm")
    write_file(out, "halt")
    is_assembly = run_command("run {out}").exit_code == 0
    expect (run_command("assemble countdown.asm -o {out}").exit_code == 2) == is_assembly
    expect (read_file(out) == "halt") == is_assembly
  })
}

test "assemble saves code and data, and run takes those bytes" with scenarios {
  with_tool(() => {
    source = """
             li r1, 0
             li r5, 24
      next:  lw r2, table(r1)
             blt r2, r0, skip
             call sum
      skip:  addi r1, r1, 4
             bne r1, r5, next
             out r3
             halt
      sum:   add r3, r3, r2
             ret
      table: .word 7
             .word -2
             .word 0x10
             .word table + 4
             .word -9
             .word 1
      """
    write_file("p.s", source)
    expect run_command("assemble p.s -o p.bin") == CommandResult {}
    saved = read_file_bytes("p.bin") else panic("nothing was saved")
    expect saved.size == 68
    expect saved.chunks(4).map(word => word.load_le32(0)) == [
      0x0000_010b, 0x0018_050b, 0x002c_1210, 0x0014_0216, 0x0024_0019, 0x0004_110c, 0x0008_5115,
      0x0000_0302, 0x0000_0001, 0x0002_3303, 0x0000_001a, 7, 0xffff_fffe, 16, 48, 0xffff_fff7, 1,
    ]

    expect run_command("assemble p.s -o ./p.s") == failure(2, "--out would overwrite the program")
    expect read_file("p.s") == source

    expected = Report {
      output: "72\n",
      ending: "halted after 40 instructions",
      longest: "6 instructions and 3 branches",
      speeds: """
        rule    per cycle   gain    hit  partial   miss  held  duplicates  wasted  built  evicted  overwritten
        off          2.50  1.00x
        half *       2.86  1.14x  42.9%     7.1%  50.0%  12.0         4.0   33.3%      4        0            0
        both         2.35  0.94x  58.8%     5.9%  35.3%  13.6         5.0   36.6%      5        0            0
        """,
      tables: """
        Most copies in the cache at once, for 3 of 5 duplicated instructions:

        address  label  instruction         half  both
        0x0008          lw r2, 44(r1)          3     3
        0x000c          blt r2, r0, 0x0014     3     3
        0x0010          call 0x0024            1     2
        """,
    }

    expect run_command("run p.bin -r half -r both --width 6 --top 3") == expected.printed()
  })
}
