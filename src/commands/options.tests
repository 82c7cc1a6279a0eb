// Which values the options accept.
import server/scenarios { run_command }
import /src/main { failure, with_tool }

test "a size that's out of range is refused" with scenarios {
  with_tool(() => {
    for sets in [0, 3, 32768] {
      expect run_command("run countdown.asm --sets {sets}")
        == failure(2, "--sets: must be a power of two, up to 16384 (see --help)")
    }

    for option in ["--ways", "--width", "--branches", "--limit"] {
      expect run_command("run countdown.asm {option} 0")
        == failure(2, "{option}: must be at least 1 (see --help)")
    }
  })
}

test "a predictor's option is refused if it's out of range, even if it wouldn't be used"
    with scenarios {
  with_tool(() => {
    command = each("run", "log") + " countdown.asm"
    for (option, most) in [("--penalty", 1000), ("--history", 16), ("--returns", 1000)] {
      for value in [-1, most + 1] {
        expect run_command("{command} {option} {value}")
          == failure(2, "{option}: must be from 0 to {most} (see --help)")
      }
    }

    for counters in [0, 12, 131072] {
      expect run_command("{command} --counters {counters}")
        == failure(2, "--counters: must be a power of two, up to 65536 (see --help)")
    }

    expect run_command("{command} --predictor gshare --counters 12")
      == failure(2, "--counters: must be a power of two, up to 65536 (see --help)")
    expect run_command("{command} --predictor psychic")
      == failure(2, "--predictor has to be one of perfect, static, bimodal, gshare (see --help)")
  })
}

test "a lock is refused unless it's a word's address, in decimal or hexadecimal" with scenarios {
  with_tool(() => {
    command = each("run", "log") + " countdown.asm"
    message = "--lock must be a multiple of 4 from 0 to 0xfffc, in decimal or 0x hexadecimal"
    out_of_range: [Str] = ["0x0006", "2", "65535", "65536", "0x10000", "18446744073709551620"]
    malformed: [Str] = ["-4", "-0", "+4", "0x", "0x-4", "0X4", "c", "4.0", "0+4", "4,8", "again"]
    for address in out_of_range + malformed {
      expect run_command("{command} --lock 4 --lock {address}")
        == failure(2, "{message} (see --help)")
    }

    expect run_command("{command} --lock=") == failure(2, "{message} (see --help)")
  })
}

test "a lock may have leading zeros, and hexadecimal digits in either case" with scenarios {
  with_tool(() => {
    printed =
      run_command("run countdown.asm --lock 65532 --lock 0x0FFFc --lock 020 --lock 0").stdout
    expect printed.contains("\nTraces are locked at 0x0000, 0x0014, 0xfffc.\n")
  })
}
