// Which rules get a star, in runs of the sample programs.
import server/scenarios { run_command, write_file }
import /src/main { with_tool }
import ./layout { Report }

const sort_sample: [u8] = embed "../../programs/sort.asm"
const fibonacci_sample: [u8] = embed "../../programs/fibonacci.asm"

test "a rule loses its star to one that prints the same gain with fewer duplicates" with scenarios {
  with_tool(() => {
    write_file("sort.asm", sort_sample)
    expected = Report {
      output: "41\n33214\n65484\n",
      ending: "halted after 1,262,038 instructions",
      speeds: """
        rule      per cycle   gain     hit  partial  miss   held  duplicates  wasted  built  evicted  overwritten
        off            4.99  1.00x
        full           7.53  1.51x  100.0%     0.0%  0.0%  141.1       119.2   84.4%     13        0            0
        half *         7.52  1.51x  100.0%     0.0%  0.0%  113.1        91.1   80.6%     12        0            0
        loops *        5.01  1.00x  100.0%     0.0%  0.0%   51.9        29.9   57.7%      8        0            0
        calls          7.53  1.51x  100.0%     0.0%  0.0%  141.1       119.2   84.4%     13        0            0
        both *         5.01  1.00x  100.0%     0.0%  0.0%   51.9        29.9   57.7%      8        0            0
        blocks *       2.51  0.50x  100.0%     0.0%  0.0%   34.0        12.0   35.3%      7        0            0
        """,
      tables: """
        Most copies in the cache at once, for 2 of 16 duplicated instructions:

        address  label    instruction         full  half  loops  calls  both  blocks
        0x0038   shift    lw r6, -4(r5)         14    14      5     14     5       3
        0x003c   shift+4  bge r4, r6, 0x004c    13    14      5     13     5       3
        """,
    }

    expect run_command("run sort.asm --top 2") == expected.printed()
  })
}

test "a rule loses its star to one that prints the same duplicates with more gain" with scenarios {
  with_tool(() => {
    write_file("fibonacci.asm", fibonacci_sample)
    printed = run_command("run fibonacci.asm --predictor static -r calls -r blocks").stdout
    expect printed.contains("""
      calls *       1.13  1.00x   80.0%    20.0%  0.0%  19.0         1.0    5.3%      5        0            0
      blocks        1.06  0.94x  100.0%     0.0%  0.0%  19.0         1.0    5.3%      6        0            0
      """)
  })
}
