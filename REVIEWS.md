# Reviews
Bugs 1 and 2 below are fixed, and the owner has settled questions 1 to 7. README.md and NOTES.md have the rules as they stand.

## 2027-01-09, at 00e675f
One bug, of speed. No wrong answer, panic or lost data was found.

### What was tried
- 10,000 random programs, most with stores to their own code, against a model written for this review from README.md. They had random sizes, locks, limits and predictors, and some were at both ends of memory. `log --cycles` and `run`'s figures, stars and tables agreed, apart from the tie in question 4. A quarter were also listed and assembled back to the same bytes.
- The edges of the options, 27 spellings of a lock's address, and about 30 odd lines of assembly.
- `assemble` onto its source by other paths, by hard and symbolic links, and through standard input and output. The source survived, and a failed assembly left the old output alone.
- Empty, cut and oversized programs, `assemble` piped into `log`, and a full or closed output.
- A label on every word of memory, a source of 3 million lines, the samples with very large sizes, and the figures in README.md.

### Bug 1: with very long traces, a program that rewrites its code takes minutes
Save this as slow.asm. It's a counting loop, and then a million calls of a routine that it patches.

           jmp  main
    step:  addi r4, r4, 1
           addi r5, r5, 1
           addi r6, r6, 1
           addi r7, r7, 1
    patch: addi r3, r3, 0
           ret
    main:  lw   r1, turns(r0)
    warm:  addi r2, r2, 1
           bne  r2, r1, warm
    again: call step
           sb   r2, patch + 2(r0)
           addi r2, r2, -1
           bne  r2, r0, again
           halt
    turns: .word 1000000

**Input:** `tmp/main run slow.asm --width 1000000 --branches 1000000`, with the default sets and ways.

**Right answer:** a report within seconds. The program completes only 12,000,003 instructions, and each write removes one short trace. NOTES.md excuses thousands of sets or ways, but not long traces, and test/long_traces.sh uses this width. No hardware is that wide, but it's how a user would ask what a cache with no limit on length could gain.

**What it did:** it printed its report after 350 s.

| `--width` and `--branches` | Time |
|-|-|
| the defaults | 0.3 s |
| 1,000 | 0.6 s |
| 100,000 | 37 s |
| 1,000,000 | 350 s |
| 1,000,000, with the `sb` going to `0x1000(r0)` | 0.4 s |

### For the owner to decide
These aren't counted as bugs.
1. **Should a write remove a locked trace?** It does, which is the open question in NOTES.md. `run programs/patch.asm -r loops --lock 0x28` has 1,035 traces overwritten, though the ticket says that a locked one stays for the rest of the run. SPEC.md requires the removal, so I'd keep it.
2. **Should `--width` have an upper limit?** A trace's memory grows with its length, and nothing bounds that. `a: jmp a` with `--width 1000000000 --limit 50000000` took 1.2 GB, five times as much as with a fifth of that limit.
3. **Should Ctrl-C lose the output?** `out r1` and then an endless loop, run into a file and interrupted after a second, left the file empty. NOTES.md allows that, but the "last lines" that are lost can be all of them.
4. **When rules tie for the most copies of rewritten code, which instruction should the table show?** NOTES.md says the one from when the address "first reached its most copies". The table takes it from the leftmost of those rules, even if another got there sooner. With `--branches 4 --limit 200 -r half -r calls`, the program below shows `li r2, 8` at 0x0004, although `calls` had its 4 copies earlier, of `li r2, 0`. The counts are right.

       again: addi r1, r1, 1
       patch: li   r2, 0
              andi r3, r1, 7
              bne  r3, r0, again
              sb   r1, patch + 2(r0)
              jmp  again

## 2027-01-09, at 41f08ff
A second look at the same code, where the review above didn't go. One more bug, also of speed. No wrong answer or panic was found. Bug 1 and questions 1 to 4 are still open.

### What was tried
- The tickets' promises that old output stays the same. 2,000 random programs, with random sizes, printed the same under `run` and `log --cycles` as builds from before prediction (05c6222) and before locks (16f29e8). A lock at 0x8000, far from their code, added only its line to the report. The 16 given cases pass.
- Those programs against an encoder written for this review. They had sums, numbers at their limits, labels such as `r1` and `halt`, code inside comments, tabs, CR LF and byte order marks. 6,000 damaged copies each ran, or gave one line of error and exit code 1.
- `assemble` into devices, named pipes, a dangling link, another source and an appended standard output, and 60 at once onto a file that was being run.
- Sources in UTF-16 or with CR alone, odd file names, options given twice, and 2^63 - 1 for every option that has no upper limit.
- The time of the samples under 24 mixes of sizes and predictors, and of writes to code once the cache is full of other traces.

### Bug 2: in a full cache of a few hundred sets, a program that rewrites its code takes minutes
This script writes far.asm. That program fills the cache with branchy code, and then patches a routine a million times. The routine is about 800 bytes from its caller.

    {
      printf 'li r8, 1\nlw r9, factor(r0)\nli r1, 1000\nwarm:\n'
      for i in $(seq 500); do
        printf 'mul r8, r8, r9\nblt r8, r0, s%s\naddi r4, r4, 1\ns%s: addi r8, r8, 12345\n' $i $i
      done
      echo '
             addi r1, r1, -1
             bne  r1, r0, warm
             lw   r2, turns(r0)
      again: li   r1, 4
      inner: call patch
             addi r1, r1, -1
             bne  r1, r0, inner
             sb   r2, patch + 2(r0)
             addi r2, r2, -1
             bne  r2, r0, again
             halt
      factor: .word 1103515245
      turns: .word 1000000'
      yes '.word 0' | head -n 200
      printf 'patch: addi r3, r3, 0\nret\n'
    } > far.asm

**Input:** `tmp/main run far.asm --sets 512 --ways 32 --width 64 --branches 16`

**Right answer:** a report within seconds. The program completes 25,752,585 instructions, and its writes remove only a few traces each. NOTES.md excuses thousands of sets or ways, and README.md warns of very long traces and the most sets. These sizes are none of those, and a user would reach them by trying larger and larger caches. Unlike bug 1, this needs no long trace, so check a fix against both.

**What it did:** it printed its report after 192 s.

| `--sets`, `--ways`, `--width`, `--branches` | far.asm | Without the 200 `.word 0` | With the `sb` going to `0xf000(r0)` |
|-|-|-|-|
| 64, 4, 16, 3 (the defaults) | 0.7 s | 0.7 s | 0.4 s |
| 512, 4, 16, 3 | 4.4 s | 0.7 s | 0.4 s |
| 512, 8, 32, 8 | 26 s | 1.1 s | 0.4 s |
| 512, 16, 64, 16 | 91 s | 4.4 s | 0.5 s |
| 512, 32, 64, 16 | 192 s | 8.6 s | 0.5 s |

### For the owner to decide
These aren't counted as bugs.

5. **Should `assemble` refuse an output whose name ends in `.asm`?** It protects only the source that it's reading. `assemble a.asm -o b.asm` replaced the source in b.asm with bytes, and exited 0. That's also what `assemble -o *.asm` does in a folder of two sources. `run` then refuses the result, since it takes that name for assembly. I'd refuse it.
6. **Should a source whose lines end in CR alone assemble to nothing?** NOTES.md says that a comment goes on past a CR, so a file that starts with a comment is all comment. With programs/sort.asm converted that way, `assemble` replaced the old output with 0 bytes, and exited 0 without a word. Such files are rare.
7. **Should the stars go by the figures as they're printed?** They go by the unrounded ones, so the table can seem to contradict its legend, that no other rule is as good in both gain and duplicates. `run programs/sort.asm` stars `full`, at 1.51x and 119.2 duplicates, beside `half`, at 1.51x and 91.1. `run programs/fibonacci.asm --predictor static` stars `blocks`, at 0.94x and 1.0, beside `calls`, at 1.00x and 1.0. I'd keep the stars, and say so in README.md.
