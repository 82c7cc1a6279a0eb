# Reviews

## 2027-01-09, at 00e675f
One bug, of speed. No wrong answer, panic or lost data was found.

### What was tried
- 10,000 random programs, most with stores to their own code, against a model written for this review from README.md. They had random sizes, locks, limits and predictors, and some were at both ends of memory. `log --cycles` and `run`'s figures, stars and tables agreed, apart from the tie in question 4. A quarter were also listed and assembled back to the same bytes.
- The edges of the options, 27 spellings of a lock's address, and about 30 odd lines of assembly.
- `assemble` onto its source by other paths, by hard and symbolic links, and through standard input and output. The source survived, and a failed assembly left the old output alone.
- Empty, cut and oversized programs, `assemble` piped into `log`, and a full or closed output.
- A label on every word of memory, a source of 3 million lines, the samples with very large sizes, and the figures in README.md.

### Bug 1: with very long traces, a program that rewrites its code takes minutes
Save this as slow.asm. It's a counting loop, and then a million calls of a routine that it patches.

           jmp  main
    step:  addi r4, r4, 1
           addi r5, r5, 1
           addi r6, r6, 1
           addi r7, r7, 1
    patch: addi r3, r3, 0
           ret
    main:  lw   r1, turns(r0)
    warm:  addi r2, r2, 1
           bne  r2, r1, warm
    again: call step
           sb   r2, patch + 2(r0)
           addi r2, r2, -1
           bne  r2, r0, again
           halt
    turns: .word 1000000

**Input:** `tmp/main run slow.asm --width 1000000 --branches 1000000`, with the default sets and ways.

**Right answer:** a report within seconds. The program completes only 12,000,003 instructions, and each write removes one short trace. NOTES.md excuses thousands of sets or ways, but not long traces, and test/long_traces.sh uses this width. No hardware is that wide, but it's how a user would ask what a cache with no limit on length could gain.

**What it did:** it printed its report after 350 s.

| `--width` and `--branches` | Time |
|-|-|
| the defaults | 0.3 s |
| 1,000 | 0.6 s |
| 100,000 | 37 s |
| 1,000,000 | 350 s |
| 1,000,000, with the `sb` going to `0x1000(r0)` | 0.4 s |

### For the owner to decide
These aren't counted as bugs.
1. **Should a write remove a locked trace?** It does, which is the open question in NOTES.md. `run programs/patch.asm -r loops --lock 0x28` has 1,035 traces overwritten, though the ticket says that a locked one stays for the rest of the run. SPEC.md requires the removal, so I'd keep it.
2. **Should `--width` have an upper limit?** A trace's memory grows with its length, and nothing bounds that. `a: jmp a` with `--width 1000000000 --limit 50000000` took 1.2 GB, five times as much as with a fifth of that limit.
3. **Should Ctrl-C lose the output?** `out r1` and then an endless loop, run into a file and interrupted after a second, left the file empty. NOTES.md allows that, but the "last lines" that are lost can be all of them.
4. **When rules tie for the most copies of rewritten code, which instruction should the table show?** NOTES.md says the one from when the address "first reached its most copies". The table takes it from the leftmost of those rules, even if another got there sooner. With `--branches 4 --limit 200 -r half -r calls`, the program below shows `li r2, 8` at 0x0004, although `calls` had its 4 copies earlier, of `li r2, 0`. The counts are right.

       again: addi r1, r1, 1
       patch: li   r2, 0
              andi r3, r1, 7
              bne  r3, r0, again
              sb   r1, patch + 2(r0)
              jmp  again
