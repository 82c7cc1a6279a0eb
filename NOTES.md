# Notes

## Open questions
SPEC.md is a brief, so these were decided here.
- **How is a trace chosen when several start at one address?** Prediction is perfect: the one that follows the real path furthest is used. So the report measures the cache and its ending rules, and not a predictor.
- **What does a cycle cost?** Every fetch takes one cycle, from the cache or from memory, and nothing else takes any. A partial match has no penalty.
- **What counts as wasted space?** Every copy of an instruction after the first, averaged over the cycles of the run. The unused room at the end of a short trace isn't counted.
- **Should output survive a kill?** Output to a file or a pipe is buffered, so killing a program that never halts loses its last lines. `--limit` stops one without loss. Writing each line at once would keep them, but slow a program that prints a lot.
- **How large a cache has to be fast?** A fetch searches the traces of one set, and a write to cached code may search every set. With thousands of ways or sets, an unlucky program runs about a hundred times slower. An index by address would avoid that, at some cost to every run.

## Rules that must always hold
1. My program completes exactly the same instructions, in the same order, with the cache on or off.
2. A trace is used only as far as its branch outcomes agree with the path that my program really takes.
3. When my program writes to code, every trace that contains those bytes is removed, and no other.
4. The cache never has more traces, or longer ones, than I configured.
5. The report's counts are true: each completed instruction is counted once, and the copies that it reports are the copies that the cache held.
6. No program, however damaged, crashes the emulator. A bad instruction stops the machine with a message.
7. `assemble` saves nothing unless my source assembles, and never saves over that source.

## Other rules
- A trace that `--limit` cuts short counts as a partial match.
- Where code was rewritten, the table of copies shows the instruction that the address had when it first reached its most copies.
- Of addresses with equally many copies, `--top` keeps the lowest.
- A line of assembly ends at LF or CR LF, so a comment goes on past a CR alone. A comment may have bytes that aren't UTF-8.
- In assembly, only a decimal number may have a minus sign, and there's no subtraction: write `end + -4`.
