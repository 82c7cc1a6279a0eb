# Notes

## Rules that must always hold
1. My program completes exactly the same instructions, in the same order, with the cache on or off, and under every predictor.
2. A trace is used only as far as its branch outcomes agree with the path that my program really takes.
3. When my program writes to code, every trace that contains those bytes is removed, and no other. Nothing else removes a locked trace: it's never evicted to make room.
4. The cache never has more traces, or longer ones, than I configured.
5. The report's counts are true: each completed instruction is counted once, and the copies that it reports are the copies that the cache held.
6. No program, however damaged, crashes the emulator. A bad instruction stops the machine with a message.
7. `assemble` saves nothing unless my source assembles, and never saves over that source, or under a name that ends in `.asm`.
8. A guess depends only on what ran before it, so the same guesses are wrong with the cache on or off, under every rule and size.
9. Each wrong guess ends its cycle and costs the penalty exactly once. Nothing else loses a cycle.
10. Over a run, writes to code aren't slowed by the number or length of the traces that they leave alone.

## Other rules
- The unused room at the end of a short trace doesn't count as wasted.
- A trace that `--limit` cuts short counts as a partial match.
- The word after 0xfffc is 0x0000, both for a branch to the next word and for a return address.
- Where code was rewritten, the report's tables count everything that was at the address. The table of copies shows the instruction that it had when it first reached its most copies, under the leftmost rule if several tie. The table of wrong guesses shows the one at its last wrong guess.
- Of addresses with equally many copies, or equally many wrong guesses, `--top` keeps the lowest.
- If no instruction completed, the report says only that, and doesn't list the locks.
- `log` writes its numbers without commas, as in `cycle 1002: miss, then 1000 lost`.
- Output needn't survive a kill. To a file or a pipe it's buffered, so an interrupted run may lose all of it. `--limit` stops one without loss.
- A bad value for an option is refused even if it wouldn't be used, such as a lock with the cache off, or a setting that the chosen predictor ignores.
- An address for `--lock` has no sign, and can't be a label or a sum. Its `0x` is in lower case, and its digits may be in either.
- A comment in assembly may have bytes that aren't UTF-8.
- In assembly, only a decimal number may have a minus sign, and there's no subtraction: write `end + -4`.
