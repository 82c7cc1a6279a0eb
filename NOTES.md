# Notes

## Open questions
SPEC.md is a brief, so these were decided here. Each changes the numbers in the report.
- **How is a trace chosen when several start at one address?** Prediction is perfect: the one that follows the real path furthest is used. So the report measures the cache and its ending rules, and not a predictor.
- **What does a cycle cost?** Every fetch takes one cycle, from the cache or from memory, and nothing else takes any. A partial match has no penalty.
- **What counts as wasted space?** Every copy of an instruction after the first, averaged over the cycles of the run. The unused room at the end of a short trace isn't counted.

## Rules that must always hold
1. My program completes exactly the same instructions, in the same order, with the cache on or off.
2. A trace is used only as far as its branch outcomes agree with the path that my program really takes.
3. When my program writes to code, every trace that contains those bytes is removed, and no other.
4. The cache never has more traces, or longer ones, than I configured.
5. The report's counts are true: each completed instruction is counted once, and the copies that it reports are the copies that the cache held.
6. No program, however damaged, crashes the emulator. A bad instruction stops the machine with a message.
