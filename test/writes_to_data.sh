#!/bin/sh
# Writes to data mustn't search any traces, on the built emulator, $PROGRAM. Each run takes about a
# second, but minutes if they do.
set -eu

cat > stores.asm <<'ASM'
again: sw  r1, 0x1000(r0)
       jmp again
ASM

# The trace that's being built grows to a million instructions, half of them stores.
timeout 30 "$PROGRAM" run stores.asm --rule full --width 1000000 --limit 3000000 > report
grep -q '^0x0004 .* jmp 0x0000  *500,000$' report

# The cache has the most sets that it can.
timeout 30 "$PROGRAM" run stores.asm --rule full --sets 16384 --limit 40000000 > report
grep -q '^The program was stopped after 40,000,000 instructions' report
