#!/bin/sh
# Builds traces of a million instructions, many of them stores, on the built emulator, $PROGRAM.
# This takes under a second, but minutes if each store searches the trace that's being built.
set -eu

cat > stores.asm <<'ASM'
again: sw  r1, 0x1000(r0)
       jmp again
ASM

timeout 30 "$PROGRAM" run stores.asm --rule full --width 1000000 --limit 3000000 > report
grep -q '^0x0004 .* jmp 0x0000  *500,000$' report

# Nor may a store to data search the cache's sets.
timeout 30 "$PROGRAM" run stores.asm --rule full --sets 16384 --limit 40000000 > report
grep -q '^The program was stopped after 40,000,000 instructions' report
