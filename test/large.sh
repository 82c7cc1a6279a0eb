#!/bin/sh
# Runs the largest program and the largest cache on the built emulator, $PROGRAM.
set -eu

# This fills all 64 KiB. Its loop at the top of memory rewrites itself on every turn, and then
# prints what it wrote there.
{
  echo 'lw r3, turns(r0)'
  yes 'addi r4, r4, 1' | head -n 16375
  cat <<'ASM'
again: addi r1, r1, 1
       sb   r1, patch + 2(r0)
patch: li   r2, 0
       add  r5, r5, r2
       bne  r1, r3, again
       out  r5
       halt
turns: .word 1048576
ASM
} > full.asm

"$PROGRAM" assemble full.asm -o full.bin
test "$(wc -c < full.bin)" -eq 65536

# The sum is that of 0 to 255, 4,096 times over.
printf '133693440\nThe program halted after 5,259,258 instructions.\n' > expected
"$PROGRAM" run full.bin --sets 16384 --ways 1000000 > report
head -n 2 report | diff expected -
