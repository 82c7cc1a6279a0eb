#!/bin/sh
# Runs the largest predictor on the built emulator, $PROGRAM.
set -eu
largest='--penalty 1000 --counters 65536 --history 16 --returns 1000'

# Every word of memory but the last is a branch that static always guesses wrong.
{
  yes 'bne r0, r0, 0' | head -n 16383
  echo 'jmp 0'
} > branches.asm

"$PROGRAM" run branches.asm --predictor static $largest --limit 3276800 --top 20000 > report
grep -q '^The static predictor got 3,276,600 of 3,276,600 guesses wrong, which lost 3,276,600,000 cycles' report
test "$(grep -c '^0x.* bne r0, r0, 0x0000  *200  *200$' report)" -eq 16383

# This makes 1,500 nested calls, so the stack has lost the oldest 500 when it's time to return.
cat > deep.asm <<'ASM'
       li   r1, 1499
       call down
       halt
down:  beq  r1, r0, leave
       addi r14, r14, -4
       sw   r15, 0(r14)
       addi r1, r1, -1
       call down
       lw   r15, 0(r14)
       addi r14, r14, 4
leave: ret
ASM

"$PROGRAM" run deep.asm --predictor gshare $largest > report
grep -q '^0x0028  *leave  *ret  *1,500  *500$' report
