#!/bin/sh
# Patches a routine a million times on the built emulator, $PROGRAM, beside many traces and then
# beside very long ones. Each run takes a second or two, but minutes if a write searches them.
set -eu

# Checks the report for two rules, and that all six take no more than seconds.
check() {
  timeout 30 "$PROGRAM" run "$@" -r loops -r calls > report
  diff - report
  timeout 30 "$PROGRAM" run "$@" > report
}

# The branches fill the cache. The routine is about 800 bytes from its caller.
{
  printf 'li r8, 1\nlw r9, factor(r0)\nli r1, 1000\nwarm:\n'
  for i in $(seq 500); do
    printf 'mul r8, r8, r9\nblt r8, r0, s%s\naddi r4, r4, 1\ns%s: addi r8, r8, 12345\n' $i $i
  done
  cat <<'ASM'
        addi r1, r1, -1
        bne  r1, r0, warm
        lw   r2, turns(r0)
again:  li   r1, 4
inner:  call patch
        addi r1, r1, -1
        bne  r1, r0, inner
        sb   r2, patch + 2(r0)
        addi r2, r2, -1
        bne  r2, r0, again
        halt
factor: .word 1103515245
turns:  .word 1000000
ASM
  yes '.word 0' | head -n 200
  printf 'patch: addi r3, r3, 0\nret\n'
} > many.asm

check many.asm --sets 512 --ways 32 --width 64 --branches 16 --top 3 <<'REPORT'
The program halted after 25,752,585 instructions.
The cache has 512 sets of 32 traces, each of up to 64 instructions and 16 branches.

loops   ends a trace at a backward branch or jump
calls   ends a trace at a call, a return or a computed jump

rule     per cycle   gain    hit  partial   miss      held  duplicates  wasted      built  evicted  overwritten
off           2.10  1.00x
loops *       2.54  1.21x  29.6%    11.0%  59.4%  454634.0    452623.6   99.6%  2,028,156   19,932    2,000,000
calls *       2.82  1.34x  76.7%    12.2%  11.0%  457475.3    455460.9   99.6%  1,027,863   19,664    1,000,000

per cycle: instructions supplied. held, duplicates: instructions in the cache, on average.
* No other rule here is as good in both gain and duplicates, and better in one.

Most copies in the cache at once, for 3 of 2,010 duplicated instructions:

address  label   instruction         loops  calls
0x0878   s135    addi r8, r8, 12345    362    311
0x087c   s135+4  mul r8, r8, r9        362    311
0x0880   s135+8  blt r8, r0, 0x0888    362    311
REPORT

cat > long.asm <<'ASM'
       jmp  main
step:  addi r4, r4, 1
       addi r5, r5, 1
       addi r6, r6, 1
       addi r7, r7, 1
patch: addi r3, r3, 0
       ret
main:  lw   r1, turns(r0)
warm:  addi r2, r2, 1
       bne  r2, r1, warm
again: call step
       sb   r2, patch + 2(r0)
       addi r2, r2, -1
       bne  r2, r0, again
       halt
turns: .word 1000000
ASM

check long.asm --width 1000000 --branches 1000000 <<'REPORT'
The program halted after 12,000,003 instructions.
The cache has 64 sets of 4 traces, each of up to 1,000,000 instructions and 1,000,000 branches.

loops   ends a trace at a backward branch or jump
calls   ends a trace at a call, a return or a computed jump

rule     per cycle   gain    hit  partial   miss       held  duplicates  wasted      built  evicted  overwritten
off           3.00  1.00x
loops *       3.00  1.00x  25.0%     0.0%  75.0%        6.0         2.0   33.3%          2        0            0
calls         3.00  1.00x  25.0%    25.0%  50.0%  1625009.9   1625001.9  100.0%  1,000,005        0    1,000,000

per cycle: instructions supplied. held, duplicates: instructions in the cache, on average.
* No other rule here is as good in both gain and duplicates, and better in one.

Most copies in the cache at once, for 5 of 5 duplicated instructions:

address  label     instruction         loops      calls
0x0020   warm      addi r2, r2, 1          2  1,000,000
0x0024   warm+4    bne r2, r1, 0x0020      2  1,000,000
0x0028   again     call 0x0004             0          3
0x0030   again+8   addi r2, r2, -1         0          2
0x0034   again+12  bne r2, r0, 0x0028      0          2
REPORT
