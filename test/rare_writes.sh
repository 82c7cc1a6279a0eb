#!/bin/sh
# Patches a routine only now and then, on the built emulator, $PROGRAM. So many traces are built
# between the writes that each finds the cache's directory dropped, and has to make another.
set -eu

{
  cat <<'ASM'
        li   r8, 1
        lw   r9, factor(r0)
        li   r2, 4
outer:  li   r1, 40000
inner:  call patch
ASM
  for i in $(seq 6); do
    printf 'mul r8, r8, r9\nblt r8, r0, s%s\naddi r4, r4, 1\ns%s: addi r8, r8, 12345\n' $i $i
  done
  cat <<'ASM'
        addi r1, r1, -1
        bne  r1, r0, inner
        out  r3
        sb   r2, patch + 2(r0)
        addi r2, r2, -1
        bne  r2, r0, outer
        halt
patch:  addi r3, r3, 9
        ret
factor: .word 1103515245
ASM
} > rare.asm

"$PROGRAM" run rare.asm -r full -r loops --sets 4 --ways 2 --top 2 > report
diff - report <<'REPORT'
360000
520000
640000
720000
The program halted after 4,160,223 instructions.
The cache has 4 sets of 2 traces, each of up to 16 instructions and 3 branches.

full    ends a trace only when it's full
loops   ends a trace at a backward branch or jump

rule     per cycle   gain   hit  partial   miss  held  duplicates  wasted    built  evicted  overwritten
off           4.11  1.00x
full          5.26  1.28x  7.5%    14.9%  77.6%  44.6        19.1   42.9%  292,169  292,160            7
loops *       5.28  1.28x  7.6%    13.1%  79.3%  36.7        13.8   37.4%  334,689  334,680            5

per cycle: instructions supplied. held, duplicates: instructions in the cache, on average.
* No other rule here is as good in both gain and duplicates, and better in one.

Most copies in the cache at once, for 2 of 29 duplicated instructions:

address  label    instruction     full  loops
0x0010   inner    call 0x0090        4      2
0x0014   inner+4  mul r8, r8, r9     4      2
REPORT
