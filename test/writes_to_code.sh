#!/bin/sh
# Writes to code mustn't be slowed by the traces that they leave alone, on the built emulator,
# $PROGRAM. Each program fills the cache, with many traces or with very long ones, and then patches
# a routine a million times. That takes a second or two, but minutes if a write searches the traces.
set -eu

# Prints code that goes through 500 branches, on changing paths, for this many turns.
many_traces() {
  printf 'li r8, 1\nlw r9, factor(r0)\nli r1, %s\nwarm:\n' "$1"
  for i in $(seq 500); do
    printf 'mul r8, r8, r9\nblt r8, r0, s%s\naddi r4, r4, 1\ns%s: addi r8, r8, 12345\n' $i $i
  done
  printf 'addi r1, r1, -1\nbne r1, r0, warm\n'
}

# Prints a loop that counts r2 up from 0 to `turns`.
long_traces() {
  printf 'lw r1, turns(r0)\nwarm: addi r2, r2, 1\nbne r2, r1, warm\n'
}

# Prints the routine that's patched, after this many empty words.
patch_after() {
  yes '.word 0' | head -n "$1"
  printf 'patch: addi r3, r3, 0\nret\n'
}

# Checks the report for two rules, and that all six take no more than seconds.
check_report() {
  timeout 30 "$PROGRAM" run "$@" -r loops -r calls > report
  diff - report
  timeout 30 "$PROGRAM" run "$@" > report
}

# The routine is about 800 bytes from its caller.
{
  many_traces 1000
  cat <<'ASM'
        lw   r2, turns(r0)
again:  li   r1, 4
inner:  call patch
        addi r1, r1, -1
        bne  r1, r0, inner
        sb   r2, patch + 2(r0)
        addi r2, r2, -1
        bne  r2, r0, again
        halt
factor: .word 1103515245
turns:  .word 1000000
ASM
  patch_after 200
} > many.asm

check_report many.asm --sets 512 --ways 32 --width 64 --branches 16 --top 3 <<'REPORT'
The program halted after 25,752,585 instructions.
The cache has 512 sets of 32 traces, each of up to 64 instructions and 16 branches.

loops   ends a trace at a backward branch or jump
calls   ends a trace at a call, a return or a computed jump

rule     per cycle   gain    hit  partial   miss      held  duplicates  wasted      built  evicted  overwritten
off           2.10  1.00x
loops *       2.54  1.21x  29.6%    11.0%  59.4%  454634.0    452623.6   99.6%  2,028,156   19,932    2,000,000
calls *       2.82  1.34x  76.7%    12.2%  11.0%  457475.3    455460.9   99.6%  1,027,863   19,664    1,000,000

per cycle: instructions supplied. held, duplicates: instructions in the cache, on average.
* No other rule here is as good in both gain and duplicates, and better in one.

Most copies in the cache at once, for 3 of 2,010 duplicated instructions:

address  label   instruction         loops  calls
0x0878   s135    addi r8, r8, 12345    362    311
0x087c   s135+4  mul r8, r8, r9        362    311
0x0880   s135+8  blt r8, r0, 0x0888    362    311
REPORT

{
  cat <<'ASM'
       jmp  main
step:  addi r4, r4, 1
       addi r5, r5, 1
       addi r6, r6, 1
       addi r7, r7, 1
patch: addi r3, r3, 0
       ret
main:
ASM
  long_traces
  cat <<'ASM'
again: call step
       sb   r2, patch + 2(r0)
       addi r2, r2, -1
       bne  r2, r0, again
       halt
turns: .word 1000000
ASM
} > long.asm

check_report long.asm --width 1000000 --branches 1000000 <<'REPORT'
The program halted after 12,000,003 instructions.
The cache has 64 sets of 4 traces, each of up to 1,000,000 instructions and 1,000,000 branches.

loops   ends a trace at a backward branch or jump
calls   ends a trace at a call, a return or a computed jump

rule     per cycle   gain    hit  partial   miss       held  duplicates  wasted      built  evicted  overwritten
off           3.00  1.00x
loops *       3.00  1.00x  25.0%     0.0%  75.0%        6.0         2.0   33.3%          2        0            0
calls         3.00  1.00x  25.0%    25.0%  50.0%  1625009.9   1625001.9  100.0%  1,000,005        0    1,000,000

per cycle: instructions supplied. held, duplicates: instructions in the cache, on average.
* No other rule here is as good in both gain and duplicates, and better in one.

Most copies in the cache at once, for 5 of 5 duplicated instructions:

address  label     instruction         loops      calls
0x0020   warm      addi r2, r2, 1          2  1,000,000
0x0024   warm+4    bne r2, r1, 0x0020      2  1,000,000
0x0028   again     call 0x0004             0          3
0x0030   again+8   addi r2, r2, -1         0          2
0x0034   again+12  bne r2, r0, 0x0028      0          2
REPORT

# The remaining runs vary the cache's shape, and the `gap` before the word that's patched. Here the
# filling is a path through the routine, so the first of its traces starts at the same address as
# those that are overwritten.
check_speed() {
  filler=$1 gap=$2
  shift 2
  {
    cat <<'ASM'
         call routine
         lw   r2, turns(r0)
again:   li   r1, 2
inner:   call routine
         addi r1, r1, -1
         bne  r1, r0, inner
         sb   r2, patch + 2(r0)
         addi r2, r2, -1
         bne  r2, r0, again
         halt
factor:  .word 1103515245
turns:   .word 1000000
routine: bne  r2, r0, patch
ASM
    $filler
    echo ret
    patch_after "$gap"
  } > p.asm

  echo "$filler, with a gap of $gap: $*"
  timeout 30 "$PROGRAM" run p.asm -r loops -r calls "$@" > report

  # Every turn overwrote a trace.
  grep -q '^calls .* [1-9],[0-9]*,[0-9]*$' report
}

for gap in 0 300 8192 14000; do
  check_speed 'many_traces 300' $gap --sets 512 --ways 32 --width 64 --branches 16
  check_speed 'many_traces 300' $gap --sets 16384 --ways 32 --width 64 --branches 16
  check_speed long_traces $gap --sets 64 --width 1000000 --branches 1000000
done

check_speed 'many_traces 300' 0 --sets 1 --ways 8192 --width 64 --branches 16
check_speed long_traces 0 --sets 1 --ways 16 --width 1000000 --branches 1000000
