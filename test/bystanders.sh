#!/bin/sh
# Patching code mustn't be slowed by the traces that it leaves alone, on the built emulator,
# $PROGRAM. This varies what those are, the cache's shape, and where the routine lies. Each run
# takes about a second, but minutes if every turn of the patching loop looks through them.
set -eu

# Each of these fills the cache, and leaves r1 at 0.
many_traces() {
  printf 'li r8, 1\nlw r9, factor(r0)\nli r1, 300\nwarm:\n'
  for i in $(seq 500); do
    printf 'mul r8, r8, r9\nblt r8, r0, s%s\naddi r4, r4, 1\ns%s: addi r8, r8, 12345\n' $i $i
  done
  printf 'addi r1, r1, -1\nbne r1, r0, warm\n'
}

long_traces() {
  printf 'lw r1, turns(r0)\nwarm: addi r1, r1, -1\nbne r1, r0, warm\n'
}

# The filling is a path through the routine, so the first of its traces starts at the same address
# as those that are overwritten. `gap` is how many words lie before the word that's patched.
check() {
  filler=$1 gap=$2
  shift 2
  {
    cat <<'ASM'
         call routine
         lw   r2, turns(r0)
again:   li   r1, 2
inner:   call routine
         addi r1, r1, -1
         bne  r1, r0, inner
         sb   r2, patch + 2(r0)
         addi r2, r2, -1
         bne  r2, r0, again
         halt
factor:  .word 1103515245
turns:   .word 1000000
routine: bne  r2, r0, patch
ASM
    $filler
    echo ret
    yes '.word 0' | head -n "$gap"
    printf 'patch: addi r3, r3, 0\nret\n'
  } > p.asm

  echo "$filler, with a gap of $gap: $*"
  timeout 30 "$PROGRAM" run p.asm -r loops -r calls "$@" > report

  # Every turn overwrote a trace.
  grep -q '^calls .* [1-9],[0-9]*,[0-9]*$' report
}

for gap in 0 300 8192 14000; do
  check many_traces $gap --sets 512 --ways 32 --width 64 --branches 16
  check many_traces $gap --sets 16384 --ways 32 --width 64 --branches 16
  check long_traces $gap --sets 64 --width 1000000 --branches 1000000
done

check many_traces 0 --sets 1 --ways 8192 --width 64 --branches 16
check long_traces 0 --sets 1 --ways 16 --width 1000000 --branches 1000000
