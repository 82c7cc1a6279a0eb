#!/bin/sh
# Locks every address of the largest program on the built emulator, $PROGRAM.
set -eu

# Each word of memory is a block of its own, and the program goes through them all 100 times.
for next in $(seq 4 4 65532) 0; do echo "jmp $next"; done > jumps.asm
locks=$(seq 65532 -4 0 | sed 's/^/--lock /')
options='--rule blocks --width 1 --limit 1638400'

# The cache has room for a quarter of the blocks. Without locks, each is gone before its next turn.
"$PROGRAM" run jumps.asm $options --sets 1024 > report
grep -q '^blocks .*x  *0\.0%  .* 1,638,400  *1,634,304  *0$' report

# With them, the first quarter stays.
"$PROGRAM" run jumps.asm $options --sets 1024 $locks > report
grep -q '^blocks .*x  *24\.8%  .* 4,096  *0  *0$' report

printf 'Traces are locked at %s0xfffc.\n' "$(printf '0x%04x, ' $(seq 0 4 65528))" > expected
sed -n 3p report | cmp expected -

"$PROGRAM" log jumps.asm $options --sets 1024 $locks --cycles > log
test "$(grep -c ': hit$' log)" -eq $((99 * 4096))
