#!/bin/sh
# Runs the built program, $PROGRAM, on real files. It starts in an empty folder.
set -eu

printf 'li r1, 42\nout r1\nhalt\n' > answer.asm
"$PROGRAM" assemble answer.asm -o answer.bin
printf '\013\001\052\000\002\001\000\000\001\000\000\000' | cmp - answer.bin
