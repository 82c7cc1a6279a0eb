#!/bin/sh
# Runs the sample programs on the built emulator, $PROGRAM. It starts in an empty folder.
set -eu
programs=$(dirname "$0")/../programs

# Checks what a sample prints, and that its bytes get the same report as its source.
check() {
  name=$1
  shift
  "$PROGRAM" run "$programs/$name.asm" > from_source
  printf '%s\n' "$@" > expected
  sed '/^The program halted/,$d' from_source | diff expected -

  "$PROGRAM" assemble "$programs/$name.asm" -o "$name.bin"
  "$PROGRAM" run "$name.bin" > from_bytes
  sed '/^\* No other/q' from_source > expected
  sed '/^\* No other/q' from_bytes | diff expected -
}

check collatz 6171 261
check fibonacci 46368
check patch 669
check sort 41 33214 65484

# The sieve that rewrites itself completes the same instructions under every rule.
"$PROGRAM" log patch.bin > uncached
for rule in full half loops calls both blocks; do
  "$PROGRAM" log patch.bin --rule "$rule" | cmp uncached -
done

# So it does under every predictor.
for predictor in static bimodal gshare; do
  "$PROGRAM" log patch.bin --rule full --predictor "$predictor" | cmp uncached -
done
