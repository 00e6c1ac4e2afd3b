#!/bin/sh
# Cuts the demo's trace where a stopped emulator would, at the end of a block. What's left has to be
# refused at its last line, or else be listed like the whole lines that it came from.
set -e

"$PROGRAM" demo -o game.trace

for blocks in $(seq 100); do
  echo "$blocks blocks"
  head -c $((blocks * 4096)) game.trace > part
  lines=$(grep -c '' part)
  status=0
  "$PROGRAM" regions part > printed 2> message || status=$?

  # The demo's addresses have four digits, so a shorter last line is an access that isn't whole.
  if tail -n 1 part | grep -Eqx '[RWX]( .{0,3})?'; then
    test "$status" -eq 1
    test ! -s printed
    grep -q "^memcurve: line $lines: " message
  else
    head -n "$lines" game.trace | "$PROGRAM" regions - | cmp - printed
  fi
done
