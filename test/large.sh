#!/bin/sh
# Runs a long trace, and a cartridge with 256 full banks, through the built program.
set -e

"$PROGRAM" demo -o game.trace
"$PROGRAM" demo --seed 1 | cmp - game.trace
"$PROGRAM" demo --seed 2 -o other.trace
if cmp -s other.trace game.trace; then echo 'the seed is ignored'; exit 1; fi

grep -v '^window' game.trace > body
{ cat game.trace; for _ in 1 2 3 4 5 6 7 8 9; do cat body; done; } | "$PROGRAM" regions - > table
counted=$(awk '$1 == "total" { print $2 + $3 + $4 }' table)
test "$counted" -eq $((10 * $(grep -c '^[RWX] ' game.trace)))

"$PROGRAM" regions game.trace --from 1000001 > table
counted=$(awk '$1 == "total" { print $2 + $3 + $4 }' table)
test "$counted" -eq "$(tail -n +1000001 game.trace | grep -c '^[RWX] ')"

awk 'BEGIN {
  print "window rom 8000 BFFF"
  for (bank = 0; bank < 256; bank++) {
    print "bank rom", bank
    if (bank == 200) print "W 9ABC"
    for (address = 32768; address < 49152; address++) printf "X %X\n", address
  }
}' | "$PROGRAM" map - > banks.svg
test "$(grep -c "class='panel'" banks.svg)" -eq 256
test "$(grep -o 'rom:[0-9]* [0-9A-F-]* written' banks.svg | sort -u)" = 'rom:200 9ABC written'

# Every other byte is a mark, which is as many as a panel can have.
awk 'BEGIN { for (address = 0; address < 65536; address += 2) printf "W %X\nX %X\nX %X\n", address, address, address + 1 }' |
  "$PROGRAM" map - > marks.svg
test "$(grep -c "class='ring'" marks.svg)" -eq 32768
grep -q '>32,769 without a label' marks.svg
