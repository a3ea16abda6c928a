#!/bin/sh
# 100,000 steps, with 1,000 shots and all 80 echoes in full. The checksum is that of a separate,
# plain version, which kept every step in memory.
set -eu

awk 'BEGIN {
  print "model 20 39 0 79 80"
  for (shot = 0; shot < 1000; shot++) print "shot", shot * 100, 8 + shot * 7 % 64
  for (column = 0; column < 80; column++) {
    printf "echo %d", column
    for (step = 1; step <= 100000; step++) {
      printf " %d", (step * 7919 + column * 104729) % 200001 - 100000
    }
    print ""
  }
}' > largest.txt

"$PROGRAM" --survey largest.txt --steps 100000 --nodes 1 --slots 50 > out
grep -q '^checksum        bc37091b1d2d8135$' out
