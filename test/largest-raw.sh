#!/bin/sh
# Raw recordings at all 80 columns for 100,000 steps, with 1,000 shots. The checksum is that of the
# `real` line with no `raw`.
set -eu

awk 'BEGIN {
  print "raw"
  print "model 20 39 0 79 80"
  for (shot = 0; shot < 1000; shot++) print "shot", shot * 100, 8 + shot * 7 % 64
}' > field.txt

{ cat field.txt; echo "real 24 24 20 59 100"; } > trial.txt
"$PROGRAM" --survey trial.txt --steps 100000 --echoes >> field.txt
"$PROGRAM" --survey field.txt --steps 100000 --nodes 1 --slots 50 > out
grep -q '^checksum        876746779dca2dbe$' out
