#!/bin/sh
# The limits themselves are allowed.
set -eu

"$PROGRAM" --steps 3 --nodes 1 --slots 20000 > out
grep -q '^total time      90 ms$' out
grep -q '^slots used      3 of 20000 on the fullest node$' out

"$PROGRAM" --steps 60 --nodes 1 > alone
"$PROGRAM" --steps 60 --nodes 1000 --slots 20 > out
test "$(grep '^checksum' out)" = "$(grep '^checksum' alone)"

# This checksum is that of --steps 100000 --nodes 1 --slots 100.
"$PROGRAM" --steps 100000 > out
grep -q '^checksum        3da06b28cc810803$' out
