#!/bin/sh
# Runs the built program, $PROGRAM, at sizes that the other tests don't reach.
set -eu

# Runs the program, and leaves what it prints in the file out. The nodes have to get each of these
# runs done together. Those that give up are in deadline.sh.
run() {
  "$PROGRAM" "$@" > out
  if grep 'gave up' out; then
    echo "$*: shouldn't have given up"
    exit 1
  fi
}

checksum() { awk '$1 == "checksum" { print $2 }' out; }

expect_checksum() {
  expected=$1
  shift
  run "$@"
  if [ "$(checksum)" != "$expected" ]; then
    echo "$*: expected checksum $expected, but got $(checksum)"
    exit 1
  fi
}

# One node with a slot for every step is an uninterrupted run.
usual=a5f8cfa2be4935f4
expect_checksum $usual --nodes 1 --slots 600
grep -q '^repeated steps  0$' out

expect_checksum $usual

# The example in README.md. A change to the plan may move these figures, and then both have to change.
expect_checksum $usual --crash 2@8000 --stall 3@12000+500
sed -n '/^    8125 ms/,/^    slots used/s/^    //p' "$(dirname "$0")/../README.md" | diff - out
grep -v '^[|+]' out > figures
diff - figures <<END
8125 ms: node 2 went silent with 508 steps to go; kept 19 snapshots, and respaced for 18 slots
12181 ms: node 3 had a transfer stall with 307 steps to go; kept 9 snapshots, and respaced for 12 slots
12760 ms: node 3 is back with 288 steps to go; kept 11 snapshots, and respaced for 18 slots
checksum        $usual
steps           600
repeated steps  1592
forward pass    6277 ms
waiting         243 ms
total time      18520 ms
slots used      6 of 6 on the fullest node
END

expect_checksum $usual --crash 1@7000 --crash 2@7000 --crash 3@7000 --crash 4@7000+5000
expect_checksum $usual --nodes 100 --slots 1 --loss 10
expect_checksum $usual --latency 15 --loss 30

# On a slow network, the imager computes some of these itself.
expect_checksum $usual --latency 35 --trace
grep -q '^repeated steps  2299$' out
grep -Eq 'node 0 builds step [0-9]+ from (rest|its own)' out

# Helpers that start late build on the imager's snapshots. Without those, they'd repeat 3,046 steps.
expect_checksum $usual --crash 1@0+9000 --crash 2@0+9000 --crash 3@0+9000 --crash 4@0+9000
grep -q '^repeated steps  1542$' out

run --steps 10000 --nodes 1 --slots 200
expect_checksum "$(checksum)" --steps 10000 --nodes 9 --loss 5 --crash 3@150000 --stall 5@200000

code=0
"$PROGRAM" --steps 0 2> err || code=$?
test "$code" = 2

# A report that couldn't be written isn't a success.
code=0
"$PROGRAM" --steps 1 > /dev/full 2> err || code=$?
test "$code" = 3
