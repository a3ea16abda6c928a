#!/bin/sh
# The largest pools finish in good time on a real clock. This takes about a minute, so run it by
# hand, from an empty folder, with the built program's path in PROGRAM.
set -eu

# Usage: expect SECONDS CHECKSUM TRACE OPTION...
# SECONDS limits the processor time, and CHECKSUM is the image's. TRACE is the cksum of every line
# that --trace prints, but for the image and its checksum.
expect() {
  seconds=$1 checksum=$2 trace=$3
  shift 3
  if ! (ulimit -t "$seconds"; exec "$PROGRAM" "$@" --trace > out); then
    echo "$*: didn't finish in $seconds s"
    exit 1
  fi
  grep -q "^checksum        $checksum$" out
  test "$(grep -Ev '^([|+]|checksum)' out | cksum | cut -d ' ' -f 1)" = "$trace"
}

# The owner allowed each run three times what an easier one took when they reported it as slow.
# In order, those took 31 s with --slots 500, 59 s with --slots 6, and 48 s with no loss.
expect $((3 * 31)) 3da06b28cc810803 2608417708 --steps 100000 --nodes 1 --slots 20000
expect $((3 * 59)) be41170d559b663d 679919664 --steps 20000 --nodes 200 --slots 100
expect $((3 * 48)) d1eee773f2eace78 2435690329 --steps 5000 --nodes 200 --slots 100 --loss 30
