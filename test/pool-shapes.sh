#!/bin/sh
# However the largest pool is shared among the nodes, and whatever goes wrong, 2,500 steps take well
# under 30 s of processor time.
set -eu

"$PROGRAM" --steps 2500 > usual
for nodes in 10 100 500; do
  for faults in '' '--loss 30' '--crash 1@9000+500 --crash 2@20000 --stall 3@0'; do
    options="--steps 2500 --nodes $nodes --slots $((20000 / nodes)) $faults"
    if ! (ulimit -t 30; exec "$PROGRAM" $options > out); then
      echo "$options: didn't finish in 30 s"
      exit 1
    fi
    test "$(grep '^checksum' out)" = "$(grep '^checksum' usual)"
  done
done
