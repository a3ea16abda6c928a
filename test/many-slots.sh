#!/bin/sh
# With a slot for every step, the time should grow with steps × slots, and no faster. This takes
# under 2 s. The limit is there to catch growth with steps × slots × slots, which took over 150 s.
set -eu

timeout 90 "$PROGRAM" --steps 6000 --slots 6000 --nodes 1 > uninterrupted
grep -q '^repeated steps  0$' uninterrupted

"$PROGRAM" --steps 6000 > usual
test "$(grep '^checksum' usual)" = "$(grep '^checksum' uninterrupted)"
