#!/bin/sh
# Tests the built program, $PROGRAM. It runs in an empty folder.
set -eu

"$PROGRAM" > out
grep -q '^checksum  *587858cc753364b6$' out

code=0
"$PROGRAM" --steps 0 2> err || code=$?
test "$code" = 2
