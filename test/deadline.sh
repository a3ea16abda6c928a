#!/bin/sh
# The usual job takes 40,140 ms alone, so its deadline is 61,210 ms.
set -eu

expect_in_time() {
  timeout 60 "$PROGRAM" "$@" > out
  total=$(awk '$1 == "total" { print $3 }' out)
  if [ "$total" -gt 61210 ]; then
    echo "$*: took $total ms, which is past the deadline"
    exit 1
  fi
  grep -q '^checksum        587858cc753364b6$' out
}

expect_in_time --loss 50
expect_in_time --latency 1000
expect_in_time --latency 2147483647
