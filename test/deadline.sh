#!/bin/sh
# The usual job takes 40,140 ms alone, so its deadline is 61,210 ms.
set -eu

expect_in_time() {
  timeout 60 "$PROGRAM" "$@" > out
  total=$(awk '$1 == "total" { print $3 }' out)
  if [ "$total" -gt 61210 ]; then
    echo "$*: took $total ms, which is past the deadline"
    exit 1
  fi
  grep -q '^checksum        a5f8cfa2be4935f4$' out
}

expect_in_time --loss 50

# The helpers' work counts on top of the 2,214 steps that the imager repeats alone.
expect_in_time --latency 1000
test "$(grep ' ms: ' out)" = '21070 ms: gave up on the helpers with 600 steps to go; finishing alone'
test "$(awk '$1 == "repeated" { print $3 }' out)" -gt 2214

# No order reaches a helper in time.
expect_in_time --latency 100000
grep -v '^[|+]' out > figures
diff - figures <<END
21070 ms: gave up on the helpers with 600 steps to go; finishing alone
checksum        a5f8cfa2be4935f4
steps           600
repeated steps  2214
forward pass    27070 ms
waiting         22140 ms
total time      61210 ms
slots used      6 of 6 on the fullest node
END

expect_in_time --latency 2147483647
expect_in_time --latency 50
expect_in_time --latency 50 --loss 30
