#!/bin/sh
# Runs the long examples through $PROGRAM, which takes every fast route at its real size. Each
# checksum is of what the program printed before it had traces, plans or replays.
set -eu

examples=$(dirname "$0")/../examples

expect_sum() {
  expected=$1
  example=$2
  shift 2
  sum=$("$PROGRAM" --hex "$examples/$example.hex" "$@" 2> err | cksum)
  [ "$sum" = "$expected" ] || { echo "$example $*: expected $expected, but got $sum"; exit 1; }
}

expect_sum '3961173066 315625' sort --totals
expect_sum '3686977273 627103' matrix --totals
expect_sum '860726588 832' primes --totals

# Rows late in a run. The second has a new heading in it, as the numbers reach ten digits.
expect_sum '2330246892 321443' sort --from 1200000000 --to 1200000049
expect_sum '376556150 2799840' matrix --from 999990000 --to 1000010000

# A whole chart, which is stopped with instructions in flight.
expect_sum '1362243636 202829845' sort --max-cycles 2000000
expect_sum '82430599 167391248' primes --max-cycles 2000000
