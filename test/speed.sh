#!/bin/sh
# Checks that each fast route of $PROGRAM is still fast, which no other test would notice. Each is
# timed against a slower route of the same build, in processor time, so a slow or busy machine
# passes too. Each limit leaves at least three times the room that's needed.
#
# It needs `stet test --thorough --scripts`. A development build's traces are too slow to pass.
set -eu

examples=$(dirname "$0")/../examples

# Prints the hundredths of a second that this many cycles of a program take.
time_of() {
  program=$1
  cycles=$2
  shift 2
  (
    "$PROGRAM" --hex "$program" --max-cycles "$cycles" "$@" > /dev/null 2> err || true
    times > spent
  )
  grep -qF 'still running at --max-cycles' err || { echo "$program: $(cat err)" >&2; exit 1; }
  tail -n 1 spent | tr 'ms' '  ' | awk '{ printf "%d\n", 100 * (60 * ($1 + $3) + $2 + $4) }'
}

expect_within() {
  [ "$2" -le "$(($3 + 3))" ] || { echo "$1 took $2 hundredths of a second, and the limit is $3"; exit 1; }
}

# The yardstick is a chart that the pipeline draws, since its loop has too many passages to replay.
{ yes '41 00 0000' | head -n 60000; echo '50 00 0000'; } > branches
ticked=$(time_of branches 2000000)

replayed=$(time_of "$examples/sort.hex" 8000000)
expect_within 'A replayed chart' "$replayed" "$ticked"

# The add and the sub feed each other, so this loop has no plan. None of its branches is taken. It's
# over 20 times as slow if with_common_kinds (src/ops.stet) isn't inlined.
body='10 11 0002  42 00 0000  31 10 0000  41 00 0000  11 22 0001  42 11 0000'
{ yes "$body" | head -n 4; echo '50 00 0000'; } > tangled
traced=$(time_of tangled 200000000 --totals)
expect_within 'A traced loop' "$traced" "$((4 * ticked))"

for example in sort matrix; do
  planned=$(time_of "$examples/$example.hex" 600000000 --totals)
  expect_within "The plans of $example.hex" "$planned" "$((3 * traced / 2))"
done

# 500 branches each skip a store, and after each is one that could go back but never does. So the
# one loop seems to have 500 heads, and any of them would be slow to plan.
awk 'BEGIN {
  print "20 22 0001"
  for (at = 1; at < 1500; at += 3) printf "40 20 %04x  31 20 %04x  42 20 %04x\n", at + 2, at, at
  print "50 00 0000"
}' > heads
many_heads=$(time_of heads 10000000 --totals)
expect_within 'A loop with many heads' "$many_heads" "$((3 * ticked))"

# Writes a large endless loop, in which a few kinds of block come in proportions that the seed
# chooses. r1 counts the passes, so it's never 0 or less. A short loop comes first, so that the large
# one is met in a full batch.
draw_program() {
  awk -v seed="$1" '
    function below(n) { seed = (seed * 48271) % 2147483647; return int(seed / 16) % n }
    function emit(code, number) { printf "%s %04x\n", code, number; at++ }
    function work(  kind) {
      kind = below(4) ? usual_work : below(4)
      if (kind == 0) emit("31 10", below(30000))  # sw r1, n(r0)
      if (kind == 1) emit("30 20", below(30000))  # lw r2, n(r0)
      if (kind == 2) emit("15 22", 1)             # xor r2, r2, r1
      if (kind == 3) emit("41 00", 65535)         # a branch far away, never taken
    }
    function branch_over(code, size) {
      emit(code, at + size + 2)
      while (size--) work()
      emit("00 00", 0)
    }
    BEGIN {
      below(2); below(2)
      usual_work = below(4)
      blocks = 75 * 2 ^ below(6)
      for (kind = 0; kind < 5; kind++) share[kind] = below(2) ? 100 : 10 * below(2)
      emit("20 90", 20000); emit("20 99", 65535); emit("41 90", 1); emit("20 11", 1)
      while (blocks-- && at < 65000) {
        if (below(100) < share[0]) work()
        if (below(100) < share[1]) branch_over("40 10", 1)   # never taken
        if (below(100) < share[2]) branch_over("41 10", 22)  # always taken
        if (below(100) < share[3]) emit("42 10", at)         # a head, never gone back to
        if (below(100) < share[4]) emit("50 00", at + 1)
      }
      emit("50 00", 3)
    }'
}

# Whatever a program is like, looking for a fast route through it mustn't make its totals slow.
for seed in $(seq 40); do
  draw_program "$seed" > drawn
  totaled=$(time_of drawn 10000000 --totals)
  expect_within "The program drawn from seed $seed" "$totaled" "$((3 * ticked))"
done
