#!/bin/sh
# Tests the limit on a chart's rows, at its real size, on $PROGRAM.
set -eu

# Runs assembly, and describes what came of it in the file named first. The output is cut off at
# 200 MB, which is more than any chart here should take, so a mistake can't make this endless.
run() {
  name=$1
  shift
  {
    code=0
    "$PROGRAM" --asm "$@" 2> message || code=$?
    echo "exit $code"
  } | head -c 200000000 | cksum > "$name"
}

expect_message() {
  [ "$(cat message)" = "$1" ] || { echo "expected '$1', but got '$(cat message)'"; exit 1; }
}

# With the options that follow, the output and exit code are those of --max-cycles at this cycle.
expect_stop_at() {
  cycle=$1
  shift
  run expected "$@" --max-cycles "$cycle"
  run got "$@"
  cmp -s expected got || { echo "$*: it didn't stop at cycle $cycle"; exit 1; }
}

stopped='the program was still running after 1,000,000 rows; give --totals, --to or --max-cycles'

printf 'a: addi r1, r1, 1\nj a\n' > endless
expect_stop_at 1000000 endless
expect_message "pipeline: $stopped"
expect_stop_at 1000009 endless --from 10
expect_message "pipeline: $stopped"

# This takes 1,200,065 cycles, and many of them have two notes.
cat > long <<'END'
        li r2, 20
outer:  li r1, 15000
inner:  addi r1, r1, -1
        bne r1, r0, inner
        addi r2, r2, -1
        bne r2, r0, outer
        sw r2, (r0)
        halt
END
expect_stop_at 1200064 long --from 200065
expect_message "pipeline: $stopped"
expect_stop_at 1200065 long --from 200066
expect_message ''

# Any of the three options lifts the limit, from both the run and its chart.
expect_whole_run() {
  rows=$1
  shift
  "$PROGRAM" --asm long "$@" > out
  grep -qx 'cycles, by what was in write-back *1,200,065' out
  [ "$(grep -c '^ *[0-9]' out)" = "$rows" ] || { echo "$*: expected $rows rows"; exit 1; }
}

expect_whole_run 0 --totals
expect_whole_run 3 --to 3
expect_whole_run 1000001 --to 1000001
expect_whole_run 1200065 --max-cycles 2000000

# With a bad load for its halt, it faults in cycle 1,200,063, and ends in the next.
sed 's/halt/lw r3, -1(r0)/' long > faulty
fault='line 8: instruction 7 (lw r3, -1(r0)) uses word -1, which is outside memory'
expect_stop_at 1200062 faulty --from 200063
expect_message "pipeline: $stopped"
expect_stop_at 1200063 faulty --from 200064
expect_message "pipeline: $fault; $stopped"
expect_stop_at 1200064 faulty --from 200065
expect_message "pipeline: $fault"
