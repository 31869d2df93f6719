#!/bin/sh
# Runs the most data, and long runs that start with data, through $PROGRAM.
set -eu

. "$(dirname "$0")/helpers.sh"

# Every word of memory is given, on one line, or on a line each from the last to the first. Word n
# has 2n - 65535, so none is zero.
awk 'BEGIN {
  printf ".data 0: -65535"
  for (at = 1; at < 65536; at++) printf ", %d", 2 * at - 65535
  print ""
}' > one_line
awk 'BEGIN {
  for (at = 65535; at >= 0; at--) printf ".data %064d: %064d\n", at, 2 * at - 65535
}' > many_lines
awk 'BEGIN { for (at = 0; at < 65536; at++) printf "  [%d] = %d\n", at, 2 * at - 65535 }' > words

# Negates r3 and adds the upper half of memory to it, which comes to 2^30. It does that 101 times,
# which is long enough for traces, plans and replays.
cat > code <<'END'
        li r4, 16384
        add r4, r4, r4
        li r5, 101
again:  sub r3, r0, r3
        li r1, 0
loop:   add r6, r1, r4
        lw r2, 0(r6)
        add r3, r3, r2
        addi r1, r1, 1
        blt r1, r4, loop
        addi r5, r5, -1
        bne r5, r0, again
END

for data in one_line many_lines; do
  for options in '--totals' '--to 200000' '--from 20000000 --to 20005000'; do
    cat "$data" code | "$PROGRAM" --asm - $options > out
    expect_line ' r3 = 1073741824'
    grep '^  \[' out | cmp - words
  done
done

# The first pass forwards each word that it loads, in order, though most of its rows are replayed.
cat code one_line | "$PROGRAM" --asm - --to 262149 > out
seq 1 2 65535 > upper_half
sed -n 's/.*forward r2 = \([0-9]*\) from 6 lw.*/\1/p' out | cmp - upper_half

# This program goes the same way whatever it loads, so its totals are the same with no data.
"$PROGRAM" --asm code --totals | sed '/^registers/,$d' > totals
sed -n '/^cycles, by/,/^$/p' out | cmp - totals
