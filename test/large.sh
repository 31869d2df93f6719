#!/bin/sh
# Runs the longest program and some long runs through $PROGRAM. The totals were worked out by hand.
set -eu

. "$(dirname "$0")/helpers.sh"

# Adds 1 to a word of memory ten million times. Each time takes 5 instructions and a stall, and all
# but the last discard 2 more.
cat > loop <<'END'
20 20 2710  # addi r2, r0, 10000
20 30 03e8  # addi r3, r0, 1000
12 22 0003  # mul r2, r2, r3
30 10 0000  # lw r1, 0(r0)
20 11 0001  # addi r1, r1, 1
31 10 0000  # sw r1, 0(r0)
20 22 ffff  # addi r2, r2, -1
41 20 0003  # bne r2, r0, 3
00 00 0000  # nop
00 00 0000  # nop
END
"$PROGRAM" --hex loop --from 79999996 --to 79999996 > out
expect_line '79999996 3 lw r1, 0(r0) (discard) (discard) 7 bne 6 addi'
expect_line 'cycles, by what was in write-back 80,000,007'
expect_line ' an instruction 50,000,005'
expect_line 'forwarded operands 30,000,002'
expect_line 'stalls 10,000,000'
expect_line 'discarded instructions 19,999,998'
expect_line ' [0] = 10000000'

# A million rows of the chart.
"$PROGRAM" --hex loop --to 1000000 | grep -c '^ *[0-9]' > out
expect_line 1000000

# The longest program, in which each instruction needs the one before.
yes '20 11 0001' | head -n 65535 > longest
"$PROGRAM" --hex longest > out
expect_line '65539 (end) (end) (end) (end) 65534 addi'
expect_line ' memory to execute 65,534'
expect_line ' r1 = 65535'

# It gives the same output with a byte-order mark, comments and the other line endings.
for ending in '\r\n' '\r'; do
  { printf '\357\273\277'; awk -v ORS="$ending" '{ print $0 " # add 1" }' longest; } > saved
  "$PROGRAM" --hex saved | cmp - out
  cat saved | "$PROGRAM" --hex - | cmp - out
done

# Fills all of memory, and then faults on the word after it.
printf '20 21 0001  31 21 0000  20 11 0001  50 00 0000' > fill
code=0
"$PROGRAM" --hex fill --totals > out 2> err || code=$?
[ "$code" = 1 ]
grep -qF 'uses word 65536, which is outside memory' err
[ "$(grep -c '^  \[' out)" = 65536 ]
expect_line ' [65535] = 65536'
