#!/bin/sh
# Runs the largest assembly, and every number of each kind, through $PROGRAM.
set -eu

# The most instructions and labels, with names and numbers of 64 characters. Each even instruction
# adds 1, and each odd one jumps to the next.
awk 'BEGIN {
  for (at = 0; at < 65535; at++) {
    if (at < 34464) printf "b%063d:\n", at
    printf "a%063d: ", at
    if (at % 2) printf "j a%063d\n", at + 1; else printf "addi r1, r1, %064d # add 1\n", 1
  }
  printf "a%063d:\n", at
}' > largest
"$PROGRAM" --asm largest > out
grep -qxF '  r1 = 32768' out

"$PROGRAM" --asm --list largest > listing
[ "$(grep -c '^# .*:$' listing)" = 100000 ]
grep -qxF '50 00 fffe  # 65533  jal r0, 65534' listing
"$PROGRAM" --hex listing | cmp - out

for ending in '\r\n' '\r'; do
  { printf '\357\273\277'; awk -v ORS="$ending" '{ print }' largest; } | "$PROGRAM" --asm - | cmp - out
done

# Each of the 65,536 numbers is listed as the chart shows it, and assembled again. That takes two
# programs, since one has room for 65,535. The registers change as the numbers do.
for opcode in 20 30 31 40 41 42 50; do
  for first in 0 32768; do
    awk -v opcode="$opcode" -v first="$first" 'BEGIN {
      for (n = first; n < first + 32768; n++)
        printf "%s %x%x %04x\n", opcode, n % 17 % 16, opcode == 50 ? 0 : n % 19 % 16, n
    }' > numbers
    "$PROGRAM" --hex --list numbers > listing
    sed 's/.*# *[0-9]*//' listing | "$PROGRAM" --asm --list - | cmp - listing
  done
done
