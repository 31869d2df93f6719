#!/bin/sh
# Tests the output and exit codes of the built program, $PROGRAM. It runs in an empty folder.
set -eu

# Runs a command, saves what it prints in the files out and err, and checks its exit code.
expect_exit() {
  expected_code=$1
  shift
  code=0
  "$@" > out 2> err || code=$?
  if [ "$code" != "$expected_code" ]; then
    echo "$*: expected exit code $expected_code, but got $code: $(cat err)"
    exit 1
  fi
}

expect_text() {
  grep -qF -- "$2" "$1" || { echo "expected '$2' in $1, but got: $(cat "$1")"; exit 1; }
}

printf '\040\020\000\005' > in
expect_exit 0 "$PROGRAM" in
expect_text out 'r1 = 5'

# Endless input is refused once it's too long.
expect_exit 2 "$PROGRAM" - < /dev/zero
expect_text err 'at most 65,535 instructions'

# So is endless hex, and what isn't hex is refused at once. These 20 MB stand for no end, so that a
# mistake here can't use up the machine's memory.
expect_refused_early() {
  expect_exit 2 sh -c "{ $2 | head -c 20000000 && touch all_read; } | \"\$PROGRAM\" $1 -"
  [ ! -e all_read ] || { echo "$2: it was all read before it was refused"; exit 1; }
  expect_text err "$3"
}

expect_refused_early --hex 'yes 00 00 0000' 'at most 65,535 instructions'
expect_refused_early --hex "yes '00 00 0000 # nop' | tr '\n' '\r'" 'at most 65,535 instructions'
expect_refused_early --hex 'tr -c 0 0 < /dev/zero' 'at most 65,535 instructions'
expect_refused_early --hex 'cat /dev/zero' 'line 1 has something other than pairs of hex digits'

# The same goes for assembly.
expect_refused_early --asm 'yes j later' 'line 65536: a program can have at most 65,535 instructions'
expect_refused_early --asm "seq 9000000 | sed 's/.*/a&:/' | tr -d '\n'" 'at most 100,000 labels'
expect_refused_early --asm 'tr -c 0 0 < /dev/zero' 'line 1: a word or number can have at most 64'
expect_refused_early --asm "yes 'add r1, ' | tr -d '\n'" 'line 1: expected add x, y, z'
expect_refused_early --asm 'cat /dev/zero' 'line 1: expected only printable ASCII'
expect_refused_early --asm 'yes .data 7: 0' 'line 2: word 7 is already given on line 1'
expect_refused_early --asm "{ printf '.data 0: '; yes 0, | tr -d '\n'; }" 'word 65536 is outside'

expect_exit 3 sh -c '"$PROGRAM" in > /dev/full'
expect_text err 'the output is incomplete'
expect_exit 3 sh -c '"$PROGRAM" --list in > /dev/full'
expect_text err 'the output is incomplete'

# An endless program's chart arrives while the program is still running.
echo '50 00 0000' > endless
mkfifo rows
"$PROGRAM" --hex endless --to 4 --max-cycles 30000000000000 > rows &
running=$!
head -n 5 rows > out
kill "$running" || { echo "the chart was held back until the run was over"; exit 1; }
wait "$running" || true
expect_text out 'jumps to 0'

expect_exit 2 "$PROGRAM" missing
expect_text err 'no such file or folder'

expect_exit 0 "$PROGRAM" --help
expect_text out usage
