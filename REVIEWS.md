# Reviews

## 2027-01-07, at 1b7836d
No bug found.

### What was tried
- About 33,000 generated programs, mostly with `.data`, against a separately written pipeline, for up to 101 million cycles. The totals, final state and exit code always matched, and so did the chart, byte for byte, in the runs that printed a part of it. None panicked or took more than 2 s.
  - They had nested loops, loops of up to 2,600 instructions with many branches, overlapping loads and stores, strides that wrap or leave memory, recursion, jump tables, late faults and halts, and up to 65,535 instructions.
  - The charts began and ended at many places, including where the cycle number gains a digit.
- Options at their edges: `--from` past the end or past `--max-cycles`, the largest number and one more, and a run of a trillion cycles.
- Assembly and hex: labels named like instructions, code in comments, labels and words given twice, numbers out of range, line endings and byte-order marks, and examples/sum.s cut short at every byte. Also the most instructions, labels and data at once, and one instruction or label more.
- A link, a folder, endless input, a full disk, a closed output, the wrong kind of file, and the program's listing and chart piped back into it.

### For the owner to decide
Each of these follows README.md or NOTES.md, but could hurt a user.

1. **An endless loop can fill a disk in seconds.** There's no limit on cycles unless one is given. `a: addi r1, r1, 1` and then `j a` printed 3 GB of chart in 2 s, and a student who sends the chart to a file gets no warning. With `--to 3` it prints three rows and then runs on in silence. Should there be a limit by default?
2. **A program with data can't be listed.** `--asm --list examples/sum.s` is refused, so a student can't use a listing to see that program's addresses or bytes. This is the open question in NOTES.md.
3. **`--max-cycles` can hide a fault that has already happened.** `li r1, 1` and then `lw r2, -1(r0)` faults in cycle 4. With `--totals --max-cycles 4`, the only message is that the program was still running. The fault is named from `--max-cycles 5` on, once nothing is in flight.
4. **The two counts of discards can differ.** `halt`, `nop`, `nop` gives 2 discarded instructions and 0 `(discard)` cycles. Both are right, but only NOTES.md says why, and a student who checks one against the other may think that one is wrong.

## 2027-01-07, at 3dd548f
No bug found. This review looked where the one above didn't.

### What was tried
- About 27,000 programs aimed at panics in traces and plans, against a separately written pipeline. The counts, final state, exit code and any rows that were printed always matched.
  - Most were loops with flags, largest values, calls or `jr` inside a branch, loads into r0, faults and halts that are branched around, and values near the ends of 32 bits. Some lay at the top of the largest program. The rest were the examples with a few slips.
  - Another 1,200 matched on an emulated processor that has AVX2 but no AVX-512.
- Longer runs. Eight programs matched after 10 billion cycles, with their last rows. One simple loop had the right row numbers and forwarded r1 around cycles 10^11 to 10^14. Another took no more memory for 10 billion cycles than for 100 million.
- A search for slow programs: 5,500 with a limit of 200 million cycles, long dependent chains, hundreds of conditional stores, 8,000 loops in a row, and `jr` to 16,000 places. The slowest took about 8 ns a cycle.
- The command's surroundings: input typed at a terminal, named pipes, sockets, pipes that don't block, a writer or a pager that pauses for 400 s, stopping and resuming, Ctrl-C, a limit on file size, odd file names, and options that are repeated or oddly written.
- Habits from other assemblers, such as `;` comments, `.word`, `jal f` and `+5`. Each was refused with its line, but for the first case below.

### For the owner to decide
None of these breaks SPEC.md, README.md or NOTES.md, but each could mislead a student. The four above are still open.

1. **A label just above a `.data` line silently names an instruction.** In the program below, `array` is 0 and not 100, so r2 ends as 0 and not 5, with exit code 0 and no message. README.md says so, but it's how other assemblers name data, and it's the natural thing to try after "a .data line can't have a label". Should it be refused too?

   ```text
   array:
   .data 100: 5, 6, 7
           li r1, array
           lw r2, (r1)
   ```

2. **The cycles per instruction rounds a tie either way.** 49 cycles for 40 instructions is 1.225, and prints as 1.23. But 51 for 40 is 1.275, and prints as 1.27, where rounding up and rounding to even both give 1.28. A student who checks it by hand will differ in the last digit. To see it, run 7 copies of `lw r1, (r0)` and `mv r2, r1`, and then 26 of `nop`. Should a tie always round up?
3. **A little hex can run as another program if `--hex` is forgotten.** The characters `0` and `1` are the opcodes of `lw` and `sw`. So `printf 10320001 | tmp/pipeline -` charts a store and a load in place of `add r3, r2, r1`, with exit code 0 and no advice to give `--hex`. It's rare, since every fourth character has to be an opcode.
