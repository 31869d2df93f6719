# Reviews

## 2027-01-07, at 1b7836d
No bug found.

### What was tried
- About 33,000 generated programs, mostly with `.data`, against a separately written pipeline, for up to 101 million cycles. The totals, final state and exit code always matched, and so did the chart, byte for byte, in the runs that printed a part of it. None panicked or took more than 2 s.
  - They had nested loops, loops of up to 2,600 instructions with many branches, overlapping loads and stores, strides that wrap or leave memory, recursion, jump tables, late faults and halts, and up to 65,535 instructions.
  - The charts began and ended at many places, including where the cycle number gains a digit.
- Options at their edges: `--from` past the end or past `--max-cycles`, the largest number and one more, and a run of a trillion cycles.
- Assembly and hex: labels named like instructions, code in comments, labels and words given twice, numbers out of range, line endings and byte-order marks, and examples/sum.s cut short at every byte. Also the most instructions, labels and data at once, and one instruction or label more.
- A link, a folder, endless input, a full disk, a closed output, the wrong kind of file, and the program's listing and chart piped back into it.

### For the owner to decide
Each of these follows README.md or NOTES.md, but could hurt a user.

1. **An endless loop can fill a disk in seconds.** There's no limit on cycles unless one is given. `a: addi r1, r1, 1` and then `j a` printed 3 GB of chart in 2 s, and a student who sends the chart to a file gets no warning. With `--to 3` it prints three rows and then runs on in silence. Should there be a limit by default?
2. **A program with data can't be listed.** `--asm --list examples/sum.s` is refused, so a student can't use a listing to see that program's addresses or bytes. This is the open question in NOTES.md.
3. **`--max-cycles` can hide a fault that has already happened.** `li r1, 1` and then `lw r2, -1(r0)` faults in cycle 4. With `--totals --max-cycles 4`, the only message is that the program was still running. The fault is named from `--max-cycles 5` on, once nothing is in flight.
4. **The two counts of discards can differ.** `halt`, `nop`, `nop` gives 2 discarded instructions and 0 `(discard)` cycles. Both are right, but only NOTES.md says why, and a student who checks one against the other may think that one is wrong.
