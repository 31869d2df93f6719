# Notes

## Open questions
None.

## Rules that must always hold
1. The final registers and memory are what I'd get by running one instruction at a time.
2. A forwarded operand always comes from the newest earlier instruction that writes it.
3. Every empty slot in the chart has exactly one stated cause.
4. An instruction stalls only when it must.
5. A discarded instruction changes nothing.
6. The totals count just what the chart shows, whether or not I ask to see it.
7. Changing a hex or assembly file's line endings to LF, CR LF or CR, or saving it with the UTF-8 byte-order mark, changes neither its output, its exit code nor its message.
8. The answer is the same from a file as from a pipe, however the pipe breaks the input up.
9. Input is refused as soon as it's too long, or at its first mistake in hex or assembly, without waiting for its end. Only the uses of labels wait until then.
10. Running a program's listing with `--hex` gives just the output and exit code that the program itself gives.
11. Any instruction, typed as the chart shows it, assembles to that very instruction. No number is ever wrapped or cut to fit.
12. A program starts with just the words that its `.data` lines give, and zero elsewhere, however long it runs and whichever rows are shown.
13. Giving data adds no row to the chart and nothing to the totals.
14. No program is accepted in which the next thing after a label is a `.data` line.
15. A chart has at most 1,000,000 rows unless I give `--to` or `--max-cycles`.
16. The message names a fault if, and only if, the run's full chart would show one. That chart ends where the run is stopped.

## Other rules that a user would notice
- A program with an unknown opcode, or a bit set that its instruction doesn't use, is refused before it runs, even if that instruction is never reached. Those two are only looked for once the input has ended.
- Comments and spaces in hex and assembly have no limit.
- Outside comments, a second byte-order mark, a later one or a part of one is a mistake on its line. Without `--hex` or `--asm`, a mark is part of the program, like any other bytes.
- Outside comments, assembly has only printable ASCII and tabs. So a form feed, which hex takes as a space, is a mistake.
- A line of assembly is read from the left, and its first mistake is refused without waiting for the line's end. An operand is judged where it ends. A word that may begin an instruction is judged once what follows shows whether it's a label.
- A number's minus and `0x` count toward its 64 characters, and no space may follow them. `-0` is 0, even as a target, and `r01` is r1.
- `.data` is never a label, so it's judged where it ends, and `.data: 1` is a `.data` line with no address.
- A label before `.data` is refused where that word ends, before the rest of its line is read. The message names the nearest label, unless that's on the line itself.
- Each value of a `.data` line is judged where it ends: first its range, and then whether its word is outside memory or already given.
- A label as an offset into memory is refused at once, since no definition could make it right.
- Assembly with too many instructions or labels is refused on the line of the first extra one, once that's whole. The messages for UTF-16 and for no instructions name no line, as in hex.
- A file that can't be read gets no advice to give `--asm` or `--hex`.
- A jump to the very next instruction still discards the two slots behind it.
- A register that's forwarded to both operands of an instruction has one note, and counts as two forwarded operands.
- The totals cover the whole run, whatever `--from` and `--to` show. Those two options are refused with `--totals`.
- When `--max-cycles` or the limit on rows stops a run, the registers and memory are printed as they stand, with instructions still in flight.
- The cycles before `--from` aren't rows, so they have no limit. With `--totals` or `--to`, an endless program runs until it's interrupted, unless `--max-cycles` is given too.
- If output is lost, the run is abandoned, and the message says only that, even if there was a fault.
- Only the registers and words that aren't zero are printed, as signed decimal numbers.
