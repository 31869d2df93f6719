# Notes

## Open questions
None.

## Rules that must always hold
1. The final registers and memory are what I'd get by running one instruction at a time, so a discarded instruction changes nothing.
2. A forwarded operand always comes from the newest earlier instruction that writes it.
3. Every empty slot in the chart has exactly one stated cause.
4. An instruction stalls only when it must.
5. The totals count just what the whole run's chart shows, whether I ask to see all of it, a part or none.
6. The output, the exit code and the message are the same from a file as from a pipe, however the pipe breaks the input up. For hex and assembly, they're also the same whether lines end in LF, CR LF or CR, and with or without the UTF-8 byte-order mark.
7. Input is refused as soon as it's too long, or at its first mistake in hex or assembly, without waiting for the end of the input or of the line. Only the uses of labels wait until the input's end.
8. Running a program's listing with `--hex` gives just the output and exit code that the program itself gives.
9. Any instruction, typed as the chart shows it, assembles to that very instruction. No number is ever wrapped or cut to fit.
10. A program starts with just the words that its `.data` lines give, and zero elsewhere, however long it runs and whichever rows are shown. Giving them adds no row to the chart and nothing to the totals.
11. No program is accepted in which the next thing after a label is a `.data` line. It's refused where the word `.data` ends, and the message names the nearest label, unless that's on the line itself.
12. A chart has at most 1,000,000 rows unless I give `--to` or `--max-cycles`.
13. The message names a fault if, and only if, the run's full chart would show one. That chart ends where the run is stopped.

## Other rules that a user would notice
- A program with an unknown opcode, or a bit set that its instruction doesn't use, is refused before it runs, even if that instruction is never reached. Those two are only looked for once the input has ended.
- Comments and spaces in hex and assembly have no limit.
- Outside comments, a second byte-order mark, a later one or a part of one is a mistake on its line.
- Outside comments, assembly has only printable ASCII and tabs. So a form feed, which hex takes as a space, is a mistake.
- A line of assembly is read from the left, and each operand or `.data` value is judged where it ends. A value's range is judged first, and then whether its word is outside memory or already given.
- A word that may begin an instruction is judged once what follows shows whether it's a label. `.data` is never a label, so it's judged where it ends, and `.data: 1` is a `.data` line with no address.
- A number's minus and `0x` count toward its 64 characters, and no space may follow them. `-0` is 0, even as a target, and `r01` is r1.
- A label as an offset into memory is refused at once, since no definition could make it right.
- Assembly with too many instructions or labels is refused on the line of the first extra one, once that's whole. The messages for UTF-16 and for no instructions name no line, as in hex.
- A jump to the very next instruction still discards the two slots behind it.
- A register that's forwarded to both operands of an instruction has one note, and counts as two forwarded operands.
