# Notes

## Open questions
SPEC.md leaves these to the programmer. Each has the answer that the program gives today.

- **What is the processor?** It has 16 registers of 32 bits, four-byte instructions, and a data memory that is separate from the program, so a program can't rewrite itself.
- **When must an instruction stall?** Only when it needs, in execute, a value that the load just ahead of it hasn't read yet. A store needs its value only in memory, so storing what was just loaded doesn't stall.
- **Where are branches decided?** In execute. Until then, fetch carries on in a straight line.

## Rules that must always hold
1. The final registers and memory are what I'd get by running one instruction at a time.
2. A forwarded operand always comes from the newest earlier instruction that writes it.
3. Every empty slot in the chart has exactly one stated cause.
4. An instruction stalls only when it must.
5. A discarded instruction changes nothing.
6. The totals count just what the chart shows, whether or not I ask to see it.
