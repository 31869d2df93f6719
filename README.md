# Five-Stage Pipeline Viewer

This command is for students who are meeting processor pipelines for the first time, and want to see why one instruction waits for another. It runs your program on an invented processor with five stages: fetch, decode, execute, memory and write-back. It prints a chart of every cycle, which shows each value that's forwarded, each stall and each instruction that's discarded.

## A first run
This program is examples/hazards.s:

```text
# One of each: a forwarded value, a stall, and a branch that discards what's behind it.
        li r1, 21
        sw r1, 4(r0)      # r1 is forwarded
        lw r2, 4(r0)
        add r3, r2, r1    # stalls until r2 is loaded
        blt r1, r3, done  # is taken
        li r3, 0          # is discarded
        li r1, 0          # is discarded
done:   sw r3, 5(r0)
```

From the project's top folder, build the command and give it that file:

    stet build -o tmp/pipeline
    tmp/pipeline --asm examples/hazards.s

It prints the chart, then the totals, and then the final registers and words of memory. Those are in signed decimal, and any that are zero are left out.

```text
cycle  fetch              decode      execute     memory      write-back
    1  0 addi r1, r0, 21  (start)     (start)     (start)     (start)
    2  1 sw r1, 4(r0)     0 addi      (start)     (start)     (start)
    3  2 lw r2, 4(r0)     1 sw        0 addi      (start)     (start)
    4  3 add r3, r2, r1   2 lw        1 sw        0 addi      (start)     forward r1 = 21 from 0 addi to 1 sw
    5  4 blt r1, r3, 7    3 add       2 lw        1 sw        0 addi      stall 3 add until 2 lw has r2
    6  4 blt r1, r3, 7    3 add       (stall)     2 lw        1 sw
    7  5 addi r3, r0, 0   4 blt       3 add       (stall)     2 lw        forward r2 = 21 from 2 lw to 3 add
    8  6 addi r1, r0, 0   5 addi      4 blt       3 add       (stall)     forward r3 = 42 from 3 add to 4 blt
                                                                          discard 5 addi, 6 addi as 4 blt jumps to 7
    9  7 sw r3, 5(r0)     (discard)   (discard)   4 blt       3 add
   10  (end)              7 sw        (discard)   (discard)   4 blt
   11  (end)              (end)       7 sw        (discard)   (discard)
   12  (end)              (end)       (end)       7 sw        (discard)
   13  (end)              (end)       (end)       (end)       7 sw

cycles, by what was in write-back           13
  an instruction                             6
  (start) no instruction had come that far   4
  (stall) an instruction waited for a load   1
  (discard) an instruction was thrown away   2
  (end) fetch was past the last instruction  0
cycles per instruction                    2.17
forwarded operands                           3
  memory to execute                          2
  write-back to execute                      1
  write-back to memory                       0
stalls                                       1
discarded instructions                       2

registers:
  r1 = 21
  r2 = 21
  r3 = 42
memory:
  [4] = 21
  [5] = 42
```

## Options
The command is `tmp/pipeline [options] FILE`, where FILE is `-` for standard input.

| Option | What it does |
|-|-|
| `--asm` | Reads the program as assembly. |
| `--hex` | Reads the program as bytes that are written in hex. |
| `--totals` | Leaves out the chart. |
| `--from N` | Begins the chart at cycle N. The first cycle is 1. |
| `--to N` | Ends the chart at cycle N, and runs on without it. |
| `--max-cycles N` | Stops a program that's still running after N cycles. |
| `--list` | Prints the program as hex, and doesn't run it. |
| `-h`, `--help` | Lists the options. |

`--asm` can't go with `--hex`, nor `--totals` with `--from` or `--to`, nor `--list` with any of the four options of a run. `--from` can't be after `--to`.

With neither `--asm` nor `--hex`, the file is read as plain bytes, just as they are. If those aren't a program, the message advises you to give one of the two, unless the file is empty or can't be read. But a little hex, such as `10320001`, is a valid program as plain bytes too, and runs as that if you forget `--hex`. You then get a store and a load in place of `add r3, r2, r1`, with no warning.

The totals cover the whole run, whichever rows are shown. This program takes 96 million cycles, and either command takes a few hundredths of a second:

    tmp/pipeline --asm examples/primes.s --totals
    tmp/pipeline --asm examples/primes.s --from 50000000 --to 50000020

With none of `--totals`, `--to` or `--max-cycles`, a run is stopped after the chart's 1,000,000th row, counted from `--from`, so that an endless loop can't fill a disk. A row is a cycle, however many notes it has. With any of those three options, there's no limit on rows, so an endless program runs until `--max-cycles` stops it or you interrupt it. A run that's stopped prints its registers and memory as they stand, with instructions still in flight.

| Exit code | Meaning |
|-|-|
| 0 | The program ran to its end, or was listed. |
| 1 | The run had a fault, or was stopped. |
| 2 | The input or the options were refused. |
| 3 | Output was lost. The run is abandoned, and the message says only that, even if there was a fault. |

## Reading the chart
Each row is a cycle. An instruction is shown with its address, and in full while it's fetched. An empty slot has its cause, which moves on with it:

| Slot | Cause |
|-|-|
| `(start)` | No instruction has come this far yet. |
| `(stall)` | The instruction behind waited in decode for a load. |
| `(discard)` | The instruction here was fetched behind a jump, a taken branch or a halt, or was stopped by a fault. |
| `(end)` | Fetch was past the last instruction, or the program had halted or faulted. |

- A result is forwarded from memory or write-back to execute. Decode can read a register in the cycle that it's written back.
- A load has its value only after memory, so an instruction just behind it that computes with that value stalls for a cycle. A store of that value doesn't: it's forwarded from write-back to memory.
- Branches and jumps are decided in execute. One that's taken empties the two slots behind it.

## Reading the totals
The cycles per instruction is the exact ratio of cycles to the instructions that went through write-back, rounded to two places. A tie goes up, so 51 cycles for 40 instructions is 1.28.

Discards are counted in two ways:
- **`discarded instructions`** counts each instruction in the cycle that it's thrown away, as the chart's `discard` notes do. That includes one that faults.
- **`(discard)` cycles** are those in which write-back shows `(discard)`. The slot that a discarded instruction leaves gets there two to four cycles later, and only then counts.

A run ends as soon as no instruction is in flight or left to fetch, and doesn't wait for empty slots. So the counts differ if such slots are still on their way to write-back when it ends, and `(discard)` is then the smaller. That can happen after a `halt`, a fault or a jump to the program's end, and when the run is stopped by `--max-cycles` or the limit on rows. For example, `halt`, `nop`, `nop` discards both nops, but ends with the `halt` in write-back. It has 2 discarded instructions and 0 `(discard)` cycles.

## Writing a program
A program can be written in assembly, in hex or as plain bytes. Each program in examples/ comes in both assembly and hex, but for sum.s, which has data. This runs `addi r1, r0, 42` from plain bytes:

    printf '\040\020\000\052' | tmp/pipeline -

In assembly and hex, `#` begins a comment. A line ends at LF, CR LF or a lone CR, and a file may mix them. A UTF-8 byte-order mark at the very start is skipped, and text that begins with UTF-16's is refused, with advice to save it as UTF-8.

There are 16 registers of 32 bits, and r0 is always zero. Data memory has 65,536 words, and is separate from the program. All of them start at zero, but for the words that `.data` gives in assembly. Addresses count words or instructions, and not bytes. A program has 1 to 65,535 instructions, starts at 0, and ends at a `halt` or on reaching the address after its last instruction. An empty file is refused, and so is text with no instructions.

Below, `x`, `y` and `z` are registers, `nnnn` is a signed number and `tttt` is an address in the program.

| Bytes | Instruction | Effect |
|-|-|-|
| `00 00 0000` | `nop` | Nothing |
| `01 00 0000` | `halt` | Ends the program |
| `10 xy 000z` | `add x, y, z` | x = y + z, wrapping at 32 bits |
| `11` to `15` | `sub`, `mul`, `and`, `or`, `xor` | Like `add` |
| `16`, `17` | `shl`, `shr` | Like `add`. They shift by the low five bits of z, and `shr` keeps the sign |
| `20 xy nnnn` | `addi x, y, n` | x = y + n |
| `30 xy nnnn` | `lw x, n(y)` | x = memory[y + n] |
| `31 xy nnnn` | `sw x, n(y)` | memory[y + n] = x |
| `40 xy tttt` | `beq x, y, t` | Jumps to t if x = y |
| `41`, `42` | `bne`, `blt` | Like `beq`, if x ≠ y or if x < y, with signs |
| `50 x0 tttt` | `jal x, t` | Puts the next address in x, and jumps to t |
| `51 x0 0000` | `jr x` | Jumps to the address in x |

Using a word outside memory, or jumping outside the program, is a fault. The instructions ahead finish, and that one and those behind it change nothing. If the run is stopped before those ahead have finished, the message names the fault, and then says that the program was still running. A fault that execute hasn't reached isn't named.

### Assembly
A line has any number of labels, each followed by a colon, and then at most one instruction, written as the chart shows it. Spaces and tabs may surround any word, comma, colon or parenthesis. A word or number has at most 64 characters. Case matters only in labels.

- **Numbers** are decimal, or hex after `0x`, with an optional minus. `010` is ten. `n` is from -32768 to 32767, so `0xffff` is refused, and `t` is from 0 to 65535. `(r1)` means `0(r1)`.
- **Labels** have ASCII letters, digits and underscores. One can't begin with a digit, or be `r` or `R` followed by digits alone. It stands for the next instruction's address, or the address after the last, and is defined once, before or after its uses. It may be a target, or the number in `addi` if it fits, but not an offset into memory. A program has at most 100,000.
- **Short forms** are one instruction each, and are shown as what they stand for:

| Written | Stands for |
|-|-|
| `li x, n` | `addi x, r0, n` |
| `mv x, y` | `addi x, y, 0` |
| `j t` | `jal r0, t` |
| `bgt x, y, t` | `blt y, x, t` |

The first mistake is refused with its line, as in `line 4: expected lw x, n(y)`. The uses of labels are checked last, from the top. A fault's message names its line too.

### Data
In assembly, a `.data` line gives words that memory starts with. examples/sum.s sums such an array.

    .data 100: 5, -3, 0x10   # words 100, 101 and 102

That's an address from 0 to 65535, a colon, and one or more values with commas between. They fill memory from that address up, before the first cycle, even if the line comes after the instructions.

- A value is from -2147483648 to 2147483647, so `0xffffffff` is refused. Numbers, spaces, case and comments are as on other lines.
- A label never names data, so data goes above the label. A `.data` line is refused if it has a label, or if one comes before it with no instruction between, even one that's unused or ends the program.
- The address and values can't be labels. To reach the words, use their address, as in `li r1, 100`.
- No word may be given twice, even as zero or with the same value, and none may be past 65535.
- The line isn't an instruction. It takes no address and no cycle, and adds nothing to the chart or the totals. Data alone is refused, as a program with no instructions.
- The final memory shows these words like any others, also after a fault or `--max-cycles`.

### Listing
`--list` prints a program of any kind as hex, without running it. The listing can be run with `--hex`. Hex has no way to give data, so a program whose `.data` gives any word other than zero is refused, with exit code 2.

    tmp/pipeline --asm --list examples/hazards.s

```text
20 10 0015  # 0  addi r1, r0, 21
31 10 0004  # 1  sw r1, 4(r0)
30 20 0004  # 2  lw r2, 4(r0)
10 32 0001  # 3  add r3, r2, r1
42 13 0007  # 4  blt r1, r3, 7
20 30 0000  # 5  addi r3, r0, 0
20 10 0000  # 6  addi r1, r0, 0
# done:
31 30 0005  # 7  sw r3, 5(r0)
```

## What's proved
The compiler proves these for every program, whatever its memory starts with, however long it runs, and whether or not its cycles are charted. The proofs about a run begin once its program has been read, and cover the rows, values and counts that are worked out, but not their text. The next section says what they leave out.

**Results** (src/run.stet)
- A run starts with just the memory that was read with its program. Putting it there takes no cycle and adds nothing to the totals.
- When a run finishes, its registers, memory and fault are those of running one instruction at a time. So a discarded instruction changes nothing.
- When it's stopped early, as by `--max-cycles`, the registers show just the instructions that have been through write-back. Memory shows just those that have been through the memory stage.
- Wherever a run is stopped, it has a fault on record if, and only if, its full chart up to there shows one.
- A program that ends after n instructions takes at most 3n + 2 cycles. The run ends as soon as nothing is in flight or left to fetch.

**The chart and the totals** (src/rules.stet and src/whole_chart.stet)
- An operand is forwarded from the newest earlier instruction in flight that writes it, and has the value that it would have if instructions ran one at a time. Nothing else is forwarded.
- An instruction stalls if, and only if, it's just behind a load whose value it needs in execute.
- An instruction is discarded only by a jump, a taken branch, a halt or a fault.
- Each empty slot has exactly one cause, and keeps it as it moves on. A new one appears only with the event that its cause names.
- Fetch takes the instructions in order, even those that will be discarded, until it has to wait or execute sends it elsewhere.
- Skipping rows, as with `--from`, doesn't change the rows that follow. The rows of a long chart that are replayed have the right instructions and forwarded values too (src/replay.stet).
- The totals count just what the full chart would show. Each cycle is counted once, for an instruction or for one cause.
- Without `--to` or `--max-cycles`, the rows that are drawn all lie within 1,000,000 cycles (`main` and `print_chart`).

**Single steps of reading assembly**
- A number is read as just what's written, or is refused if it's outside its limits (`number_in`). A register that's accepted is the one that's written (`register_in`).
- A label that's accepted stands for the next instruction's address, and moves no other label (`Draft.define`). A use that's accepted gets that address (`Draft.resolve`).
- No `.data` line is read while a label is still waiting for its instruction (`Draft`).
- A `.data` line that's accepted puts its first value at its address, and each other value in the next word (`Given.add`). It adds no instruction and moves no label (`Draft.add_to_data`).
- A word is refused if, and only if, it's outside memory or already given. Giving it changes no other word, and any word that isn't given is zero (`Given.give` and `Given`).
- Turning an instruction into bytes doesn't wrap or cut its opcode, registers or number (`encode`).

**Refusals**
- A program with no instructions is never run (`main`).
- A program whose memory starts with anything but zeros is never listed (`Source.add_listing`).

## What's only tested
- **What each instruction does.** The pipeline and the one-at-a-time run in the proofs share one definition of what an instruction computes, and when it jumps or faults (src/alu.stet), so a mistake there would be in both. Random programs, with and without data, are compared with a plain version that shares no code (src/model.tests), which also checks the cycle of every event.
- **Reading bytes and hex.** Random hex, with any line endings and byte-order marks, is cut into random pieces and compared with a plain version that has it whole (src/hex.tests).
- **Assembling a whole file.** That includes giving each operand its right place and limits, and passing the `.data` words on as the program's memory. Random assembly, with and without data and mistakes, is compared with a plain assembler that shares no code (src/plain_assembly.tests). It's also saved with each line ending and the mark, and cut into random pieces. Every opcode is typed as the chart shows it, with random operands and with every number that it can have (test/assembly.sh). One long run has every word of memory given (test/data.sh).
- **Refusing input early.** Mistakes and endless input are tried on a pipe that stays open.
- **Listings.** Random programs and the largest one give the same output from their listings.
- **What's printed.** That's the text of the chart, the totals and the final state, the cycles per instruction, which rows the options show, and that each is printed once. What's printed for random programs, with and without data, is compared with src/model.tests. Replayed rows are compared with the pipeline's byte for byte.
- **Where a run stops.** A run that reaches the limit on rows has the output of `--max-cycles` at that cycle, so it isn't stopped any sooner, and each of the three options lifts the limit (test/row_limit.sh).
- **Messages and exit codes.** That includes naming a fault just when the chart shows one, for which random programs are stopped in the cycles around a fault, with and without their rows.
- **Crashes, hangs and speed.** The proofs say that a result is right if one comes, and don't rule out a panic or a hang. The fast routes below are run on random programs, generated loops and the examples, and the check of plans has to accept what the planner proposes. They're also timed, and so are the totals of large generated programs (test/speed.sh).

## How it's fast
| Run | Cycles | Time | Peak memory |
|-|-|-|-|
| examples/sort.hex, `--totals` | 1.3 billion | 0.15 s | 1.4 MB |
| examples/matrix.hex, `--totals` | 1.8 billion | 0.2 s | 1.7 MB |
| examples/primes.hex with a limit of 2^19, `--totals` | 2.9 billion | 0.4 s | 1.4 MB |
| Recursive Fibonacci, `--totals` | 1.9 billion | 1.7 s | 1.3 MB |
| The chart of sort.hex with `--max-cycles 30000000`, which is 3 GB | 30 million | 0.3 s, or 1.5 s into a file | 2 MB |

Those times are from a 2.5 GHz Xeon with AVX-512. A few late rows cost about the same as the totals. Assembly with the most instructions and labels, and the longest names, is 12 MB, and takes about 0.1 s and 30 MB. With a `.data` line for every word of memory too, it's 21 MB, and takes about 0.15 s and 33 MB.

- **Traces.** Cycles that aren't charted take a shortcut (src/shortcut.stet). It watches which way the program goes, and lays the usual paths out straight, with their stalls and forwards counted ahead (src/tracer.stet).
- **Plans.** A loop whose passes depend on each other only by counters, totals, flags or a largest or smallest value gets a plan, which runs 64 passes side by side (src/planner.stet). Each plan is checked before it's used (src/proposal.stet). Other code stays on its traces, as the Fibonacci does, and is several times slower.
- **Replays.** The pipeline draws a chart's first 1,000 rows and its end. In between, rows that come round again are copied, with new numbers and values (src/replay.stet).

A program with tens of thousands of instructions in its loop gains nothing from these. The search for traces and plans is rationed by how far the run has got, so such a program doesn't lose much by them either.

### How the fast routes are proved
| Part | How it's proved |
|-|-|
| Cycles that aren't charted | src/timing.stet gives each instruction a cost, and src/handover.stet proves that the costs add up to the chart's totals. |
| Traces | src/trace.stet says what a trace has to do. Building, translating and running one are each proved to keep to that (src/walk.stet, src/orders.stet, src/ops.stet). |
| Plans | The planner isn't proved, so each plan is checked once before it's used, and a loop whose plan fails stays on its trace. Any plan that passes is proved right (src/graph.stet, src/course_proof.stet, src/plan.stet). |
| Replays | The rows and values that are worked out are proved to be the chart's (`Replay.fill`). That as many rows are copied is checked as they're drawn. |

## A map of the code
Each module is a file in src/, and begins by saying what it's for. To follow a run, read main, run and pipeline first.

| Job | Modules |
|-|-|
| The command | `main` has its steps, `options` its command line, and `ending` how a run ends. |
| Reading a program | `input` chooses how, and gives a `source`. `program` and `instruction` decode bytes. |
| Reading text | `text_reader` and `mark` read lines, comments and the byte-order mark, for both `hex` and `assembly`. Assembly also has `tokens`, `statement`, `operand` and `data_lines`. |
| The pipeline | `pipeline` has the five stages, `alu` what an instruction computes, and `machine` the registers and memory. `run` takes it through each `cycle`, and keeps the `totals`. |
| Printing | `printer` prints the rows that `chart` draws, and `report` what comes after them. |
| Only for speed: skipping cycles | `shortcut`, `stretch`, `hazards` and `tally` |
| Only for speed: traces | `tracer`, `sample`, `habits`, `walk`, `trace`, `orders`, `ops` and `code` |
| Only for speed: plans | `loops`, `graph`, `formulas`, `planner`, `recipe`, `proposal`, `plan`, `line`, `columns` and `lanes` |
| Only for speed: replays | `replay`, `passages`, `window`, `sheet` and `decimal` |
| Only for proofs: what's right | `one_at_a_time`, `rules` and `whole_chart` |
| Only for proofs: the fast routes | `timing`, `handover`, `course`, `course_proof` and `passage_proof`. The shortcut also uses handover's two constants. |

A module's tests are beside it, in a .tests file of the same name. The tests of the whole command are in src/command/, with a file for each subject, and the scripts in test/ try the built command at full size. These .tests files are only helpers:

| File | What it has |
|-|-|
| main.tests | Ways to run the command on a simulated machine |
| model.tests, plain_assembly.tests | Plain versions of the processor and the assembler, which share no code with the program |
| samples.tests | Random programs and data |
| printout.tests, totals_table.tests | A reader of what's printed, and the layout of the totals that a test expects |

To check a change, run `stet prove --thorough` and then `stet test --thorough --scripts`.
