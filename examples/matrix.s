# Multiplies two random matrices of 100 by 100, which are at 0 and 10,000, into one at 20,000. It
# does that 180 times, which takes about two billion cycles, so run it with --totals.
        li r10, 20000
        li r8, 25173
        li r9, 8
        li r1, 0
fill:   mul r7, r7, r8        # the next random number
        addi r7, r7, 13849
        shr r4, r7, r9
        sw r4, 0(r1)
        addi r1, r1, 1
        blt r1, r10, fill
        li r14, 180           # the repeats that are left
        li r10, 100
        li r11, 10000
repeat: li r1, 0              # where the row begins
row:    li r2, 0              # the column
column: jal r15, times
        add r3, r1, r2
        sw r6, 20000(r3)
        addi r2, r2, 1
        blt r2, r10, column
        add r1, r1, r10
        blt r1, r11, row
        addi r14, r14, -1
        bne r14, r0, repeat
        halt

# Sets r6 to the row at r1 times column r2.
times:  li r6, 0
        add r3, r1, r0
        add r4, r2, r0
term:   lw r7, 0(r3)
        lw r8, 10000(r4)
        mul r7, r7, r8
        add r6, r6, r7
        addi r3, r3, 1
        add r4, r4, r10
        blt r4, r11, term
        jr r15
