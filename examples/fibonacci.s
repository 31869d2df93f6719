# Fills words 0 to 9 with Fibonacci numbers. To get rid of the stalls, swap the add and the addi.
        li r3, 1
        sw r3, 1(r0)
        li r4, 8
loop:   lw r2, 0(r1)
        lw r3, 1(r1)
        add r3, r2, r3
        addi r1, r1, 1
        sw r3, 1(r1)
        blt r1, r4, loop
        halt
