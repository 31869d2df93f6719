# Sums the eight words from 100 on, and stores the sum in word 108. To get rid of the stalls, swap
# the add and the addi.
.data 100: 3, 1, -4, 1, 5, -9, 2, 0x10

        li r4, 8
loop:   lw r2, 100(r1)
        add r3, r3, r2
        addi r1, r1, 1
        blt r1, r4, loop
        sw r3, 108(r0)
        halt
