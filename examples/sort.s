# Fills 16,000 words with random numbers, and bubble sorts them. It takes over a billion cycles, so
# run it with --totals.
        li r10, 16000         # how many words
        li r8, 25173
        li r9, 8
        li r1, 0
fill:   mul r7, r7, r8        # the next random number
        addi r7, r7, 13849
        shr r4, r7, r9
        sw r4, 0(r1)
        addi r1, r1, 1
        blt r1, r10, fill
        addi r3, r10, -1      # the last word that isn't in its place
pass:   li r2, 0
pair:   lw r4, 0(r2)
        lw r5, 1(r2)
        blt r4, r5, next      # they're in order
        sw r5, 0(r2)
        sw r4, 1(r2)
next:   addi r2, r2, 1
        blt r2, r3, pair
        addi r3, r3, -1
        bgt r3, r0, pass
        halt
