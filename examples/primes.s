# Counts the primes below 65,536 into r1, by trial division. It takes many millions of cycles, so
# run it with --totals.
        li r1, 1              # the count begins with the prime 2
        li r9, 16
        shl r9, r1, r9        # the limit
        li r8, 1
        li r2, 3              # the candidate
test:   li r3, 3              # the divisor
divide: mul r4, r3, r3
        blt r2, r4, prime     # no divisor is left, so it's prime
        jal r15, remainder
        beq r4, r0, next
        addi r3, r3, 2
        j divide
prime:  addi r1, r1, 1
next:   addi r2, r2, 2
        blt r2, r9, test
        halt

# Sets r4 to the remainder of r2 divided by r3, by long division.
remainder:
        add r4, r2, r0
        li r5, 14
        shl r5, r3, r5
digit:  blt r4, r5, halve
        sub r4, r4, r5
halve:  beq r5, r3, return
        shr r5, r5, r8
        j digit
return: jr r15
