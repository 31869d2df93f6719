# Counts the primes below 65,536 into r1, by trial division. It takes many millions of cycles, so
# run it with --totals.
20 10 0001  #  0  addi r1, r0, 1     the count begins with the prime 2
20 90 0010  #  1  addi r9, r0, 16
16 91 0009  #  2  shl r9, r1, r9     the limit
20 80 0001  #  3  addi r8, r0, 1
20 20 0003  #  4  addi r2, r0, 3     the candidate
20 30 0003  #  5  addi r3, r0, 3     the divisor
12 43 0003  #  6  mul r4, r3, r3
42 24 000c  #  7  blt r2, r4, 12     no divisor is left, so it's prime
50 f0 0010  #  8  jal r15, 16
40 40 000d  #  9  beq r4, r0, 13
20 33 0002  # 10  addi r3, r3, 2
50 00 0006  # 11  jal r0, 6
20 11 0001  # 12  addi r1, r1, 1
20 22 0002  # 13  addi r2, r2, 2
42 29 0005  # 14  blt r2, r9, 5
01 00 0000  # 15  halt

# Sets r4 to the remainder of r2 divided by r3, by long division.
10 42 0000  # 16  add r4, r2, r0
20 50 000e  # 17  addi r5, r0, 14
16 53 0005  # 18  shl r5, r3, r5
42 45 0015  # 19  blt r4, r5, 21
11 44 0005  # 20  sub r4, r4, r5
40 53 0018  # 21  beq r5, r3, 24
17 55 0008  # 22  shr r5, r5, r8
50 00 0013  # 23  jal r0, 19
51 f0 0000  # 24  jr r15
