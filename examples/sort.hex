# Fills 16,000 words with random numbers, and bubble sorts them. It takes over a billion cycles, so
# run it with --totals.
20 a0 3e80  #  0  addi r10, r0, 16000   how many words
20 80 6255  #  1  addi r8, r0, 25173
20 90 0008  #  2  addi r9, r0, 8
20 10 0000  #  3  addi r1, r0, 0
12 77 0008  #  4  mul r7, r7, r8        the next random number
20 77 3619  #  5  addi r7, r7, 13849
17 47 0009  #  6  shr r4, r7, r9
31 41 0000  #  7  sw r4, 0(r1)
20 11 0001  #  8  addi r1, r1, 1
42 1a 0004  #  9  blt r1, r10, 4
20 3a ffff  # 10  addi r3, r10, -1      the last word that isn't in its place
20 20 0000  # 11  addi r2, r0, 0
30 42 0000  # 12  lw r4, 0(r2)
30 52 0001  # 13  lw r5, 1(r2)
42 45 0011  # 14  blt r4, r5, 17        they're in order
31 52 0000  # 15  sw r5, 0(r2)
31 42 0001  # 16  sw r4, 1(r2)
20 22 0001  # 17  addi r2, r2, 1
42 23 000c  # 18  blt r2, r3, 12
20 33 ffff  # 19  addi r3, r3, -1
42 03 000b  # 20  blt r0, r3, 11
01 00 0000  # 21  halt
