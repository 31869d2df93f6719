# Fills words 0 to 9 with Fibonacci numbers. To get rid of the stalls, swap instructions 5 and 6.
20 30 0001  # 0  addi r3, r0, 1
31 30 0001  # 1  sw r3, 1(r0)
20 40 0008  # 2  addi r4, r0, 8
30 21 0000  # 3  lw r2, 0(r1)
30 31 0001  # 4  lw r3, 1(r1)
10 32 0003  # 5  add r3, r2, r3
20 11 0001  # 6  addi r1, r1, 1
31 31 0001  # 7  sw r3, 1(r1)
42 14 0003  # 8  blt r1, r4, 3
01 00 0000  # 9  halt
