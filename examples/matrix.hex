# Multiplies two random matrices of 100 by 100, which are at 0 and 10,000, into one at 20,000. It
# does that 180 times, which takes about two billion cycles, so run it with --totals.
20 a0 4e20  #  0  addi r10, r0, 20000
20 80 6255  #  1  addi r8, r0, 25173
20 90 0008  #  2  addi r9, r0, 8
20 10 0000  #  3  addi r1, r0, 0
12 77 0008  #  4  mul r7, r7, r8        the next random number
20 77 3619  #  5  addi r7, r7, 13849
17 47 0009  #  6  shr r4, r7, r9
31 41 0000  #  7  sw r4, 0(r1)
20 11 0001  #  8  addi r1, r1, 1
42 1a 0004  #  9  blt r1, r10, 4
20 e0 00b4  # 10  addi r14, r0, 180     the repeats that are left
20 a0 0064  # 11  addi r10, r0, 100
20 b0 2710  # 12  addi r11, r0, 10000
20 10 0000  # 13  addi r1, r0, 0        where the row begins
20 20 0000  # 14  addi r2, r0, 0        the column
50 f0 0019  # 15  jal r15, 25
10 31 0002  # 16  add r3, r1, r2
31 63 4e20  # 17  sw r6, 20000(r3)
20 22 0001  # 18  addi r2, r2, 1
42 2a 000f  # 19  blt r2, r10, 15
10 11 000a  # 20  add r1, r1, r10
42 1b 000e  # 21  blt r1, r11, 14
20 ee ffff  # 22  addi r14, r14, -1
41 e0 000d  # 23  bne r14, r0, 13
01 00 0000  # 24  halt

# Sets r6 to the row at r1 times column r2.
20 60 0000  # 25  addi r6, r0, 0
10 31 0000  # 26  add r3, r1, r0
10 42 0000  # 27  add r4, r2, r0
30 73 0000  # 28  lw r7, 0(r3)
30 84 2710  # 29  lw r8, 10000(r4)
12 77 0008  # 30  mul r7, r7, r8
10 66 0007  # 31  add r6, r6, r7
20 33 0001  # 32  addi r3, r3, 1
10 44 000a  # 33  add r4, r4, r10
42 4b 001c  # 34  blt r4, r11, 28
51 f0 0000  # 35  jr r15
