# One of each: a forwarded value, a stall, and a branch that discards what's behind it.
20 10 0015  # 0  addi r1, r0, 21
31 10 0004  # 1  sw r1, 4(r0)      r1 is forwarded
30 20 0004  # 2  lw r2, 4(r0)
10 32 0001  # 3  add r3, r2, r1    stalls until r2 is loaded
42 13 0007  # 4  blt r1, r3, 7     is taken
20 30 0000  # 5  addi r3, r0, 0    is discarded
20 10 0000  # 6  addi r1, r0, 0    is discarded
31 30 0005  # 7  sw r3, 5(r0)
