# One of each: a forwarded value, a stall, and a branch that discards what's behind it.
        li r1, 21
        sw r1, 4(r0)      # r1 is forwarded
        lw r2, 4(r0)
        add r3, r2, r1    # stalls until r2 is loaded
        blt r1, r3, done  # is taken
        li r3, 0          # is discarded
        li r1, 0          # is discarded
done:   sw r3, 5(r0)
