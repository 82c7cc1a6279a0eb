; Counts the primes below 5,000 with a sieve that rewrites its own inner loop: each prime becomes
; the operand of the instruction at `stride`. A stale trace would give the wrong count.

        li   r1, 2              ; the candidate
        li   r2, 5000
        li   r9, 1
test:   lb   r3, 0x1000(r1)
        bne  r3, r0, onward
        addi r4, r4, 1          ; the primes so far
        sb   r1, stride + 2(r0)
        shr  r3, r1, 8
        sb   r3, stride + 3(r0)
        add  r5, r1, r0
strike: sb   r9, 0x1000(r5)
stride: addi r5, r5, 0
        blt  r5, r2, strike
onward: addi r1, r1, 1
        bne  r1, r2, test

        out  r4
        halt
