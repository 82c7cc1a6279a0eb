; Finds the number below 10,000 that takes the most Collatz steps to reach 1, and prints it and its
; steps. The branch between odd and even is irregular, so one small loop has many paths.

        li   r1, 1              ; the starting number
        li   r2, 10000
        li   r9, 1
start:  add  r3, r1, r0
        li   r4, 0              ; its steps so far
step:   beq  r3, r9, done
        addi r4, r4, 1
        andi r5, r3, 1
        bne  r5, r0, odd
        shr  r3, r3, 1
        jmp  step
odd:    add  r5, r3, r3
        add  r3, r3, r5
        addi r3, r3, 1
        jmp  step
done:   bge  r7, r4, onward
        add  r6, r1, r0         ; the best number
        add  r7, r4, r0         ; and its steps
onward: addi r1, r1, 1
        bne  r1, r2, start

        out  r6
        out  r7
        halt
