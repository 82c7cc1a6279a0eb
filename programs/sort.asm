; Fills an array with 1,000 random numbers and sorts it by insertion, which is nearly all one tight
; loop. Prints the smallest, the middle one and the largest.

        li   r1, 0x1000         ; the start of the array
        li   r2, 0x1000 + 4000  ; its end
        li   r8, 1              ; the random seed
        lw   r9, factor(r0)
        add  r3, r1, r0
fill:   mul  r8, r8, r9
        addi r8, r8, 12345
        shr  r4, r8, 16
        sw   r4, 0(r3)
        addi r3, r3, 4
        bne  r3, r2, fill

        addi r3, r1, 4
next:   lw   r4, 0(r3)          ; the number to insert
        add  r5, r3, r0         ; the gap
shift:  lw   r6, -4(r5)
        bge  r4, r6, insert
        sw   r6, 0(r5)
        addi r5, r5, -4
        bne  r5, r1, shift
insert: sw   r4, 0(r5)
        addi r3, r3, 4
        bne  r3, r2, next

        lw   r4, 0(r1)
        out  r4
        lw   r4, 2000(r1)
        out  r4
        lw   r4, -4(r2)
        out  r4
        halt

factor: .word 1103515245
