; Prints the 24th Fibonacci number, which it works out by recursion. Most of its jumps are calls and
; returns. The stack pointer is r14, which starts at 0 and so grows down from the top of memory.

        li   r1, 24
        li   r9, 2
        call fib
        out  r1
        halt

fib:    blt  r1, r9, leave      ; replaces r1 with its Fibonacci number
        addi r14, r14, -8
        sw   r15, 0(r14)
        sw   r1, 4(r14)
        addi r1, r1, -1
        call fib
        lw   r2, 4(r14)
        sw   r1, 4(r14)
        addi r1, r2, -2
        call fib
        lw   r2, 4(r14)
        add  r1, r1, r2
        lw   r15, 0(r14)
        addi r14, r14, 8
leave:  ret
