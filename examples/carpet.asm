# Each pixel is its column xor its row, halved. That's too much for the corner to do in four cycles,
# so two neighbors do the counting.
[A1] get right, xor down, shr 1, put beam

[B1] put left, add 1, and 31            # the column

[A2] get 32, put x, get y               # the row, 32 times over
again: put up, loopx again
     add 1, put y
