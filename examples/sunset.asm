# A sun that sets into the sea. Two brigades meet at the corner, which shows the higher color.
#
#   A1 < B1 < C1 < D1 < E1      the sun comes along the top
#   ^         ^    v
#   A2   B2 > C2   D2
#   ^              v
#   A3 < B3 < C3 < D3           the sky and the sea come round below
#   ^    ^
#   A4   B4
#   ^    ^
#   A5   B5

[A1] get right, max down, put beam

# How far the column is from the middle: 24 down to 1, and 0 up to 23.
[E1]  get 24, put x
fall: put left, sub 1, jnz fall
rise: put left, add 1, loopx rise

# How far the row is from the sun's center, and then its square for each pixel.
[B2]  get 16
fall: put right, sub 1, jnz fall
rise: put right, add 1, jmp rise
[C2]  get 48, put x, get left, min 11, mul a
again: put up, loopx again

# The sum of the squares becomes a yellow disk with a glowing rim.
[D1] get right, put down, min 11, mul a, put left
[C1] get right, add down, min 127, shr 4, put left
[B1] get right, xor 7, add a, min 6, put left

# The buckets that carry the column's distance round, and the background up.
[D2] get up, put down
[D3] get up, put left
[C3] get right, put left
[A2] get down, put up

# Each row's color: three bands of sky, and then the sea.
[A5] get 20, put y
sky: get y, xor 31, shr 3, put up, loopy sky
     get 10
sea: put up, jmp sea

# How wide each row's reflection is.
[B5] get 20, put y, get 0
sky: put up, loopy sky
sea: add 5, and 7, put up, jmp sea

# These repeat a row's value for each of its pixels.
[A4 B4] get 48, put x, get down
again:  put up, loopx again

# Inside the reflection, blue turns to yellow.
[B3] get right, sub down, shr 7, mul 12, put left
[A3] get right, xor down, put up
