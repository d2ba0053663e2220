# A mistake to look at, with stripes.pic. A counter goes round a ring of four, until B2 keeps it.
# After that, everybody waits for the one before.
[A1] put beam, put right, get down
[B1] get left, add 1, put down
[A2] get right, put up

[B2]  get 150, put x
pass: get up, put left, loopx pass
      get up                            # the bucket is dropped here
