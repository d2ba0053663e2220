# A1 passes on to the beam whatever B1 sends it, and B1 counts.
[A1] get right, put beam
[B1] add 1, put left
