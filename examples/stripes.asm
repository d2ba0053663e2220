# The smallest program. A row is one pixel longer than two rounds of the colors, so they slant.
[A1] put beam, add 1
