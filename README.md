# Bucket Brigade Picture Machine
A toy console with no picture memory. It has 36 processors with 16 bytes of program each, which pass values to their neighbors, and one in the corner feeds a beam that never waits. Give it your programs and a target picture, and it prints what they drew, the late pixels, how long each processor waited, and any deadlock.

    stet build -o tmp/brigade
    tmp/brigade examples/sunset.asm examples/sunset.pic             # 17 processors, just in time
    tmp/brigade examples/sunset.asm examples/sunset.pic --pace 4    # the beam is too fast for them
    tmp/brigade examples/gridlock.asm examples/stripes.pic          # a deadlock

On a terminal it draws in color, and a late pixel is magenta. Elsewhere it prints hex digits, and a late pixel is `!`. `--style color` or `--style text` chooses. It exits with 0 if the picture matches, 1 if it doesn't, 2 for bad input and 3 if the output couldn't be written.

To learn the machine, read `stripes.asm` and then `carpet.asm` in examples/. Then try this puzzle: draw the carpet at `--pace 3`.

## Programs
    [A1] get right, put beam      # a heading, and instructions split by commas or lines
    [B1 C1] get right, put left   # several processors can have the same program
    [D1]
    again: add 1, put left, jmp again

The processors run from A1, at the top left, to F6. Each has three one-byte registers, `a`, `x` and `y`, which start at 0. A program starts again when it runs off its end.

| Instruction | What it does |
|-|-|
| `get S` | Sets `a` to S, which is `up`, `down`, `left`, `right`, a register, or a number from 0 to 255 (or `0xff`) |
| `add S`, and `sub` `mul` `and` `or` `xor` `shl` `shr` `min` `max` | Combines `a` with S. Values have no sign, and wrap around |
| `put D` | Copies `a` to D, which is a side, a register or, in A1 only, `beam` |
| `jmp L` | Jumps to the label L |
| `jz L`, `jnz L` | Jumps if `a` is 0, or if it isn't |
| `jneg L`, `jpos L` | Jumps if `a` is 128 or more, or if it isn't |
| `loopx L`, `loopy L` | Takes 1 from `x` or `y`, and jumps unless that leaves 0 |
| `halt` | Stops for good |

An instruction takes one byte, or two if it has a number, and one cycle. One that names a side first waits until that neighbor is at the other half of the pass, and then both finish on the same cycle.

## Pictures
    lead 16     # cycles before the first pixel
    pace 4      # cycles from one pixel to the next
    blank 0     # extra cycles between rows
    1234
    5678

Those timings are the defaults, and each can be up to 65535. A row has a hex digit for each pixel, and `.` also means 0. The colors are black (0), purple to yellow (1 to 6), greens (7 to 9), blues (a to d), gray (e) and white (f).

`put beam` waits for the beam, which takes the value's low four bits. If A1 isn't at a `put beam` on a pixel's cycle, that pixel is late, and the value goes to a later one.

## Speed
The machine runs a cycle at a time, and skips blocked processors with ready masks. Most of a large frame takes one of two shortcuts, which give the same answers:
- **Traces.** What the machine does between two pixels is written down once, as arithmetic with no waits, and is played whenever the processors go that way again.
- **Replays.** When the grid comes back to a state that it has been in, the pixels and counts that followed are used again.

These frames have 12 to 17 million pixels. The times vary by about a third from run to run, and leave out writing the output, which for a file adds about 10 ms as text and 50 to 130 ms in color.

| Frame | Time | Memory |
|-|-|-|
| An example's rows repeated, or a brigade of all 36, as text | 5 to 12 ms | 1 to 1.5 MB |
| The same in color | 5 to 45 ms | 1 to 2 MB |
| A target of random pixels, as text | 14 ms | 9 MB |
| The sunset in rows of 4096, with blanks, at too fast a pace | 70 ms | 8 MB |
| A deadlock halfway down | 15 to 150 ms | 2 to 4 MB |
| A brigade of all 36 that's never in the same state twice | 0.5 s | 4 MB |

Programs whose jumps never fall into a pattern get neither shortcut, and run at 100 to 300 million instructions a second. A picture that comes through a pipe is read whole. `python3 bench/load.py BUILD...` times all of these but the pipe.

## What's proved, and what's tested
Proved of the machine that runs a cycle at a time, for any programs:
- A send finishes only together with the receive that faces it, and the other way round. The receiver gets the sender's value, and two that are both ready always pass.
- What a cycle does to each processor depends only on the grid as that cycle began, so the order of simulation can't matter.
- The ready masks pick exactly the processors that can move, and the others stay as they are.
- The beam comes to each pixel that's drawn this way on its cycle, and that pixel is late exactly when A1 isn't offering a value then.
- Each deadlock that's found in the frame's last state is a closed chain of waiting processors. In such a chain nobody moves on the next cycle, and it stays closed.

It's also proved that the error color and `!` are chosen only for a late pixel, and that a single byte counts as a color only if it's a hex digit or a period, and then as the right one.

That traces and replays give the same pixels, counts and last state as that machine is only tested, on generated programs. They draw nearly every pixel, so the rules above reach a whole frame only through those tests. That includes its having every pixel, and ending on the right cycle.

Only tested, against a slow machine that looks at every processor on every cycle: loading the bytes, what each instruction computes, the counts of waiting cycles, jumping over cycles on which nobody can move, and that no deadlock is missed. Reading, storing, comparing and printing the pictures are tested against plain versions that go a pixel at a time. Reading the programs and the rest of the report are tested by examples.
