# Bucket Brigade Picture Machine
A toy console with no picture memory. It has 36 processors with 16 bytes of program each, which pass values to their neighbors, and one in the corner feeds a beam that never waits. Give it your programs and a target picture, and it prints what they drew, the late pixels, how long each processor waited, and any deadlock.

    stet build -o tmp/brigade
    tmp/brigade examples/sunset.asm examples/sunset.pic             # 17 processors, just in time
    tmp/brigade examples/sunset.asm examples/sunset.pic --pace 4    # the beam is too fast for them
    tmp/brigade examples/gridlock.asm examples/stripes.pic          # a deadlock

On a terminal it draws in color, and a late pixel is magenta. Elsewhere it prints hex digits, and a late pixel is `!`. `--style color` or `--style text` chooses. It exits with 0 if the picture matches, 1 if it doesn't, 2 for bad input and 3 if the output couldn't be written. A closed pipe, as after `| head`, ends it with 141.

To learn the machine, read `stripes.asm` and then `carpet.asm` in examples/. Then try this puzzle: draw the carpet at `--pace 3`.

## Programs
    [A1] get right, put beam      # a heading, and instructions split by commas or lines
    [B1 C1] get right, put left   # several processors can have the same program
    [D1]
    again: add 1, put left, jmp again

The processors run from A1, at the top left, to F6. Each has three one-byte registers, `a`, `x` and `y`, which start at 0. A program starts again when it runs off its end.

| Instruction | What it does |
|-|-|
| `get S` | Sets `a` to S, which is `up`, `down`, `left`, `right`, a register, or a number from 0 to 255 (or `0xff`) |
| `add S`, and `sub` `mul` `and` `or` `xor` `shl` `shr` `min` `max` | Combines `a` with S. Values have no sign, and wrap around |
| `put D` | Copies `a` to D, which is a side, a register or, in A1 only, `beam` |
| `jmp L` | Jumps to the label L |
| `jz L`, `jnz L` | Jumps if `a` is 0, or if it isn't |
| `jneg L`, `jpos L` | Jumps if `a` is 128 or more, or if it isn't |
| `loopx L`, `loopy L` | Takes 1 from `x` or `y`, and jumps unless that leaves 0 |
| `halt` | Stops for good |

An instruction takes one byte, or two if it has a number, and one cycle. One that names a side first waits until that neighbor is at the other half of the pass, and then both finish on the same cycle.

A file with mistakes is refused at the first line that has one, for any of its heading's processors. A missing label is a mistake of the jump's line. One that's further down under the same heading isn't missing, even if its own line has a mistake.

## Pictures
    lead 16     # cycles before the first pixel
    pace 4      # cycles from one pixel to the next
    blank 0     # extra cycles between rows
    1234
    5678

Those timings are the defaults, and each can be up to 65535. A row has a hex digit for each pixel, and `.` also means 0. The usual colors are black (0), purple to yellow (1 to 6), greens (7 to 9), blues (a to d), gray (e) and white (f).

In both files, `#` begins a comment. But a picture's line is refused if its first word looks like a row drawn with `#`: two or more characters, with at least one `#`, and nothing else but hex digits and periods. So `####`, `#1234` and `...# edge` are refused, while `#note`, `# .##.`, `123#top` and `456 ##` have comments. A `#` with spaces around it is always safe. The rule can't catch every drawing: in one that's a single pixel wide, a `#` is a comment, and that row is lost.

In both files, a line ends with LF or CR LF, and the last needs no ending. A CR alone is refused, even in a comment. Lines are counted by their LFs.

`put beam` waits for the beam, which takes the value's low four bits. If A1 isn't at a `put beam` on a pixel's cycle, that pixel is late, and the value goes to a later one.

## A picture's own colors
    color . 000000   # night
    color 3 8b5a2b   # bark
    .33.

A `color` line has one symbol, as a row would have it, and exactly six hex digits, two each for red, green and blue. Put no `#` before them, since that begins a comment. The line can stand before, between or after the rows, and holds for the whole picture. examples/stripes.pic makes a ramp of grays this way.

The color style draws both the result and the target in those colors, and any other digit in its usual one. You can set a digit that the rows don't use, in case the programs draw it. This is only about looks: two digits with the same color still differ when the result is judged, and the text style, the summary, `--why` and `--log` don't change.

A second line for the same digit is refused, and `.` counts as `0`. The magenta `ff00ff` is refused too, in either style, because only a late pixel may show it.

## Why was a pixel late?
Three options add to the end of the report, in the same words in either style. They obey `--pace`, and change neither the report nor its verdict.

| Option | What it does |
|-|-|
| `--why` | Says which instructions held up the first late pixel |
| `--log FROM-TO`, or `--log N` | Shows every processor that has a program on those cycles, up to the frame's last |
| `--only A1,B2` | Keeps just those processors in the log |

The carpet can't keep up at pace 3, so ask why, and look at the cycles around its first late pixel:

    tmp/brigade examples/carpet.asm examples/carpet.pic --pace 3 --why --log 16-20 --only A1,B1

    The first late pixel was due on cycle 19, and ready on cycle 20.
    Held up from cycle 17 to 19 by:
      A1 3.1 get right: 1
      A1 3.2 xor down: 1
      A1 3.3 shr 1: 1

    Cycle 16: row 0, column 0 is 0
      A1 a=0   x=0   y=0   3.4 put beam (sends 0 to the beam)
      B1 a=1   x=0   y=0   5.1 put left (waits for A1)
    Cycle 17
      A1 a=0   x=0   y=0   3.1 get right (receives 1 from B1)
      B1 a=1   x=0   y=0   5.1 put left (sends 1 to A1)
    Cycle 18
      A1 a=1   x=0   y=0   3.2 xor down (receives 0 from A2)
      B1 a=1   x=0   y=0   5.2 add 1
    Cycle 19: row 0, column 1 is late
      A1 a=1   x=0   y=0   3.3 shr 1
      B1 a=2   x=0   y=0   5.3 and 31
    Cycle 20
      A1 a=0   x=0   y=0   3.4 put beam (waits for the beam)
      B1 a=2   x=0   y=0   5.1 put left (waits for A1)

`3.2 xor down` is the second instruction on line 3 of the file, and the `1` after it is how many cycles it's charged with. The log shows the registers as each cycle begins, and the heading of a wrong pixel ends like `is 11, but should be 2`. A label is shown as in an error message, with the bytes of any control character, line separator or direction mark spelled out, as in `jmp \x1bc`.

Here the neighbors aren't to blame, since A1 never waits for them. It runs three instructions between one `put beam` and the next, and the beam leaves it two cycles. So one of them has to go, and the neighbors could do the halving. `--why` on the sunset at `--pace 4` finds a neighbor at fault instead: 10 of its 12 cycles go to B1.

A late pixel's value is *ready* on the first later cycle that A1 begins at `put beam`, up to the one just after the frame. `--why` starts at A1 on the cycle before that, or on the frame's last if the value is `never ready`. It follows the waits from neighbor to neighbor, to a processor that isn't waiting for one, and charges the cycle to that processor's instruction. From there it does the same on the cycle before, and so on, until it reaches a `put beam` or has charged cycle 0. But if the value is never ready, and the frame ends with A1's waits going round or ending at a stopped processor, it says `Held up by a deadlock.` or names that processor.

A cycle is 1 to 18 decimal digits. FROM can't be after TO or after the frame's last cycle, and `--only` needs `--log`.

## Speed
The machine runs a cycle at a time, and skips blocked processors with ready masks. Most of a large frame takes one of two shortcuts, which give the same answers:
- **Traces.** What the machine does between two pixels is written down once, as arithmetic with no waits, and is played whenever the processors go that way again.
- **Replays.** When the grid comes back to a state that it has been in, the pixels and counts that followed are used again.

These frames have 12 to 17 million pixels. The times vary by about a third from run to run, and leave out writing the output, which for a file adds about 10 ms as text and 50 to 130 ms in color.

| Frame | Time | Memory |
|-|-|-|
| An example's rows repeated, or a brigade of all 36, as text | 5 to 12 ms | 1 to 1.5 MB |
| The same in color | 5 to 45 ms | 1 to 2 MB |
| A target of random pixels, as text | 14 ms | 9 MB |
| The sunset in rows of 4096, with blanks, at too fast a pace | 70 ms | 8 MB |
| A deadlock halfway down | 15 to 150 ms | 2 to 4 MB |
| A brigade of all 36 that's never in the same state twice | 0.5 s | 4 MB |

Traces don't help if the jumps never fall into a pattern, or if some 65,000 instructions run between two pixels, as when a processor never waits under a very slow beam. Unless the grid repeats, such programs run at 60 to 300 million instructions a second, so 10,000 pixels at `--pace 65535` take 10 s or more. A picture that comes through a pipe is read whole. `python3 bench/load.py BUILD...` times all of these but the pipe.

`--log` takes both shortcuts to its first cycle, so a short one adds about the frame's own time at most: 1 to 3 ms at the end of a sunset of 12 million pixels. A long one prints some 8 million lines a second. `--why` costs nothing if no pixel was late, or if it names a deadlock or a processor that has halted or has no program. Otherwise it goes a cycle at a time from cycle 0 until the value is ready, and skips only the cycles on which nobody can move. That's about 8 s for the whole of that sunset, and far longer if a processor never waits under a very slow beam. The whole report is written out first, even to a file or a pipe, so interrupting the wait doesn't lose it. Neither option takes more memory for more cycles.

## What's proved, and what's tested
The proofs are about an ideal machine, which looks at every processor on every cycle and takes no shortcuts. It's defined in src/manual.stet (the instructions), src/rules.stet (one cycle), src/ideal.stet (a frame) and src/walk.stet (what `--why` charges). It shares only two jobs with the code that runs, decoding a byte and finding a neighbor, and those have claims of their own. That it's the machine described above is only tested, by comparing the real one with a second slow one.

Proved of the ideal machine, for any programs and timing:
- A send finishes only together with the receive that faces it, and the other way round. The receiver gets the sender's value, and two that are both ready always pass.
- What a cycle does to each processor depends only on the grid as that cycle began, so the order of simulation can't matter.
- The beam comes to each pixel on its cycle, and that pixel is late exactly when A1 isn't offering a value then. A1's `put beam` finishes on no other cycle.
- Nobody in a closed chain of waiting processors ever moves again.

Proved of the real one, for a whole frame, with its ready masks, its jumps over idle cycles, its traces and its replays:
- The screen has every pixel, and each is the one that the ideal machine draws there.
- The frame ends with the last pixel's cycle, and with the ideal machine's registers and counts of waiting cycles.
- Each deadlock that's found is a closed chain of waiting processors, and nobody who is in one when the frame ends is missed.
- Giving the digits other colors changes no digit of the result or of the target, and doesn't change which pixels are late or whether the picture matches.
- A pixel that's stored, of the result or the target, reads back as it went in.
- The counts of late and wrong pixels are right, and so is the place of the first of each.
- Once the input is accepted, the exit code is 0 if every pixel is on time and has the target's digit, and 1 if not. It's 3 instead exactly when writing the output fails, and that goes for `--help` too. This doesn't cover a closed pipe, which ends the run early.

Proved of `--log` and `--why`:
- Wherever the log begins, the registers, passes and drawn pixels that it shows are the ideal machine's, as the result's pixels are. A line tells of a wait exactly when the table counts one.
- The first late pixel, and the cycles on which it's due and ready, are the ideal machine's.
- `--why`'s span and counts are those of the walk back that's described above. That each count goes to the right instruction in your file is only tested.
- Each cycle of the span is charged exactly once, to an instruction that finished on it. That the span's last instruction finished is checked on every call, and the rest is proved from that.
- It blames a deadlock only if A1's waits lead into a closed chain, and a stopped processor only if they end there. It finds either without running the frame again.

Proved of single instructions, colors and symbols:
- An instruction's bytes read back as that instruction.
- The error color and `!` are chosen for a late pixel and no other, whatever colors a picture sets. A digit can still be given a color that looks the same, such as `fe00ff`.
- A digit can be given any color but `ff00ff`, and doing so changes no other digit's.
- A byte counts as a row's symbol only if it's a hex digit or a period, and it then stands for the right digit.

The proofs begin once the files and options have been read, with the programs' bytes and the target's pixels, colors and timing. They end with the pixels, counts and chains that are handed over for printing. They cover the runs that finish. These are only tested:
- That a run finishes, without a panic, and quickly. Whole frames of generated programs are compared with running them a cycle at a time, and full-size ones with checksums.
- Reading the picture's file with its `color` lines, and printing the pictures in those colors and the summary, against plain versions that go a pixel at a time.
- That adding `color` lines to a file changes nothing in the output but the color style's escapes, on generated lines.
- That a row drawn with `#` or a CR alone is refused with its line, on generated drawings, on short lines against the plain version, with a CR at each place in a file, and on large files and pipes.
- That a programs file is refused at its first bad line, on generated files with several mistakes.
- That a programs file puts no control character in the output, with generated ones in each part of a file. The instructions that `--why` and `--log` show are also checked for them on every run.
- The text of the log and of `--why`, with which lines are shown and each instruction's line, place and words, against plain versions that keep every cycle. A whole frame's printed log is also added up and compared with the printed report.
- That those options leave the report's text alone, by examples. Their memory is only measured by hand.
- That the whole report reaches a file or a pipe before a slow `--why`, by interrupting one.
- That each deadlock is listed just once, on generated programs.
- By examples: reading the programs and the options, which other input is refused, the cycle on which a deadlock closed, waits for a processor that has stopped, and the wording of the rest of the report.

Indexes and sums that aren't proved to be in range are checked as it runs, and so is the rule that no trace is stored twice. A check that fails stops the run with a panic.
