# Bucket Brigade Picture Machine
This command simulates a toy console that has no picture memory, for programmers who enjoy a puzzle. The console has 36 tiny processors, each with 16 bytes of program, which pass values to their neighbors. The one in the corner has to hand each pixel to the screen's beam just when it's needed, because the beam never waits. You write the programs and choose a target picture, and the command tells you whether they draw it in time.

## A first run
The programs in examples/count.asm use two processors:

    # A1 passes on to the beam whatever B1 sends it, and B1 counts.
    [A1] get right, put beam
    [B1] add 1, put left

The target in examples/count.pic has two rows of three pixels, and each digit is a color. The beam comes for the first pixel on cycle 2, and for another every 2 cycles:

    lead 2
    pace 2
    123
    456

Build the command, and run it on those two files:

    stet build -o tmp/brigade
    tmp/brigade examples/count.asm examples/count.pic --style text

It prints this report:

    Result
    123
    456

    The picture matches.
    Right pixels: 6 of 6
    Late pixels:  0
    Wrong pixels: 0

    Waiting cycles, out of 13
        A   B   C   D   E   F
    1   1   0   -   -   -   -
    2   -   -   -   -   -   -
    3   -   -   -   -   -   -
    4   -   -   -   -   -   -
    5   -   -   -   -   -   -
    6   -   -   -   -   -   -
    5 bytes in 2 processors

`Result` is what the programs drew in one frame. The table is laid out like the grid, and says for how many of the frame's 13 cycles each processor was blocked on a neighbor or on the beam. Here A1 waited once, for B1's first value. A dash means that a processor has no program.

Add `--pace 1`, and the beam wants a pixel on every cycle, which is too fast. The report then begins like this:

    Result   Target
    1!2      123
    !3!      456

    The picture doesn't match.
    Right pixels: 1 of 6
    Late pixels:  3, first at row 0, column 1 (cycle 3)
    Wrong pixels: 2, first at row 0, column 2 (cycle 4): color 2 should be 3

A pixel is *late*, and shown as `!`, if A1 had no value ready for it. The value goes to the next pixel that the beam comes to, so the rest of the picture slips. A pixel is *wrong* if it came on time in another color than the target's. Rows, columns and cycles are counted from 0.

If some processors wait for each other in a closed chain, the report ends by listing them as a deadlock. These larger examples show that, and more:

    tmp/brigade examples/sunset.asm examples/sunset.pic             # 17 processors, just in time
    tmp/brigade examples/sunset.asm examples/sunset.pic --pace 4    # the beam is too fast for them
    tmp/brigade examples/gridlock.asm examples/stripes.pic          # a deadlock

Without `--style`, a terminal gets the pictures in color, where a late pixel is magenta, and a file or a pipe gets text. `--style color` asks for color anywhere.

The command exits with 0 if the picture matches, even if there's a deadlock, and with 1 if it doesn't. It exits with 2 for bad input, and with 3 if the output couldn't be written. A closed pipe, as after `| head`, ends it with 141.

To learn the machine, read `stripes.asm` and then `carpet.asm` in examples/. Then try this puzzle: draw the carpet at `--pace 3`.

## Programs
    [A1] get right, put beam      # a heading, and instructions split by commas or lines
    [B1 C1] get right, put left   # several processors can have the same program
    [D1]
    again: add 1, put left, jmp again

The processors run from A1, at the top left, to F6. Each has three one-byte registers, `a`, `x` and `y`, which start at 0. A program starts again when it runs off its end.

| Instruction | What it does |
|-|-|
| `get S` | Sets `a` to S, which is `up`, `down`, `left`, `right`, a register, or a number from 0 to 255 (or `0xff`) |
| `add S`, and `sub` `mul` `and` `or` `xor` `shl` `shr` `min` `max` | Combines `a` with S. Values have no sign, and wrap around |
| `put D` | Copies `a` to D, which is a side, a register or, in A1 only, `beam` |
| `jmp L` | Jumps to the label L |
| `jz L`, `jnz L` | Jumps if `a` is 0, or if it isn't |
| `jneg L`, `jpos L` | Jumps if `a` is 128 or more, or if it isn't |
| `loopx L`, `loopy L` | Takes 1 from `x` or `y`, and jumps unless that leaves 0 |
| `halt` | Stops for good |

An instruction takes one byte, or two if it has a number, and one cycle. One that names a side first waits until that neighbor is at the other half of the pass, and then both finish on the same cycle.

A file with mistakes is refused at the first line that has one, for any of its heading's processors. A missing label is a mistake of the jump's line. One that's further down under the same heading isn't missing, even if its own line has a mistake.

## Pictures
    lead 16     # cycles before the first pixel
    pace 4      # cycles from one pixel to the next
    blank 0     # extra cycles between rows
    1234
    5678

Those timings are the defaults, and each can be up to 65535. A row has a hex digit for each pixel, and `.` also means 0. The usual colors are black (0), purple to yellow (1 to 6), greens (7 to 9), blues (a to d), gray (e) and white (f).

In both files, `#` begins a comment. But a picture's line is refused if its first word looks like a row drawn with `#`: two or more characters, with at least one `#`, and nothing else but hex digits and periods. So `####`, `#1234` and `...# edge` are refused, while `#note`, `# .##.`, `123#top` and `456 ##` have comments. A `#` with spaces around it is always safe. The rule can't catch every drawing, as [Limits](#limits) says.

In both files, a line ends with LF or CR LF, and the last needs no ending. A CR alone is refused, even in a comment. Lines are counted by their LFs.

`put beam` waits for the beam, which takes the value's low four bits. If A1 isn't at a `put beam` on a pixel's cycle, that pixel is late.

## A picture's own colors
    color . 000000   # night
    color 3 8b5a2b   # bark
    .33.

A `color` line has one symbol, as a row would have it, and exactly six hex digits, two each for red, green and blue. Put no `#` before them, since that begins a comment. The line can stand before, between or after the rows, and holds for the whole picture. examples/stripes.pic makes a ramp of grays this way.

The color style draws both the result and the target in those colors, and any other digit in its usual one. You can set a digit that the rows don't use, in case the programs draw it. This is only about looks: two digits with the same color still differ when the result is judged, and the text style, the summary, `--why` and `--log` don't change.

A second line for the same digit is refused, and `.` counts as `0`. The magenta `ff00ff` is refused too, in either style, because only a late pixel may show it.

## Why was a pixel late?
Three options add to the end of the report, in the same words in either style. They obey `--pace`, and change neither the report nor its verdict.

| Option | What it does |
|-|-|
| `--why` | Says which instructions held up the first late pixel |
| `--log FROM-TO`, or `--log N` | Shows every processor that has a program on those cycles, up to the frame's last |
| `--only A1,B2` | Keeps just those processors in the log |

The carpet can't keep up at pace 3, so ask why, and look at the cycles around its first late pixel:

    tmp/brigade examples/carpet.asm examples/carpet.pic --pace 3 --why --log 16-20 --only A1,B1

    The first late pixel was due on cycle 19, and ready on cycle 20.
    Held up from cycle 17 to 19 by:
      A1 3.1 get right: 1
      A1 3.2 xor down: 1
      A1 3.3 shr 1: 1

    Cycle 16: row 0, column 0 is 0
      A1 a=0   x=0   y=0   3.4 put beam (sends 0 to the beam)
      B1 a=1   x=0   y=0   5.1 put left (waits for A1)
    Cycle 17
      A1 a=0   x=0   y=0   3.1 get right (receives 1 from B1)
      B1 a=1   x=0   y=0   5.1 put left (sends 1 to A1)
    Cycle 18
      A1 a=1   x=0   y=0   3.2 xor down (receives 0 from A2)
      B1 a=1   x=0   y=0   5.2 add 1
    Cycle 19: row 0, column 1 is late
      A1 a=1   x=0   y=0   3.3 shr 1
      B1 a=2   x=0   y=0   5.3 and 31
    Cycle 20
      A1 a=0   x=0   y=0   3.4 put beam (waits for the beam)
      B1 a=2   x=0   y=0   5.1 put left (waits for A1)

`3.2 xor down` is the second instruction on line 3 of the file, and the `1` after it is how many cycles it's charged with. The log shows the registers as each cycle begins, and the heading of a wrong pixel ends like `is 11, but should be 2`. A label is shown as in an error message, with the bytes of any control character, line separator or direction mark spelled out, as in `jmp \x1bc`.

Here the neighbors aren't to blame, since A1 never waits for them. It runs three instructions between one `put beam` and the next, and the beam leaves it two cycles. So one of them has to go, and the neighbors could do the halving. `--why` on the sunset at `--pace 4` finds a neighbor at fault instead: 10 of its 12 cycles go to B1.

A late pixel's value is *ready* on the first later cycle that A1 begins at `put beam`, up to the one just after the frame. `--why` starts at A1 on the cycle before that, or on the frame's last if the value is `never ready`. It follows the waits from neighbor to neighbor, to a processor that isn't waiting for one, and charges the cycle to that processor's instruction. From there it does the same on the cycle before, and so on, until it reaches a `put beam` or has charged cycle 0. But if the value is never ready, and the frame ends with A1's waits going round or ending at a stopped processor, it says `Held up by a deadlock.` or names that processor.

A cycle is 1 to 18 decimal digits. FROM can't be after TO or after the frame's last cycle, and `--only` needs `--log`.

## Speed
The machine runs a cycle at a time, and skips blocked processors with ready masks. Most of a large frame takes one of two shortcuts, which give the same answers:
- **Traces.** What the machine does between two pixels is written down once, as arithmetic with no waits, and is played whenever the processors go that way again.
- **Replays.** When the grid comes back to a state that it has been in, the pixels and counts that followed are used again.

These frames have 12 to 17 million pixels. The times vary by about a third from run to run, and leave out writing the output, which for a file adds about 10 ms as text and 50 to 130 ms in color.

| Frame | Time | Memory |
|-|-|-|
| An example's rows repeated, or a brigade of all 36, as text | 5 to 12 ms | 1 to 1.5 MB |
| The same in color | 5 to 45 ms | 1 to 2 MB |
| A target of random pixels, as text | 14 ms | 9 MB |
| The sunset in rows of 4096, with blanks, at too fast a pace | 70 ms | 8 MB |
| A deadlock halfway down | 15 to 150 ms | 2 to 4 MB |
| A brigade of all 36 that's never in the same state twice | 0.5 s | 4 MB |

Traces don't help if the jumps never fall into a pattern, or if some 65,000 instructions run between two pixels, as when a processor never waits under a very slow beam. Unless the grid repeats, such programs run at 60 to 300 million instructions a second, so 10,000 pixels at `--pace 65535` take 10 s or more. A picture that comes through a pipe is read whole. `python3 bench/load.py BUILD...` times all of these but the pipe.

`--log` takes both shortcuts to its first cycle, so a short one adds about the frame's own time at most: 1 to 3 ms at the end of a sunset of 12 million pixels. A long one prints some 8 million lines a second. `--why` costs nothing if no pixel was late, or if it names a deadlock or a processor that has halted or has no program. Otherwise it goes a cycle at a time from cycle 0 until the value is ready, and skips only the cycles on which nobody can move. That's about 8 s for the whole of that sunset, and far longer if a processor never waits under a very slow beam. The whole report is written out first, even to a file or a pipe, so interrupting the wait doesn't lose it. Neither option takes more memory for more cycles.

## Limits
- A drawing made with `#` can match as a smaller picture if it has spaces (`. # .`) or a no-break space, or is a single pixel wide, because its `#`s then begin comments. So can a picture that's cut short at a row's end, since a picture doesn't state its size.
- A form feed, a vertical tab, U+0085, U+2028 or U+2029 doesn't end a comment, even if your editor breaks the line there.
- A few programs' memory grows with the frame. These take 370 MB on 17 million pixels (65,280 rows of 257, with `pace 6` and `blank 3`), and 740 MB on twice that:

      [A1] add 1, sub right, put beam, xor 3
      [B1] loopy on, on: put left
      [B5] top: mul 35, loopy top, mul 128

- Under a very slow beam, a blank can slow a repeating grid greatly. On 256 by 240 pixels at `pace 65535`, `blank 1` takes these programs from about 1 s to 40 s:

      [A1] put beam
      [A6 B6 C6 D6 E6 F6] add 1

- `TERM=dumb` and `NO_COLOR` are ignored, so use `--style text` on a terminal that has no colors.

## What's proved, and what's tested
The proofs compare the real machine with an ideal one, which looks at every processor on every cycle and takes no shortcuts. They begin once the files and options have been read, end before anything is put into words, and cover the runs that finish.

These things are proved, for any programs and picture:
- **The ideal machine keeps the rules.** Each value that's passed is received exactly once, and the order in which processors are simulated doesn't matter. A pixel is late exactly when A1 has no value ready on its cycle.
- **The shortcuts change nothing.** The pixels, the registers and the waiting cycles are the ideal machine's.
- **The verdict is right.** So are the counts of late and wrong pixels, and the place of the first of each. The exit code follows the verdict, unless the output is lost.
- **A deadlock is real.** It's a closed chain of waiting processors that can never move again, and none is missed.
- **Only a late pixel gets `!` or the color `ff00ff`.** A picture's own colors never change the verdict, though one such as `fe00ff` can look the same.
- **The log and `--why` are true to the run.** The log's registers, passes, waits and pixels are the ideal machine's. `--why` charges each cycle of its span once, to an instruction that finished on it, and blames a deadlock or a stopped processor only if A1's waits lead there. That the span's last instruction finished is checked on every call, and the rest is proved from that.

These things are only tested, by examples and by comparing with slow, plain versions on generated input:
- The ideal machine is the one that this page describes.
- The files and options are read correctly, and bad ones are refused at the right line.
- The pictures, the report, the log and `--why` are printed correctly, with each instruction's own line and words, and with no control character from a programs file.
- Each deadlock is listed once, with the cycle on which it closed, and so is each wait for a stopped processor.
- The whole report reaches a file or a pipe before a slow `--why` begins.
- A run finishes quickly, and without a panic. Indexes and sums that aren't proved to be in range are checked as it runs, and a check that fails stops it.

Memory is only measured by hand.

## Working on it
Run `stet prove` for the proofs, and `stet test --scripts` for the tests. NOTES.md has the rules that a change must keep.

Start reading at src/main.stet. It loads the files with input.stet, runs and judges them with frame.stet, and prints with report.stet, why.stet and cycle_log.stet. The ideal machine is in manual.stet, rules.stet, ideal.stet and walk.stet, and the tests' slow versions are in plain*.tests. Keep both apart from the code that they check. The ideal machine shares only decoding a byte and finding a neighbor with it, and those have claims of their own. The tests of the whole command are in main_*.tests, by subject.
