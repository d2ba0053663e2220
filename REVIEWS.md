# Reviews

## 2027-01-08, at ddda6dd
I found no wrong pixel, count, verdict, deadlock, log or explanation, and no panic. There are two small bugs, both in how errors are reported.

### What I tried
- The whole output and exit code, against a separate model in C and Python: 78,000 small frames with `--why` and `--log`, and 7,700 with `--log` that had up to half a million pixels, rows of up to 70,001 or paces of up to 65535. They mixed both styles, `color` lines anywhere, blanks, deadlocks, halts, `--only`, `--pace`, comments, CR LF, byte order marks and pipes. All agreed byte for byte.
- 8,200 generated programs on 16 million pixels, from one column to one row, for panics, time and memory. The slowest took 12.5 s, on a busy machine.
- About 100 odd files and options, a link, a named pipe, a picture cut short or replaced during the run, the report fed back as a picture, and a full or closed output.

### Bugs
1. **A programs file's mistakes aren't always reported from the top.** NOTES.md says "Only one mistake is reported, and lines are read from the top", so each of these should name its first bad line. All are still refused with 2. A `/` is a new line, and any picture will do.

   | Programs | Right answer | What it said |
   |-|-|-|
   | `[A1] top: add 1` / `[A1]` / `jmp top` | `2: A1 already has a program` | `3: there's no label 'top'` |
   | `[B1] put beam` / `[A1] bogus` | `1: only A1 reaches the beam, and this is B1` | `2: 'bogus' isn't an instruction` |
   | `[A1] get up` / `jmp nowhere` | `1: A1 is at the edge, so it can't use up` | `2: there's no label 'nowhere'` |

2. **`brigade --help > /dev/full` exits with 101.** README.md says "3 if the output couldn't be written". A report that can't be written does give 3.

### For the owner to decide
- **A drawing with `#` can still match as a smaller picture.** With `[A1] put beam`, the rows `. # .` / `# . #` / `. # .` match as 1 by 2, with exit code 0, and so do `.` / `#` / `.`. The rows `...` / `###` / `...` match as 3 by 2 if a no-break space follows the `###`, as it might in pasted text. All follow README.md's rule, which only gives the second as an example of what it misses.
- **A picture that's cut short at a row's end matches too.** The sunset passes against the first 20 lines of sunset.pic, with 768 of 768 pixels, since a picture doesn't state its size.
- **A pixel that's on time can look late.** With `[A1] put beam, halt` and `color . fe00ff` / `..`, the color style draws two magentas that nobody could tell apart. The summary is right. This and the refusal of `ff00ff` are the open question in NOTES.md.
- **Someone else's programs can send control codes to your terminal.** A label can hold them, and `--why` and `--log` print it as written, in the text style too. With the label ESC `c` in `[A1] L: jmp L`, `--why` prints the code that resets a terminal, which would wipe the report. Error messages do escape such bytes.
- **`--why` can take minutes to name a deadlock that the report has already found.** `[A1] get right` / `[B1] get left` / `[F6] idle: jmp idle`, on 320 by 240 pixels at `--pace 65535`, takes under 0.01 s, and 100 s with `--why`. README.md warns of this.
- **A few frames take far more memory than README.md's table suggests.** These programs take 370 MB and 3.6 s at `--pace 6`, on 65,280 rows of 257 `1`s with `blank 3`. With no blank, or in rows of 4096, they take at most 13 MB and 0.03 s. No other generated program took over 62 MB.

      [A1] add 1, sub right, put beam, xor 3
      [B1] loopy on, on: put left
      [B5] top: mul 35, loopy top, mul 128

## 2027-01-08, a second look, at 03a34c2
I found no new bug. The code is the same as in the review above, so its two bugs are still open.

### What I tried
- The whole report, exit code and one pixel's heading in the log, against a new model that goes a cycle at a time. About 1,000 frames had 0.6 to 17 million pixels. Another 6,000 had rows near the sizes of the read and write buffers, repeated bands, the longest color escapes, long comments, and files within a byte of a multiple of 64 KB. All agreed byte for byte.
- 172,000 programs files that were mistyped or cut short, against a separate assembler. The same ones were refused, and the 58,000 others ran as their tidy forms do.
- A frame of over 2^32 pixels and 2^48 cycles with `--log` at its end, and a single row of over 2^31 pixels. Each found its one wrong pixel, on the right cycle.
- A pipe, a socket and a terminal as output, blocking or not, with a late reader, and stopped and resumed while printing. Also signals, a limit on file size, a full or closed standard error, and odd file names.
- 5,000 programs bred to be slow or large. On 16 million pixels, the two winners took 29 s and 29 MB. A log of 64 million cycles took no more memory than one of 1,000.
- README.md's puzzle, which can be solved, and what it says of `--why` on the sunset, which is right.

### For the owner to decide
- **Stopping a slow `--why` loses the verdict, if the output is a file or a pipe.** Run `[A1] get right` / `[B1] get left` / `[F6] i: jmp i` on 320 by 240 periods with `--pace 65535 --why > out`, and press Ctrl-C after 5 s. The file has both pictures, but not the summary, the table or the deadlock, though they were known at once. A terminal does show them before the wait.
- **A comment can still hide a row behind a rare line break.** With `[A1] add 1, put beam`, the picture `123 # a`, U+2028, `999` matches as one row, with exit code 0. So it does with U+2029, U+0085, a vertical tab or a form feed. That follows README.md, but it's the fault for which a CR alone is refused, in any editor that breaks the line there.
- **Under a very slow beam, one blank cycle can make a repeating grid 40 times slower.** `[A1] put beam` / `[A6 B6 C6 D6 E6 F6] add 1`, on 256 by 240 periods at `pace 65535`, takes 1.1 s, and 43 s with `blank 1`. README.md warns of slow beams, but doesn't say that a blank matters.
- **A terminal gets the color style even with `TERM=dumb` or `NO_COLOR=1`.** Every cell is the same half block, so without colors neither the picture nor its late pixels can be seen. The summary is right, and `--style text` avoids it.
