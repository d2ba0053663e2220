# Notes

## Rules that must always hold
1. Each value that's passed is received exactly once: none is lost, doubled or changed on the way.
2. The answers are those of a machine that looks at every processor on every cycle. Neither the order in which they're simulated nor any shortcut changes the picture, the waiting cycles or the deadlocks.
3. The beam never waits: it comes to each pixel on that pixel's cycle, whatever the programs do.
4. A late pixel shows the error color, and no other pixel does.
5. A deadlock is reported only with a real closed chain of waiting processors, none of which can ever move again.
6. A line that could hide part of a file is refused with its number, wherever it is in a file of any size, and also through a pipe. That's a picture's line whose first word looks like a row drawn with `#`, or a line of either file with a CR that isn't directly followed by LF, even in a comment or as the last byte.
7. A refused programs file is reported at its first bad line.
8. Nothing in a programs file can put a control character in the output.
9. How a run is shown never changes how it's judged. A picture's colors, `--log`, `--only` and `--why` leave the same pixels right, wrong and late, and those options only add to the end of the report.
10. The log and `--why` are true to the run. The log's pixels are the result's, and over a whole frame its waits add up to the table's. `--why` charges each cycle of its span exactly once, to an instruction that really finished on that cycle.
11. The memory of `--log` and `--why` doesn't grow with the cycles that they cover.
12. `--why` doesn't keep back what's already known. The whole report is written out before any explanation begins, and naming a deadlock or a stopped processor adds no more than about the frame's own time.

## Other rules
The machine:
- A frame ends with the last pixel's cycle.
- A processor that has halted isn't waiting, and `halt` takes no cycle.
- Shifting by 8 or more gives 0, and a loop whose register starts at 0 runs 256 times.

The report:
- Waiting for a processor that has halted or has no program is reported, but not as a deadlock. One that only waits on a closed chain isn't listed in it.
- A chain that the frame's last cycle closes is still reported, as a deadlock since the cycle after it.
- The target is shown only if the result differs: beside it if both fit in 80 columns, and otherwise below it.
- In the color style, the terminal's colors are set again wherever the digits change, even between two digits that look the same.

The files:
- A program is refused if it uses a side with no neighbor, or the beam from anywhere but A1.
- Processors' names and hex digits may be in either case. Instructions and the word `color` are in lower case.
- A heading must begin its line, and `[` is refused anywhere else but in a comment. A label is any other single word, and belongs to its heading.
- A word ends at a space, a tab, a form feed or the line's end. A no-break space or a vertical tab is part of the word.
- Only one mistake is reported, and lines are read from the top. On one line, a CR alone comes first, then a row drawn with `#`, and then any other complaint. A file that isn't UTF-8 is refused as that, with no line, whatever else is wrong in it.
- In judging whether a label is missing, any line that begins with `[` ends the heading above, even if it's a bad heading. What has a space or a CR inside it, as in `get 1 end:`, isn't a label, so a `jmp end` above that is the first mistake.
- A `color` line's form is checked first, then whether its digit already has a line, and then whether it gives the error color.
- `ff00ff` is refused even for a digit that no row uses.

`--log` and `--why`:
- An instruction is shown without its labels. A label alone, or nothing between two commas, takes no place in its line.
- A label's backslashes aren't escaped, so two labels can be shown alike. They're still different labels.
- The log shows the whole value that's sent to the beam, and the heading shows the color, which is its low four bits. Both are in decimal.
- A span of one cycle is still worded `from cycle 4 to 4`.

The options:
- `--only` takes names and commas, and nothing else, so a space or an empty name is refused. A cycle may have leading zeros, which count among its 18 digits.
- If an option is given twice, the last one counts.
- A bad option is reported before a bad file, but for a log that begins after the frame, which is only known once both files are read.
