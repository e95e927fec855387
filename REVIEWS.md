# Reviews

## 2027-01-06, at c60a17b

### Bugs
1. **In a terminal of just 60 columns, `play` loses the grid's column J.** This is minor.
   - Input: `printf 'length 1\n0 *J\n' > j.cues`, and then `brooch play --cues j.cues` in a terminal
     of 60 columns and 16 rows.
   - Right answer: the whole drawing, with AJ to IJ lit in the grid. NOTES.md says that `play` needs
     60 columns and 16 rows, and that only a smaller terminal loses its right side.
   - What it did: the grid ends at column I, so it shows no light on, though the firefly beside it
     has nine. At 61 columns it's whole. Seen in both tmux 3.3a and Vim 9.0's terminal.

### For the owner to decide
- **One hasty `ok` clears a brooch with an open diode,** as NOTES.md warns. That's so for all 90 open
  diodes: each has one pattern at which a wrong `ok`, among accurate answers, ends in "every diode
  works". No short was cleared that way. Should a clean verdict be checked twice, as an accusation is?
- **`scan` exits with 0 even when it counts ghosts or dark lights,** as NOTES.md says. A script that
  goes by the exit code would pass a broken brooch.
- **A sheet whose lines end in a bare CR can be taken as all dark, with no warning.**
  `length 10 # c\r0 AB\r5 CF\r` scans with four counts of 0, as if the comment ran to the file's end.
  Without the comment it's refused. Such files are rare, and LF and CR LF both work.
- **`--brightness` 1, 2 and 3 drive the brooch alike.** Even level 255 gets just one tick at each. That's
  within the timer's rounding, but a fade then only switches on and off.

### What else was tried, with no bug found
- 400 random cue sheets, with faults and dimming, against a separate model of README.md's rules that
  searches the circuit and uses exact fractions. The drawings of `show` and `play`, the table of
  `--timing` and the counts of `scan` all matched. The sheets had ties, cues at 0 and at the length,
  mixed case, tabs, comments, CR LF and byte-order marks, and `--at` went up to 2^63 - 1.
- Diagnosis of all 181 brooches, with accurate answers in odd forms among `back` and nonsense, which
  always found the fault. Then the same with one overlooked light, or one hasty `ok`, at each question
  in turn. No verdict blamed the wrong diode. Also `diagnose` piped into itself.
- Bad and extreme values for each option, and bad sheets: huge numbers, control characters, bad UTF-8,
  and the same sheet twice in one file.
- Sheets near, at and over a million bytes, through links and pipes, with odd names, and replaced
  during `play`. A scan of a billion frames took 3 s.
- `play` on a terminal, stopped by keys and signals, also after its output had gone unread. It always
  restored the terminal. Output to a closed pipe or a full disk gave a nonzero exit code.

## 2027-01-06, at 503d493
This looked where the review above didn't. The code is the same, so that one's findings still stand.

### Bugs
1. **Once `play` has been suspended by a signal and resumed, an ordinary key doesn't stop it.** This is
   minor, and it takes a signal from outside, since Ctrl-Z just ends `play`.
   - Input: run `brooch play --for 20s` from bash, in tmux. Send it `kill -TSTP` or `kill -STOP` from
     another shell, type `fg`, and press the space bar.
   - Right answer: it stops. README.md says that it plays "until you press a key", and the screen
     still says "Press any key to stop."
   - What it did: it played on, after either signal. Enter or Ctrl-C still ends it.

### For the owner to decide
- **The colors assume a dark terminal.** No background is set, and a full light is xterm's color 229, a
  pale yellow. On white, its contrast works out at 1.04 to 1, against 9.7 to 1 for an unlit dot. So the
  brightest lights, which `diagnose` asks about, would be the hardest to see. `NO_COLOR=1` gives the
  plain marks, but neither README.md nor `--help` says so.
- **A second `--fault` replaces the first, with no warning.** `show AB CF --fault open:AB --fault open:CF`
  draws AB fully lit, and exits with 0. A jeweller could take that for a brooch with both faults.
- **A drawing can hide an overdriven light,** as NOTES.md says. In `show CE CF --fault open:CF`, CE gets
  twice its charge, and has the same `@` as on a healthy brooch. `scan` does count it.

### What else was tried, with no bug found
- The four built-in animations, for 30 s each, healthy and with faults and dimming, both through a pipe
  and in color on a terminal. In all 24 runs, every mark on the firefly and in the grid, and the counts
  of `scan`, matched a model that copies the waves' formulas but searches the circuit.
- What `diagnose` prints beside its drawings, for all 181 brooches: "These should glow", the number of
  possibilities left, the list after `quit`, and where the verdict says that a light is.
- Mistaken answers of other kinds: an extra light, a wrong `none`, the last answer again, and ghosts
  named backwards or left out. After a refusal, going back to the start always led to the true fault.
- Every path to a verdict, against every true fault. No single wrong report blames a good diode, and
  nor does any number of overlooked lights. The hasty `ok` above is the only single slip that misleads.
- The secret fault: 181 games each ended with it in the verdict, and 1,810 draws were evenly spread.
- `diagnose` on a terminal of 80 by 24, with an arrow key and Ctrl-D, and with a 900 KB answer, a closed
  input or output, or a folder as its input.
- `play` resized, started in the background, and with no input. Also odd forms of `--for` and of a
  level, and several kinds of `TERM`.
- README.md's times for scans, dimmed or not, and its memory for the largest sheet, which were about
  right. `play --for 120s` took 120.0 s, and its memory didn't grow.
