# Reviews

## 2027-01-06, at c60a17b

### Bugs
1. **In a terminal of just 60 columns, `play` loses the grid's column J.** This is minor.
   - Input: `printf 'length 1\n0 *J\n' > j.cues`, and then `brooch play --cues j.cues` in a terminal
     of 60 columns and 16 rows.
   - Right answer: the whole drawing, with AJ to IJ lit in the grid. NOTES.md says that `play` needs
     60 columns and 16 rows, and that only a smaller terminal loses its right side.
   - What it did: the grid ends at column I, so it shows no light on, though the firefly beside it
     has nine. At 61 columns it's whole. Seen in both tmux 3.3a and Vim 9.0's terminal.

### For the owner to decide
- **One hasty `ok` clears a brooch with an open diode,** as NOTES.md warns. That's so for all 90 open
  diodes: each has one pattern at which a wrong `ok`, among accurate answers, ends in "every diode
  works". No short was cleared that way. Should a clean verdict be checked twice, as an accusation is?
- **`scan` exits with 0 even when it counts ghosts or dark lights,** as NOTES.md says. A script that
  goes by the exit code would pass a broken brooch.
- **A sheet whose lines end in a bare CR can be taken as all dark, with no warning.**
  `length 10 # c\r0 AB\r5 CF\r` scans with four counts of 0, as if the comment ran to the file's end.
  Without the comment it's refused. Such files are rare, and LF and CR LF both work.
- **`--brightness` 1, 2 and 3 drive the brooch alike.** Even level 255 gets just one tick at each. That's
  within the timer's rounding, but a fade then only switches on and off.

### What else was tried, with no bug found
- 400 random cue sheets, with faults and dimming, against a separate model of README.md's rules that
  searches the circuit and uses exact fractions. The drawings of `show` and `play`, the table of
  `--timing` and the counts of `scan` all matched. The sheets had ties, cues at 0 and at the length,
  mixed case, tabs, comments, CR LF and byte-order marks, and `--at` went up to 2^63 - 1.
- Diagnosis of all 181 brooches, with accurate answers in odd forms among `back` and nonsense, which
  always found the fault. Then the same with one overlooked light, or one hasty `ok`, at each question
  in turn. No verdict blamed the wrong diode. Also `diagnose` piped into itself.
- Bad and extreme values for each option, and bad sheets: huge numbers, control characters, bad UTF-8,
  and the same sheet twice in one file.
- Sheets near, at and over a million bytes, through links and pipes, with odd names, and replaced
  during `play`. A scan of a billion frames took 3 s.
- `play` on a terminal, stopped by keys and signals, also after its output had gone unread. It always
  restored the terminal. Output to a closed pipe or a full disk gave a nonzero exit code.
