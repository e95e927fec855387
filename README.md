# Firefly brooch driver
This tool lets a jeweller try out a firefly brooch before soldering it. It simulates the brooch's
ninety lights, draws their flicker in a terminal as an eye would average it, and traces a broken diode
from the glows that you describe.

The brooch has just ten pins, A to J, and each can be high, low or disconnected. There's one light for
each ordered pair of pins, and it's named after them, so the light CF glows when C is high and F is
low. Each light is a diode, which can fail open or shorted. Its current then strays through its
neighbors, and a light that glows without being asked to is called a ghost.

## Build it and play an animation
With `stet` on your PATH, run these from the project's top folder:

    stet build -o out/brooch
    out/brooch play

That plays the animation `swarm` until you press a key. The others are `flight`, `ripple` and `fill`.
You can set a time with `--for`, and break a diode with `--fault open:CF` or `--fault short:CF`:

    out/brooch play flight --fault short:CF --for 10s

The four commands are `play`, `show`, `diagnose` and `scan`, and each lists its options with `--help`.
An option that takes a value can be given only once, so a brooch has at most one fault. A repeat is
refused, with exit code 2, even if its value is the same. `--timing` takes no value, and a repeat of it
is accepted.

## Read a drawing
`show` draws a still picture of the lights that you name. This asks for CF on a brooch where that
diode is open, so CF is dark and sixteen ghosts glow in its place:

    out/brooch show CF --fault open:CF

              .           .
                .       .                    A B C D E F G H I J
                  * . .                    A \ . . . . * . . . .
                  . . .                    B . \ . . . * . . . .
            . .   . * .   . .              C * * \ * * . * * * *
        . * * *   * . *   * * * .          D . . . \ . * . . . .
      . . . * .   . . .   . . . . *        E . . . . \ * . . . .
    . . . . .     . . .     . . . . .      F . . . . . \ . . . .
    . . . .     . * . . .     . . . .      G . . . . . * \ . . .
    . *         . . . . .         . .      H . . . . . * . \ . .
                . * . . .                  I . . . . . * . . \ .
                . . . . .                  J . . . . . * . . . \
                  * . .
                    .

The firefly is on the left. The grid has the same lights, with a row for each high pin and a column for
each low one, so CF is in row C and column F. A dot is dark, and `-+*o0@` go from faint to bright.

On a terminal with 256 colors, each drawing is in color, on a black panel of 60 columns by 14 rows,
whatever the terminal's own colors. `NO_COLOR=1` gives the plain drawings instead.

A light can have a level from 0 to 255, and `A*` names all of row A. With `--timing`, `show` also lists
the states that the pins go through in one frame:

    out/brooch show 'A*=128' AB CF=40 --timing

## Find a broken diode
`diagnose` shows up to 14 test patterns, and asks which lights glow in each. By itself, it simulates a
brooch with a secret fault. To follow this example, choose the fault yourself. The diagnosis still goes
only by your answers.

    out/brooch diagnose --fault open:AC

It explains how to answer, and then asks its first question. Five lights should glow, but row A has a
dot in column C. So type `ok -AC`, which means those that should glow, less AC.

    Pattern 1 (181 possibilities left): pin A high, B C D E F low.
    These should glow: AB AC AD AE AF

              @           .
                @       @                    A B C D E F G H I J
                  @ . .                    A \ @ . @ @ @ . . . .
                  . . .                    B . \ . . . . . . . .
            . .   . . .   . .              C . . \ . . . . . . .
        . . . .   . . .   . . . .          D . . . \ . . . . . .
      . . . . .   . . .   . . . . .        E . . . . \ . . . . .
    . . . . .     . . .     . . . . .      F . . . . . \ . . . .
    . . . .     . . . . .     . . . .      G . . . . . . \ . . .
    . .         . . . . .         . .      H . . . . . . . \ . .
                . . . . .                  I . . . . . . . . \ .
                . . . . .                  J . . . . . . . . . \
                  . . .
                    .

    Which lights glow? ok -AC

That leaves one suspect, and the next pattern checks it by bringing out its ghosts. All of row A and
column C glow, except for AC itself.

    Pattern 2 (1 possibility left): pin A high, C low.
    These should glow: AC

              *           .
                *       *                    A B C D E F G H I J
                  * * *                    A \ * . * * * * * * *
                  * * .                    B . \ * . . . . . . .
            * .   . . .   . .              C . . \ . . . . . . .
        . . . .   . . .   . . . .          D . . * \ . . . . . .
      . * . . .   . . .   . . * . .        E . . * . \ . . . . .
    . . . . .     . * .     . . . . .      F . . * . . \ . . . .
    . . * .     . . . . .     . . * .      G . . * . . . \ . . .
    . .         . . . . .         * .      H . . * . . . . \ . .
                . . . . .                  I . . * . . . . . \ .
                . . * . .                  J . . * . . . . . . \
                  . . .
                    .

    Which lights glow? A* *C -AC

    Verdict: AC is open (head, line 1 from the top, light 2 from the left).

In an answer, list the lights that glow, however faintly, or type `none`, or `ok` for just those that
should. `A*` is a row, `*C` is a column and a minus takes a light away. You can also go `back` or
`quit`. It exits with 0 at a verdict, and with 1 if you stop before one.

## Check every frame
`scan` runs an animation at full speed, without drawing it. For every light in every frame, it counts
whether the light was just as requested, too bright or too dim, wrongly dark, or a ghost. This scan of
three million frames takes about 10 ms:

    out/brooch scan ripple --frames 3000000

## Your own animation
Write it as a cue sheet, and give that to `play`, `scan` or `show` in place of an animation's name or
settings. Their other options still work.

    cat > glow.cues << 'END'
    length 200             # frames, so two seconds
    0 body=50
    100 fade lantern=255
    200 fade lantern=0
    120 wings=80 AB
    150 wings=0
    END
    out/brooch play --cues glow.cues --for 4s
    out/brooch scan --cues glow.cues --frames 200   # 8,576 lights are exact
    out/brooch show --cues glow.cues --at 130       # one frame, in any round; 0 by default

- Exactly one line is `length N`, from 1 to 360000. The animation repeats, so frame N is frame 0 again.
- Every other line is a frame from 0 to N, then perhaps `fade`, then one or more settings. Each light
  that it sets gets a cue at that frame. If a light has two there, the later in the file wins.
- Spaces or tabs separate words, in either case, and numbers are plain digits. Lines can come in any
  order. Blank lines, and everything from a `#` on, are ignored.
- A line ends at an LF, a CR LF or a lone CR, in any mix, and so does a comment. Each of the three
  counts as one line end when a refusal gives a line's number.
- A light has its cue's level on that frame, and holds it until its next cue. If that one is a fade,
  the light goes there in a straight line from its own previous cue, rounded down.
- A light with no cue at frame 0 starts each round dark. A fade at frame 0 is a plain cue. A cue at
  frame N is never shown, but a fade can run towards it.
- The file is UTF-8, of at most 1,000,000 bytes. If it can't be used, the command says why, with the
  first bad line and the word at fault, and exits with 2 before it draws anything.

A setting, here or in `show`, names some lights, and then perhaps a level in place of 255, as in
`CF=128`. The name is a light, a row such as `C*`, a column such as `*F`, `all`, or a part:

| Part | Its lights |
|-|-|
| `head` | AB AC AD AE AF AG AH AI AJ BA |
| `body` | BE BF BG CE CF CG DH DI DJ FB FC FD |
| `wings` | BC BD BH BI BJ CA CB CD CH CI CJ DA DB DC DE DF DG EA EB EC ED EF EG EH EI EJ FA FE FG FH FI FJ GA GB GC GD HA HB HC HD HE HF IC ID |
| `lantern` | GE GF GH GI GJ HG HI HJ IA IB IE IF IG IH IJ JA JB JC JD JE JF JG JH JI |

## Turning it down
`play`, `show` and `scan` take `--brightness PERCENT`, a whole number from 1 to 100, which is 100 by
default. Each light runs at that percentage of the level that it would have had, rounded up so that
a faint one doesn't go out.

    out/brooch show AB=200 --brightness 50            # just what show AB=100 prints
    out/brooch play flight --brightness 30 --for 4s
    out/brooch scan fill --frames 6 --brightness 50   # 7 lights are exact

It applies alike to settings, built-in animations and cue sheets, whose holds and fades are worked
out first. A fault acts on the dimmed picture, `--timing` lists its steps, and `scan` compares each
light with its dimmed level. Any other value is refused, with exit code 2. `diagnose` doesn't take
the option.

`--brightness` 1, 2 and 3 drive the brooch alike, since even level 255 then gets just one tick of the
timer. At those, a fade only switches on and off.

## The model
- The high pin supplies a fixed current, which splits evenly among the routes to a low pin that cross
  the fewest diodes. A real brooch's resistors and unequal diodes aren't modeled.
- An open diode is dark. If it's the only light on in its slot, the current strays through pairs of
  its neighbors. Otherwise the rest of the slot gets brighter.
- A shorted diode is a dark wire between its pins, so lights on one of them have ghosts on the other.
  A short in its twin, which points the other way, makes the same wire, so diagnosis names both.
- There are 100 frames a second, on an 8 MHz timer. A level is rounded up, once, to a dose of at most
  880 ticks. While n lights share a pin, it's held n times as long, and each drops out when it has
  had its dose. The rest of the frame is dark, so every frame lasts as long as the fullest one, and a
  lone light is no brighter than one of ninety.

## How a scan goes fast
`scan` has its own copy of the model, which runs 32 frames side by side in vectors, and shares a long
scan among the cores. It reads each light's dose in each frame, steps through the slots, adds up the
charge and compares it with what was due. No frame's result is reused for another. It counts charge
in eighths of a tick, and rounds an unfair step away from the fair amount, so that rounding can't
hide it.

Three million frames, which is over eight hours of wear, take these times in milliseconds on four
cores with AVX-512. With only AVX2 they take 1.6 to 1.9 times as long. A scan of that length peaks at
about 1.6 MB. With `--brightness` below 100, it takes up to a tenth longer.

| Brooch | swarm | flight | ripple | fill |
|-|-|-|-|-|
| healthy | 8 | 9 | 9 | 7 |
| open:CF | 9 | 10 | 10 | 8 |
| short:CF | 13 | 15 | 15 | 12 |

A cue sheet goes through the same check, but its levels are worked out frame by frame, so three
million frames of glow.cues take about a second. The sheet with the most cues that a file can hold
takes 0.3 s to read and scan for a hundred thousand frames, in about 65 MB.

## What's proved
Stet's prover shows that these hold for every input, and `stet prove` checks them again. They're about
the model above, and about calls that finish without a panic. The jobs around them, such as reading
what you type and printing the results, are listed under "What's only tested".

**Lights**
- On a healthy brooch, a light comes on exactly when its level is above 0, for every picture. In a
  drawing of `play`, that's when it's above 0 in any of the four frames.
- On a healthy brooch, two lights with the same level get exactly the same charge in a frame and
  look equally bright, even in different pictures. So do two that have the same four levels in a
  drawing of `play`. Every frame has the same length.
- The driver makes one pin high at a time, and never makes that pin low too.
- With any fault, each light glows with just the charge that the simulated circuit sends through it.
  A broken diode gets none, so it never glows.
- Each light's mark, on the firefly and in the grid, depends only on how bright it looks. It's a dot
  exactly when the light got no charge.

**Cue sheets**
- Once a sheet has been read, a light's cues are just those that it gives the light, with the later of
  two at one frame, and a dark one at frame 0 if it has none there.
- In every round, a light is exactly at each cue's level on that cue's frame. Between cues it holds
  that level, or follows a fade's straight line, rounded down. A fade never turns back or goes beyond
  its two levels. These are the levels before any dimming.
- `play` and `scan` use the same picture for each frame, which is the one that the sheet gives for it.
  What's said here of lights, scans and memory holds for every sheet.

**Brightness**
- A dimmed level depends only on the level and the percentage, and is less than one away from the
  exact figure. At 100 it's the level itself.
- Turning the brightness down never raises a light's level, and never takes it to 0, so on a healthy
  brooch no light goes out. With a fault, dimming can change which lights glow.
- `play` and `scan` use the same picture for each frame: the undimmed one, with every light dimmed in
  that way. What's said here of lights, scans and memory holds at every brightness.

**Diagnosis**
- It starts by suspecting every fault. A report rules out exactly the suspects that would have lit
  the pattern differently, and is refused only if that's all of them.
- Each question's drawing is made from its own pattern, and lights just the lights that an accurate
  report would name.
- A refused answer changes nothing, and `back` undoes just the last report that was accepted.
- It keeps asking for as long as any pattern with one pin high could tell two suspects apart. Each
  pattern that it shows does tell two apart, except for one last look that brings out a ghost. Every
  accepted report brings the end nearer.
- The verdict that's printed names every suspect that's left. If every report that you typed was
  accurate, the true fault is among them.

Here a report is the lights that an answer was understood to name. All but the last of these are about
one question at a time.

**Scans**
- For every animation, brightness, fault and number of frames, `scan`'s four counts are just those of
  the driver, circuit and eye above, taken one frame at a time. So nothing that makes a scan fast can
  change a count. The counting never panics.
- On a healthy brooch, it counts every requested light as exact, and counts nothing else.
- These proofs are about one core. That several give the same results is Stet's guarantee.

**Memory**
- Scanning the frames allocates nothing. That leaves out reading a sheet, starting the threads, and
  collecting and printing their counts.
- Making a drawing of `play`, with its four frames, allocates nothing. That leaves out the loop that
  writes it to the terminal and waits for the next.

The claims are beside the code, and the longer lemmas are in src/proofs. `stet prove --list-claims`
lists them.

## What's checked at run time
That a state's high pin isn't also low is a rule of its type, which is checked wherever it isn't
proved. So are the room in a drawing's buffer, and overflow outside a scan.

## What's only tested
These have tests, but no proof. `stet test --scripts` runs them.

**Lights and drawings**
- A fault's stray current takes the right routes. It's compared with a plain search of the circuit.
- A level looks as bright as it should, within a tick of the timer, and gets the right shade.
- The marks are lined up and printed with each light in its place.
- A terminal shows all ninety lights from 60 columns up, and a narrower one shows those that fit.
- A drawing in color is on a black panel, and everything outside it keeps the terminal's colors.
- The table of `--timing` lists the driver's steps.

**Playing**
- The built-in animations follow their formulas.
- `play` shows each four frames in turn, on time.
- A key stops `play` and restores the terminal, also after it's been suspended and resumed.

**The command line and cue sheets**
- The command line is read correctly, and each command gets the sheet, frame and percentage that you
  chose.
- `show` draws and times the frame or the settings that you chose, dimmed to your percentage.
- A cue sheet is read correctly with any line ends, and a refusal names the right line and word.
- Each part of the firefly has the lights that are listed above.

**Diagnosis**
- Your answers are read as the lights that they name.
- A whole dialogue ends after at most 14 patterns, and names no more than the open diode, the shorted
  pair, or no fault. For all 181 possible brooches, a script reads the built program's drawings and
  types what glows.
- It still finds the fault after you've gone back to correct a mistake.
- The list of the lights that should glow is right. So are the list after `quit`, and where the verdict
  says that a light is.

**Scans**
- The built program prints the right counts, and the same ones on 1, 2, 3 and 8 cores.
- A hundred thousand frames take seconds at most. The other times above were measured by hand.
