# Firefly brooch driver
Try out a firefly brooch before you solder it. This tool drives ninety simulated lights from ten
three-state pins, draws their flicker as an eye would average it, and traces a broken diode from the
ghost glows that you describe. Build it with `stet build -o out/brooch`.

    out/brooch play                          # until you press a key; or name flight, ripple or fill
    out/brooch play flight --fault short:CF --for 10s
    out/brooch show 'A*=128' AB CF=40 --timing   # a still picture, and the states of the pins
    out/brooch scan ripple --frames 3000000  # check every light in every frame; takes about 10 ms
    out/brooch diagnose                      # find a secret fault; --fault open:CF chooses one

The pins are A to J, and the light CF glows when C is high and F is low. Levels go from 0 to 255.
Each drawing has the firefly, and the same lights in a grid with a row for each high pin. Without
color, a dot is dark and `-+*o0@` go from faint to bright. Here is `show CF --fault open:CF`, in
which CF is dark and sixteen ghosts glow in its place:

              .           .
                .       .                    A B C D E F G H I J
                  * . .                    A \ . . . . * . . . .
                  . . .                    B . \ . . . * . . . .
            . .   . * .   . .              C * * \ * * . * * * *
        . * * *   * . *   * * * .          D . . . \ . * . . . .
      . . . * .   . . .   . . . . *        E . . . . \ * . . . .
    . . . . .     . . .     . . . . .      F . . . . . \ . . . .
    . . . .     . * . . .     . . . .      G . . . . . * \ . . .
    . *         . . . . .         . .      H . . . . . * . \ . .
                . * . . .                  I . . . . . * . . \ .
                . . . . .                  J . . . . . * . . . \
                  * . .
                    .

`diagnose` shows up to 14 test patterns, and asks which lights glow in each. List them, or type
`none`, or `ok` for just those that should. `C*` is a row, `*F` is a column and a minus takes a light
away, so the picture above is `C* *F -CF`. You can also go `back` or `quit`. It exits with 0 at a
verdict, and with 1 if you stop before one.

## The model
- The high pin supplies a fixed current, which splits evenly among the routes to a low pin that cross
  the fewest diodes. A real brooch's resistors and unequal diodes aren't modeled.
- An open diode is dark. If it's the only light on in its slot, the current strays through pairs of
  its neighbors. Otherwise the rest of the slot gets brighter.
- A shorted diode is a dark wire between its pins, so lights on one of them have ghosts on the other.
- There are 100 frames a second, on an 8 MHz timer. A level is rounded up, once, to a dose of at most
  880 ticks. While n lights share a pin, it's held n times as long, and each drops out when it has
  had its dose. The rest of the frame is dark.

## How a scan goes fast
`scan` has its own copy of the model, which runs 32 frames side by side in vectors, on every core. It
reads each light's dose in each frame, steps through the slots, adds up the charge and compares it
with what was due. No frame's result is reused for another. It counts charge in eighths of a tick,
and rounds an unfair step away from the fair amount, so that rounding can't hide it.

Three million frames, which is over eight hours of wear, take these times in milliseconds on four
cores with AVX-512. With only AVX2 they take 1.6 to 1.9 times as long. A scan of that length peaks at
about 1.6 MB.

| Brooch | swarm | flight | ripple | fill |
|-|-|-|-|-|
| healthy | 8 | 9 | 9 | 7 |
| open:CF | 9 | 10 | 10 | 8 |
| short:CF | 13 | 15 | 15 | 12 |

## What's proved
These are about the model as `play`, `show` and `diagnose` run it, and about calls that finish without
a panic. Of `scan`'s faster copy, only the last is proved.
- On a healthy brooch, a light comes on exactly when its level is above 0, for every picture.
- On a healthy brooch, two lights with the same level get exactly the same charge in a frame and
  look equally bright, even in different pictures. Every frame has the same length.
- A broken diode never glows.
- Diagnosis starts by suspecting every fault, and an accurate report is never refused and never
  rules out the true one. It only runs out of patterns when no state of the pins, with one pin high,
  tells its remaining suspects apart.
- Making, scanning and drawing a frame allocate nothing. That leaves out the library's calls to
  write the drawing to the terminal and to wait for the next, and the starting of a scan's threads.

A state of the pins can only name one high pin. That it isn't also low is a rule of its type, which
is checked at run time wherever it isn't proved.

## What's only tested
- Where a fault's current goes, against a plain search of the circuit.
- That `scan` counts just what the proved model would, taking one frame at a time. They're compared
  on each animation with each diode open and shorted, and slot by slot on generated pictures.
- That diagnosis gets there: for all 181 possible brooches, a script reads the built program's
  drawings and types what glows. It ends with just the open diode, the shorted pair, or no fault.
- That a level looks as bright as it should, within a tick of the timer.
- The drawings, the animations, reading your answers, going back, the verdict's wording, and speed.
