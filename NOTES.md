# Notes

## Open questions about the spec
- "A single fault" can't always be pinned on one diode. A shorted diode is a plain wire between its
  two pins, and so is its shorted twin that points the other way. Diagnosis names both.
- Evenness is taken to hold between frames too, so every frame lasts as long as the fullest one. The
  price is that a lone light is no brighter than one of ninety.
- The tuning ticket wants all ninety lights "driven and checked in every frame". That's taken to rule
  out scanning one period of an animation and multiplying, and working out the counts by formula with
  no steps, though either would be faster. A slot that's dark takes no steps, as in the driver.
- Should a clean verdict be checked twice, as a fault's is? One hasty `ok`, on a pattern in which an
  open diode is dark, can end in "every diode works". The spec only covers accurate reports, and a
  second look at every light would about double a healthy brooch's 13 patterns.
- Should `play --for` go by the clock? It counts the animation's time, so a pipe always gets the same
  drawings, but a slow terminal takes longer: 2s in color took 16 s at 115,200 baud.
- Should `scan` exit with 1 if a light was wrong? It exits with 0 whatever it counts, so a script has
  to read the counts.

## Rules that must always hold
1. On a healthy brooch, the lights that I ask for come on, and no others.
2. Lights with the same setting look equally bright, however many share their slot or their frame.
3. Only one pin is ever high, and it's never low at the same time.
4. If I report accurately on a brooch with one fault, the broken diode is never ruled out.
5. Diagnosis goes on while any pattern could tell two suspects apart, and then names all that are left.
6. A hundred thousand frames take seconds at most, and a frame allocates nothing.
7. A scan drives and checks every light in every frame, and its counts are the same on any number of
   cores.

## Other rules that a user would notice
- In `show`, if a light is set twice, the later setting wins. A light with no level gets 255.
- Light names and answers can be in either case, and commas in an answer count as spaces.
- Diagnosis only asks whether a light glows, and never how brightly.
- A report that no remaining suspect fits is refused and asked for again, and so is an empty one.
- No diode is named until a pattern that brings out its ghosts has been reported on, so that one
  overlooked light doesn't condemn a good diode.
- The end of input is the same as `quit`, which lists everything that's still possible.
- The secret fault is one of the 181 possibilities, each as likely, so it can be no fault at all.
- `play` shows 25 drawings a second, each the average of four frames. If its input or output isn't a
  terminal, it prints them one after another, and stops only for `--for`, a signal or a closed pipe.
- A fault can push a light above level 255. It's drawn in the brightest shade.
- `play` needs 60 columns and 16 rows. A smaller terminal loses the right side or the top.
- A scan takes one more core for each 16,000 to 35,000 frames, depending on the animation, until it
  has them all.
