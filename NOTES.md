# Notes

## Open questions about the spec
None.

## Rules that must always hold
1. On a healthy brooch, the lights that I ask for come on, and no others, with any cue sheet and at any
   brightness.
2. Lights with the same setting look equally bright, however many share their slot or their frame, with
   any cue sheet and at any brightness.
3. Only one pin is ever high, and it's never low at the same time.
4. If I report accurately on a brooch with one fault, the broken diode is never ruled out.
5. Diagnosis goes on while any pattern could tell two suspects apart, and then names all that are left.
6. A hundred thousand frames take seconds at most, with any cue sheet and at any brightness, and a
   frame allocates nothing.
7. A scan drives and checks every light in every frame, and its counts are the same on any number of
   cores. It never scans one round and multiplies, or works out its counts by formula with no steps.
   A slot that's dark takes no steps, as in the driver.
8. A light is exactly at each cue's level on that cue's frame, and a fade never turns back or goes
   beyond its two levels. `--brightness` then dims the levels that this gives.
9. `play`, `scan` and `show` agree on every frame of a cue sheet, at any brightness.
10. A dimmed level depends only on the level and the percentage, is less than one away from the exact
    figure, and never rises as the brightness is turned down. At 100 it's the level itself.
11. A sheet means the same, whichever line ends it was saved with.
12. In any terminal of at least 60 columns and 16 rows, light or dark, `play` lets me see all ninety
    lights, on the firefly and in the grid.

## Other rules that a user would notice
- In `show`, if a light is set twice, the later setting wins.
- Light names and answers can be in either case, and commas in an answer count as spaces.
- A setting can name `head`, `body`, `wings` or `lantern`, but an answer to diagnosis can't.
- A sheet's length comes from its first `length` line. If that line is bad or missing, a frame is only
  called too late if it's past 360000. A sheet with a bad line and no length is told of both.
- In a line that stops too soon, the word at fault is its last. In a second length, it's `length`.
- A byte-order mark at the start of a sheet is ignored, and so are zeros at the start of a number.
- The limit of 1,000,000 bytes is on the file as it was saved, so a CR LF counts as two.
- A clean verdict isn't checked twice, so one hasty `ok` can clear a brooch that has an open diode.
- A report that no remaining suspect fits is refused and asked for again, and so is an empty one.
- No diode is named until a pattern that brings out its ghosts has been reported on, so that one
  overlooked light doesn't condemn a good diode.
- The end of input is the same as `quit`, which lists everything that's still possible.
- The secret fault is one of the 181 possibilities, each as likely, so it can be no fault at all.
- `play` shows 25 drawings a second, each the average of four frames. If its input or output isn't a
  terminal, it prints them one after another, and stops only for `--for`, a signal or a closed pipe.
- Any key stops `play`, however often it has been suspended and resumed, and the terminal is left as it
  was before `play` began. A change that I make with `stty` while it's suspended is kept. After `bg`,
  it's suspended again until `fg`.
- `play --for` counts the animation's time and not the clock's, so a pipe always gets the same
  drawings, and a slow terminal takes longer.
- A fault can push a light above level 255. It's drawn in the brightest shade.
- In color, the grid's letters and diagonal are light gray. Everything outside a drawing's panel keeps
  the terminal's own colors, also after `play` ends by a key or a signal.
- `play` needs 60 columns and 16 rows. A smaller terminal loses the right side or the top, and never
  shows one light's mark in another's place. One that reports no size is taken as 80 columns wide.
- `scan` exits with 0 whatever it counts, so a script has to read the counts.
- A scan takes one more core for each 16,000 to 35,000 frames, depending on the animation, or for each
  4,096 of a cue sheet, until it has them all.
