# Notes

## Open questions about the spec
- "A single fault" can't always be pinned on one diode. A shorted diode is a plain wire between its
  two pins, and so is its shorted twin that points the other way. Diagnosis names both.
- Evenness is taken to hold between frames too, so every frame lasts as long as the fullest one. The
  price is that a lone light is no brighter than one of ninety.

## Rules that must always hold
1. On a healthy brooch, the lights that I ask for come on, and no others.
2. Lights with the same setting look equally bright, however many share their slot or their frame.
3. Only one pin is ever high, and it's never low at the same time.
4. If I report accurately on a brooch with one fault, the broken diode is never ruled out.
5. Diagnosis goes on while any pattern could tell two suspects apart, and then names all that are left.
6. A hundred thousand frames take seconds at most, and a frame allocates nothing.
