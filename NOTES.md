# Notes

## Open questions
- **Is the expected warp measured before or after the supports pin the board?** Before, here: it's
  the warp of the board as it arrives. So more supports leave less warp, and layouts can be compared.
- **Is it a typical warp or the worst?** Every board gets all of it, in a different shape. The
  failure rates are those of boards that are as warped as you said.
- **Do the supports tilt too?** Yes. Warp is zero at a support, but the height there is the tilt.
- **Is there one stroke, or one for each probe?** The fixture has one, and a probe may have its own.
- **When are supports in a line?** When they miss it by no more than a hundredth of its length, and
  a hundredth of the board's reach from it: half a millimetre, down the middle of a 160 by 100 mm
  board. The board then bends to meet them. Just beyond that it leans instead, by up to about a
  hundred times its warp, and most probes fail. With 750 µm of warp, a middle support that's 0.49 mm
  out of line gives heights up to 0.7 mm, but 0.51 mm gives 62 mm, and 10 mm still gives 3.9 mm.
  Should such a layout be refused, or get a warning? Today it gets neither.
- **Are `TP1` and `TP1 `, with a space, two names?** They are here, since names are compared exactly,
  and so the table can have two rows that look alike. They could be refused instead.
- **How wavy is a real board?** The spec doesn't say. These mostly bow and twist, with a weak
  ripple about as long as the board. A local buckle between close supports isn't modelled.
  Failure rates depend on this choice, and it hasn't been compared with measured boards.

## Rules that must always hold
1. Each probe on each board is exactly one of touching, bottomed out or lost.
2. Only a probe's height and its stroke's two ends decide which, and a height at an end is touching.
3. Warp is exactly zero at every support.
4. No board is tilted by more than the fixture's tolerance.
5. The summary counts as many failures as there are marks in the pictures.
6. The same fixture and seed give the same boards, so I can run a result again.
7. A run never removes or replaces a file of mine.

## Other rules
- Positions are rounded to the nearest micrometre. No length may be over a kilometre either way.
- A probe or a support must be on the board, and its edge counts. An outline needs an area, and its
  edges can't cross, even at a corner. They may touch, so a slit can lead to a hole.
- Any number of supports will do, even none, or several in one place or in a line. A board shifts
  and leans onto its supports before it bends, so one, two or three don't bend it at all, unless the
  three are in a line. Supports that are exactly in a line don't lean it across that line.
- Each probe needs its own name, on one line. A field that the file shouldn't have is refused.
- A board's shape and tilt don't depend on how many boards are made, or on the supports and probes,
  so two layouts with one seed are tried on the same boards.
- `warp_um` is measured from the plane that best fits the board's area, at about 40 steps across it.
  So it doesn't matter how finely an arc is drawn, or where the slit to a hole runs.
- Every tilt within the tolerance is equally likely.
- The summary's table has only the probes that failed, with the most failures first.
- A picture's colors and heavy contours follow the fixture's stroke. A probe with its own stroke is
  marked by its own, so its mark may disagree with the color behind it.
- Where marks are crowded, only those with room get a name, worst first. Hovering names any probe.
- A file counts as an earlier picture if it has a picture's name, and is empty or begins as one
  does. So a picture that you've edited further down is still removed.
- A run that stops early leaves the pictures that it had drawn, and prints no summary. If it's
  killed, it may also leave a hidden, half-saved file, which is safe to delete.
