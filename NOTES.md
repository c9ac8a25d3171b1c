# Notes

## Open questions
None.

## Rules that must always hold
1. Each probe on each board is exactly one of touching, bottomed out or lost. Only its height and
   its stroke's two ends decide which, and a height at an end is touching.
2. Warp is exactly zero at every support.
3. No board is tilted by more than the fixture's tolerance.
4. The summary counts as many failures as there are marks in the pictures.
5. The same fixture and seed give the same boards, so I can run a result again. Listing the supports
   in another order changes no height, beyond a micrometre of rounding.
6. A run never removes or replaces a file of mine.
7. The warning appears exactly when some board is tipped, and counts the tipped boards. The caution
   appears exactly when some probe is across a gap, and counts those probes. Neither changes
   anything else.
8. Every new support is on a site, clear of the other new ones too.
9. The suggested layout is never worse than mine on the run's boards.
10. If I run the suggested layout by itself, with the same seed and number of boards, I get exactly
    the rest of that report, and the same marks. That holds whether I append the new supports to my
    file or use `--save`, which changes no report or picture of a run that succeeds.
11. No name hides a probe, or keeps the pointer from it.

## Other rules
These are the ones that neither SPEC.md nor README.md gives.

### The fixture file
- Positions, the grid and the clearance are rounded to the nearest micrometre before they're used or
  saved. The grid and the clearance must then be positive. No length may be over a kilometre either
  way.
- A field that the file shouldn't have is refused. `new_supports` is checked on every run, and the
  limit on its grid counts the points on the rectangle's sides.
- A probe or a support must be on the board, and its edge counts.
- An outline or a keep-out needs an area, and its edges can't cross, even at a corner. Those faults
  are reported before a stray stretch, whose refusal gives its two ends.
- A keep-out may have a hole, and sites in that hole. It may overlap another, overhang the edge, or
  cover probes and given supports.
- A name can't hold a tab or a line break. The white space at its ends is Unicode's, which includes
  the no-break space, and is printed as written. A repeated name's refusal gives the earlier one.

### The boards
- Every board gets all of `warp_um`, in a different shape. It's measured from the plane that best
  fits the board's area, at about 40 steps across it. So it doesn't matter how finely an arc is
  drawn, or where the slit to a hole runs.
- Boards mostly bow and twist, with a weak ripple about as long as the board. A local buckle between
  close supports isn't modelled.
- Any number of supports will do, even none, or several in one place. A board shifts and leans onto
  its supports before it bends, so one or two don't bend it at all.
- Supports are in a line when they miss it by no more than a hundredth of its length, and a
  hundredth of the board's reach from it: half a millimetre, down the middle of a 160 by 100 mm
  board. The board then bends to meet them, even if there are only three. Just beyond that it leans
  instead, by up to about a hundred times its warp. Supports that are exactly in a line don't lean
  it across that line.
- The supports tilt too, so the height at a support is the tilt.

### The report and the pictures
- The summary's table has only the probes that failed, with the most failures first.
- The warning gives the run's furthest height from zero. A tie goes to the earlier board, and then
  to the probe that's first in the fixture.
- The caution names the first probe in the fixture that's across a gap, however narrow.
- The warning and the caution write their counts as a board's first line does, as in "1 of 1 board"
  or "1200 of 1,500 probes". No number in a suggestion has a comma.
- A picture's colors and heavy contours follow the fixture's stroke. A probe with its own stroke is
  marked by its own, so its mark may disagree with the color behind it.
- Names keep clear of each other, and the worst failures choose their places first.
- With `--add-supports`, the pictures have the keep-outs and the longer key even if no support is
  added. A keep-out that overhangs is cut off short of the caption, the scale and the key.

### Suggestions
- A refusal of `--add-supports` names the first thing that's missing, of `new_supports`, a probe and
  three supports. Supports count as they're listed, even if they're in one place or in a line.
- A step is taken even if it's no gain. If the margins tie too, the lower x wins, and then the lower
  y. The steps stop after K, when no site is left, or when no board fails or tips. Margin plays no
  part in how many are kept.
- The fresh boards are only counted in their own line, so one that's tipped brings no warning. The
  line has one form, even for one board: "Fresh boards 2 to 2".

### Files
- A run takes its folder, clears it and tries writing to it, then searches, then saves FILE, and
  only then draws and prints. So a folder that can't be used stops it at once, though a full disk
  may only show later. A FILE that can't be written leaves the folder cleared.
- A run that stops early leaves the pictures that it had drawn, and any FILE whole, and prints no
  summary. If it's killed, it may also leave a hidden, half-saved file, which is safe to delete.
- If FILE already holds exactly what would be saved, the run goes on, so a command can be run again.
  An empty file or a pipe of that name stops it.
- A saved probe has its own stroke exactly if it had one before, even one equal to the fixture's.
