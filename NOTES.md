# Notes

## Open questions
None.

## Rules that must always hold
1. Each probe on each board is exactly one of touching, bottomed out or lost.
2. Only a probe's height and its stroke's two ends decide which, and a height at an end is touching.
3. Warp is exactly zero at every support.
4. No board is tilted by more than the fixture's tolerance.
5. The summary counts as many failures as there are marks in the pictures.
6. The same fixture and seed give the same boards, so I can run a result again.
7. A run never removes or replaces a file of mine.
8. The warning appears exactly when some board is tipped, and counts the tipped boards.
9. The warning changes no height, class, count or mark.
10. Every new support is on a site, clear of the other new ones too.
11. The suggested layout is never worse than mine on the run's boards.
12. If I append the new supports to my file and run without `--add-supports`, I get exactly the rest
    of that report, and the same marks.
13. If I run a saved fixture with the same seed and number of boards, and with neither option, I get
    exactly the rest of that report, and the same marks.
14. A run that succeeds has the same report and pictures with `--save` as without it.
15. The caution appears exactly when some probe is across a gap, counts those probes, and changes
    nothing else.
16. No name hides a probe, or keeps the pointer from it.
17. Listing the supports in another order changes no height, beyond a micrometre of rounding.

## Other rules
- Positions are rounded to the nearest micrometre. No length may be over a kilometre either way.
- A probe or a support must be on the board, and its edge counts. An outline needs an area, and its
  edges can't cross, even at a corner. They may touch, so a slit can lead to a hole. Once it's
  rounded, every stretch of it needs the board on at least one side, and the refusal gives the two
  ends of a stretch that has none. Crossing edges, or having no area, are reported before that.
- Any number of supports will do, even none, or several in one place or in a line. A board shifts
  and leans onto its supports before it bends, so one, two or three don't bend it at all, unless the
  three are in a line. Supports that are exactly in a line don't lean it across that line.
- Supports are in a line when they miss it by no more than a hundredth of its length, and a
  hundredth of the board's reach from it: half a millimetre, down the middle of a 160 by 100 mm
  board. The board then bends to meet them. Just beyond that it leans instead, by up to about a
  hundred times its warp. Such a layout isn't refused.
- A board is tipped if any probe's height on it is further from zero, up or down, than
  3 × `warp_um` + `tilt_um`. A height exactly that far doesn't tip it, and strokes play no part.
- If any board is tipped, the report on standard output ends with a warning, and the exit code is
  still 0. It gives the run's furthest height from zero. A tie goes to the earlier board, and then
  to the probe that's first in the fixture. Its total is written as in a board's first line, so it
  reads "1 of 1 board" or "950 of 1,000 boards".
- The caution goes by rounded positions, and a gap of any width counts. It names the first such
  probe in the fixture, and its count is written as in a board's first line: "1200 of 1,500 probes".
- Each probe needs its own name, on one line. Two names are one if they're equal once Unicode's
  white space, which includes the no-break space, is dropped from both ends. The later probe is then
  refused, and the message has the earlier one's name. A padded name with no twin is printed as
  written, but a tab or a line break is refused anywhere in a name.
- The fixture has one stroke, and a probe may have its own.
- A field that the file shouldn't have is refused.
- A board's shape and tilt don't depend on how many boards are made, or on the supports and probes,
  so two layouts with one seed are tried on the same boards.
- `warp_um` is measured before the supports pin the board, so more supports leave less warp. It's
  measured from the plane that best fits the board's area, at about 40 steps across it. So it
  doesn't matter how finely an arc is drawn, or where the slit to a hole runs.
- Every board gets all of `warp_um`, in a different shape.
- Boards mostly bow and twist, with a weak ripple about as long as the board. A local buckle between
  close supports isn't modelled. That shape hasn't been compared with measured boards, and failure
  rates depend on it.
- The supports tilt too. Warp is zero at a support, but the height there is the tilt.
- Every tilt within the tolerance is equally likely.
- The summary's table has only the probes that failed, with the most failures first.
- A picture's colors and heavy contours follow the fixture's stroke. A probe with its own stroke is
  marked by its own, so its mark may disagree with the color behind it.
- A failed probe gets a name only if there's room beside it, clear of every probe and of the other
  names. The worst failures choose first. A name that's wider than expected goes behind the probes.
- A file counts as an earlier picture if it has a picture's name, and is empty or begins as one
  does. So a picture that you've edited further down is still removed.
- A run that stops early leaves the pictures that it had drawn, and prints no summary, caution or
  warning. If it's killed, it may also leave a hidden, half-saved file, which is safe to delete.
- `new_supports` is checked on every run, and used only with `--add-supports`. Its grid and
  clearance are rounded like positions, and must then be positive. A grid may have up to 100,000
  points in the rectangle around the board, counting those on the rectangle's sides.
- A keep-out follows the outline's rules, so it may have a hole, and sites in that hole. It may
  overlap another, overhang the edge, or cover probes and given supports.
- `--add-supports` is refused without `new_supports`, without probes, or with fewer than three
  supports, and names the first of those that applies. Supports count as they're listed, even if
  they're in one place or in a line.
- Supports are added one at a time, at the site that gives the best layout, even if that's no gain.
  Ties go to the larger margin, then the lower x, then the lower y. That stops after K, when no site
  is left, or when no board fails or tips. The fewest of those first steps that give the best layout
  are kept, and margin plays no part in that.
- The fresh boards are only counted in their own line, so one that's tipped brings no warning. The
  line has one form, even for one board: "Fresh boards 2 to 2". No number in the suggestion has a
  comma.
- A run takes its folder, clears it and tries writing to it before it looks for supports. So a
  folder that can't be used stops it at once, with nothing printed or saved. A full disk may only
  show later.
- With `--add-supports`, the pictures have the keep-outs and the longer key even if no support is
  added. A keep-out that overhangs is cut off short of the caption, the scale and the key.
- A saved fixture has its positions, grid and clearance as they were rounded. A probe has its own
  stroke there exactly if it had one before, even one equal to the fixture's.
- `--save` never replaces a file. If FILE already holds exactly what would be saved, it's left as it
  is and the run goes on, so a command can be run again. Anything else of that name, even an empty
  file or a pipe, counts as a FILE that can't be written. So does any picture's name in the
  pictures' folder.
- FILE is saved after the search, and before the first picture and the report. So a FILE that can't
  be written leaves the folder cleared, and a run that stops later leaves FILE, whole.
