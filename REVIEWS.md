# Reviews

## 2027-01-07, of de8c566

A second review, of what the one below left out. Two small bugs, and five things for the owner to
decide. The first of those five could do the most harm. No panic or miscount was found. The earlier
review's findings weren't tried again, and no code has changed since.

Tried on the built program:
- Pictures in Chromium, including hovering. On 300 boards, each of 21,822 probes was in the contour
  band of its height, to within 2 µm.
- 4,000 outlines on a 4 by 4 grid, so full of touching and overlapping edges. Those that were
  refused matched a separate model. Reversing an outline or repeating its first corner changed no
  height, and moving a slit changed them by 1 µm at most.
- 3,300 boards from 33 seeds. No two were alike, and heights had no bias up or down. On 100 boards
  with no supports or tilt, a 2 mm grid of probes measured 750 to 752 µm of a `warp_um` of 750.
- Read-only folders and files, Ctrl-C and other signals, a folder replaced during a run, paths with
  `..` or bytes that aren't UTF-8, invisible names, and JSON with a byte-order mark, a repeated
  field or NaN. Disks that ignore case still weren't tried.
- Large inputs of other kinds: 20,000 corners (7 s), 1,000 supports (7 s) and 12,000 boards (31 s).
  Adding one support took 26 s beside 200 others, and 28 s among 2,000 round keep-outs.

Unless it says otherwise, a case below has the outline `[[0,0],[160,0],[160,100],[0,100]]`, the
supports `[[5,5],[155,5],[155,95],[5,95]]`, a probe at `[80,50]`, a stroke of -350 to 400, `warp_um`
750, `tilt_um` 100, and the default seed and number of boards.

### Bugs

1. **A failed probe's name can hide a touching probe, which hovering then can't name.** Run
   `warpcheck examples/controller.json -o out`, and open board-0016.svg in Chromium.
   - Right: J1.1 has a dot at `[30,7]`, and hovering there gives "J1.1 touching at -333 µm".
     NOTES.md says "Hovering names any probe."
   - Seen: no dot shows, and the name "J1.2" is where J1.1 should be. No position of the pointer
     reaches J1.1. That happens to 17 probes, in 16 of the run's 32 pictures with failures. It hits
     the neighbors of failed probes, which are often the nearest to failing. The counts are right.

2. **A folder that can't be written doesn't stop the run before its search.** As a user who is bound
   by permissions, run `mkdir ro; chmod 555 ro`, and then
   `warpcheck examples/controller.json -o ro --add-supports 3 --save best.json`.
   - Right: exit code 3 at once, and no output. NOTES.md says that "a folder that can't be used
     stops it at once, with nothing printed."
   - Seen: it does the whole search, saves best.json and prints the suggestion, from "Sites: 368" to
     the fresh line. Only then does it exit with 3 and `"ro/board-0001.svg": access is denied`. With
     500 probes, 14,264 sites and K = 5, that took 15 s. If the folder holds earlier pictures, the
     run does stop at once.

### For the owner to decide

1. **Should a part of the outline with no width count as board?** It does, with no warning, and it
   takes most of the warp. The plain rectangle fails 38 boards. Add one stray corner, out and back:
   `[[0,0],[160,0],[160,50],[320,50],[160,50],[160,100],[0,100]]`. The area is the same, but only 3
   boards fail. The rectangle's own warp is then 257 µm at the median and as little as 77, though
   NOTES.md says that every board gets all of `warp_um`. The pictures show the stray line, and the
   report doesn't.
2. **Should a run notice that its folder was replaced?** Pause the example with `-o out -n 400`,
   rename out, run it with `-o out -n 5 --seed 9`, and resume the first. Both exit with 0, and out
   held 259 pictures from two seeds, which match neither summary. README.md names this gap.
3. **Should a read-only picture be removed?** After `chmod 444 out/board-0004.svg`, a run with
   `-n 2` removes it with no message, though `rm` would ask first. This goes with the earlier
   review's question about edited pictures.
4. **Should the slit to a hole keep new supports away?** It counts as an edge, though a real board
   has no slit. Cut a hole from `[60,30]` to `[100,70]`, and use probes at `[30,62]` and `[50,38]`,
   a stroke of -200 to 200, a 5 mm grid and a 6 mm clearance. With the slit along y = 50 from the
   right, `--add-supports 1` suggests `[40, 50]`, with a margin of +65. From the left, it suggests
   `[40, 60]`, with +26.
5. **Should rounding put a point off a slanted edge?** With the outline
   `[[0,0],[123.8254,0],[0,123.8254]]`, a support at `[61.9127,61.9127]` is exactly on the edge, but
   is refused as "off the board". NOTES.md says both that the edge counts and that positions are
   rounded.

## 2027-01-07, of 6a1682b

Two small bugs, and five things for the owner to decide. The first of those five could do the most
harm. No panic, miscount or half-written file was found.

Tried on the built program:
- 1,500 random fixtures, with holes, keep-outs, supports in a line and names that look like JSON or
  SVG. Sites matched an exact model, summaries matched the marks, and each saved fixture gave the
  same report and marks. On 374, the whole suggestion matched a slow search made of plain runs.
- Fixtures that were moved, reordered, cut short, doubled or piped in, boards from 1 µm to 2 km,
  and the extremes of warp, tilt and seed.
- `--save` to about 30 kinds of path, four runs racing for one FILE or one folder, a kill, a limit
  on file size and a full standard output. Permissions and disks that ignore case weren't tried.
- Large inputs. The slowest were 97,529 sites with K = 20 (26 s), and one board with 100,000 probes,
  most of them failing (20 s).

Unless it says otherwise, a case below has the outline `[[0,0],[160,0],[160,100],[0,100]]`, a stroke
of -350 to 400, `warp_um` 750, `tilt_um` 100, one probe, and the default seed and number of boards.

### Bugs

1. **The order of the supports can change the result.** Put the probe at `[10,10]`.
   - Right: one layout has one answer, however it's listed. NOTES.md's rule for supports in a line
     speaks only of their positions.
   - Seen: `[[5,50.2],[155,50.3],[155,50],[80,49.6]]` fails 25 boards, with heights of -527 to +613.
     With its last support listed first, it fails 30, with heights of -562 to +644.
   - It was only seen with supports almost in a line, and two at one end under about a millimetre
     apart: in 65 of 9,520 such layouts, by up to about 40 µm. Ordinary layouts didn't change.

2. **A good fixture or FILE is refused if its path has a link in the pictures' folder that leads out
   of it.** That's easy to meet with `-o .`. In a folder where `designs` is a link to `../designs`,
   which holds the example as f.json, run `warpcheck designs/f.json -o .`.
   - Right: the report and exit code 0, as with `-o out`. The fixture is valid and readable, and
     neither README.md nor NOTES.md has such a limit.
   - Seen: exit code 2 and `"designs/f.json": access is denied`, after a line that tells the user to
     edit package.stet.
   - Likewise, `warpcheck ../designs/f.json -o . --add-supports 1 --save designs/best.json` exits
     with 3 and saves nothing, though the same FILE is saved with `-o out`.

### For the owner to decide

1. **Should a support hold the board across a slot?** It does, with no warning, and README.md's list
   of what the model leaves out doesn't say so. Cut the board into two tongues, 140 mm long:
   `[[0,0],[160,0],[160,49],[20,49],[20,51],[160,51],[160,100],[0,100]]`. Use the supports
   `[[5,5],[5,95],[155,5]]`, a probe at `[155,55]` on the upper tongue, a 5 mm grid, a 4 mm clearance
   and the keep-out `[[20,51],[160,51],[160,100],[20,100]]`. `--add-supports 1` suggests `[155, 45]`,
   on the *lower* tongue, and says that 49 failed boards become 0, just as it does with no slot. On
   a real board, the upper tongue would still be free. SPEC.md asks only for a smooth field, so this
   isn't listed as a bug, but routed panels and U-shaped boards may get answers that are too good.
2. **Should a picture that you've edited be removed?** Add a note to the end of board-0003.svg, and
   run again with `-n 1`. The file is gone, with no message. NOTES.md allows this, but its rule 7
   says that a run never removes a file of yours, and the note can't be made again.
3. **Should tipping be judged only at the probes?** With a probe at `[60,49]`, the supports
   `[[5,50],[80,50.5],[155,50]]` fail no board. Move the middle one to `[80,50.51]` and 71 fail, with
   no warning, though parts of the board move by 45 mm. An engineer would blame the stroke.
4. **Should a refused FILE cost the earlier pictures?** Run with `--add-supports 3 --save best.json`,
   change the stroke, and repeat the command. It clears the folder's 100 pictures, does the whole
   search, and only then exits with 3, without showing the suggestion. This goes with NOTES.md's
   open question.
5. **Should a fresh board that tips be mentioned?** Use the supports `[[5,50],[80,52],[155,50]]`, a
   probe at `[70,10]`, a 50 mm grid and a 5 mm clearance. `-n 10 --add-supports 1` shows 7 tipped
   boards becoming 0, and no warning, though the new layout tips fresh board 11.
