# Reviews

## 2027-01-07, of 6a1682b

Two small bugs, and five things for the owner to decide. The first of those five could do the most
harm. No panic, miscount or half-written file was found.

Tried on the built program:
- 1,500 random fixtures, with holes, keep-outs, supports in a line and names that look like JSON or
  SVG. Sites matched an exact model, summaries matched the marks, and each saved fixture gave the
  same report and marks. On 374, the whole suggestion matched a slow search made of plain runs.
- Fixtures that were moved, reordered, cut short, doubled or piped in, boards from 1 µm to 2 km,
  and the extremes of warp, tilt and seed.
- `--save` to about 30 kinds of path, four runs racing for one FILE or one folder, a kill, a limit
  on file size and a full standard output. Permissions and disks that ignore case weren't tried.
- Large inputs. The slowest were 97,529 sites with K = 20 (26 s), and one board with 100,000 probes,
  most of them failing (20 s).

Unless it says otherwise, a case below has the outline `[[0,0],[160,0],[160,100],[0,100]]`, a stroke
of -350 to 400, `warp_um` 750, `tilt_um` 100, one probe, and the default seed and number of boards.

### Bugs

1. **The order of the supports can change the result.** Put the probe at `[10,10]`.
   - Right: one layout has one answer, however it's listed. NOTES.md's rule for supports in a line
     speaks only of their positions.
   - Seen: `[[5,50.2],[155,50.3],[155,50],[80,49.6]]` fails 25 boards, with heights of -527 to +613.
     With its last support listed first, it fails 30, with heights of -562 to +644.
   - It was only seen with supports almost in a line, and two at one end under about a millimetre
     apart: in 65 of 9,520 such layouts, by up to about 40 µm. Ordinary layouts didn't change.

2. **A good fixture or FILE is refused if its path has a link in the pictures' folder that leads out
   of it.** That's easy to meet with `-o .`. In a folder where `designs` is a link to `../designs`,
   which holds the example as f.json, run `warpcheck designs/f.json -o .`.
   - Right: the report and exit code 0, as with `-o out`. The fixture is valid and readable, and
     neither README.md nor NOTES.md has such a limit.
   - Seen: exit code 2 and `"designs/f.json": access is denied`, after a line that tells the user to
     edit package.stet.
   - Likewise, `warpcheck ../designs/f.json -o . --add-supports 1 --save designs/best.json` exits
     with 3 and saves nothing, though the same FILE is saved with `-o out`.

### For the owner to decide

1. **Should a support hold the board across a slot?** It does, with no warning, and README.md's list
   of what the model leaves out doesn't say so. Cut the board into two tongues, 140 mm long:
   `[[0,0],[160,0],[160,49],[20,49],[20,51],[160,51],[160,100],[0,100]]`. Use the supports
   `[[5,5],[5,95],[155,5]]`, a probe at `[155,55]` on the upper tongue, a 5 mm grid, a 4 mm clearance
   and the keep-out `[[20,51],[160,51],[160,100],[20,100]]`. `--add-supports 1` suggests `[155, 45]`,
   on the *lower* tongue, and says that 49 failed boards become 0, just as it does with no slot. On
   a real board, the upper tongue would still be free. SPEC.md asks only for a smooth field, so this
   isn't listed as a bug, but routed panels and U-shaped boards may get answers that are too good.
2. **Should a picture that you've edited be removed?** Add a note to the end of board-0003.svg, and
   run again with `-n 1`. The file is gone, with no message. NOTES.md allows this, but its rule 7
   says that a run never removes a file of yours, and the note can't be made again.
3. **Should tipping be judged only at the probes?** With a probe at `[60,49]`, the supports
   `[[5,50],[80,50.5],[155,50]]` fail no board. Move the middle one to `[80,50.51]` and 71 fail, with
   no warning, though parts of the board move by 45 mm. An engineer would blame the stroke.
4. **Should a refused FILE cost the earlier pictures?** Run with `--add-supports 3 --save best.json`,
   change the stroke, and repeat the command. It clears the folder's 100 pictures, does the whole
   search, and only then exits with 3, without showing the suggestion. This goes with NOTES.md's
   open question.
5. **Should a fresh board that tips be mentioned?** Use the supports `[[5,50],[80,52],[155,50]]`, a
   probe at `[70,10]`, a 50 mm grid and a 5 mm clearance. `-n 10 --add-supports 1` shows 7 tipped
   boards becoming 0, and no warning, though the new layout tips fresh board 11.
