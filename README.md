# warpcheck

Finds the spring probes of a bed-of-nails fixture that will fail on warped boards. It bends many
synthetic boards, pins them at the supports and tilts them. For each board it lists the probes that
bottom out or lose contact, and draws an SVG with those marked over the height contours.

    stet build
    tmp/main examples/controller.json --out out/boards -n 2

That saves board-0001.svg and board-0002.svg in out/boards, and prints:

    Board 1: 0 of 43 probes failed
    Board 2: 5 of 43 probes failed
      TP11 bottomed out at -364 µm, 14 µm beyond its stroke
      ...

    Boards: 2 (1 with failures)
    Failures: 5 (5 bottomed out, 0 lost)

    Probe  Bottomed out  Lost  Heights (µm)   Stroke (µm)
    TP11              1     0   -364 to +97  -350 to +400
    ...

`-n` is 100 by default, and `--seed N` gives other boards. **An earlier run's board-NNNN.svg files
in the folder are removed first.** If anything else there has such a name, the run stops and changes
nothing. It does the same if another run is using the folder, or if the folder is read-only. The
exit code is 0 whether or not probes fail, 2 for bad input, and 3 if the folder can't be used, or a
picture, the report or a saved fixture can't be written.

A path is refused if it goes through a link in the pictures' folder that leads out of that folder,
which is easiest to meet with `--out .`. The message is "access is denied", and the exit code is 2
for the fixture and 3 for `--save`'s FILE. Give the path without the link, or use another folder.

In a picture, a touching probe is a dot and a failed one is a triangle, with its name beside it if
there's room. No name hides a probe, and hovering over a probe gives its name and height. **Probes
whose own symbols overlap can still hide each other,** and hovering then names only the one in
front. A triangle is in front of a dot, and otherwise the later probe in the fixture is in front.
A probe's middle can only be covered by a probe within 12 pixels of it, which is about 2 mm on a 160
by 100 mm board, and more on a larger one. The report still lists every failure.

A board is *tipped* if any probe's height on it is further from zero than 3 × `warp_um` + `tilt_um`,
whatever the strokes are. If any board is, the exit code is still 0, but the report ends like this:

    Warning: the supports tip 2 of 4 boards, as far as +3534 µm (TP1 on board 4).
    Supports that are nearly in a line, or close together, can do this. Spread them out.

A probe is *across a gap* if the straight line to its nearest support goes off the board anywhere,
as over a slot or a hole. Edges count as board, so a slit is no gap. If several supports are equally
near, every such line must go off, and with no supports no probe counts. If any probe does, the exit
code is still 0, but this follows the summary and its table, before any warning:

    Caution: the nearest support is across a gap for 2 of 5 probes, starting with TP2.
    The bending ignores gaps, so real boards may fail more often.

**This simple rule can miss a gap that matters,** since supports that are further off still hold the
board across gaps. The search for new supports ignores gaps too, and the caution is for the layout
that it suggests.

## Suggesting supports

    tmp/main examples/controller.json --out out/boards --add-supports 3

`--add-supports K` suggests up to K more supports, from 1 to 20. The fixture needs `new_supports`
(see below), a probe and three supports. The report then begins like this:

    Sites: 368

    Supports      Tipped boards  Failed boards  Failures  Margin (µm)
    As given                  0             32       240         -229
    Add [75, 40]              0              0         0          +67

    Fresh boards 101 to 200: 34 failed as given, 0 with the new supports.

The rest of the report, and the pictures, are for the suggested layout. Keep-outs are hatched, and
new supports are purple squares. Your file isn't changed.

Layouts are judged on the run's own boards. The better one has fewer tipped boards, then fewer
failed boards, then fewer failures, so a suggestion may fail more boards in order to tip fewer. The
*margin* is the least distance of any probe's height inside its stroke's nearer end, and is negative
outside. Each step adds a support at the best site, with ties going to the larger margin, and the
fewest steps that do best are kept. **One step at a time can miss the best layout,** since an
earlier support is never moved. Chosen supports also flatter their own boards, so the fresh line
tries as many new ones.

The time grows with the sites, the probes, the boards and K. Five supports for a 300 by 200 mm
board, with 1,000 probes, 12 supports, a 5 mm grid and 100 boards, take about 6 seconds on four
cores.

## Adopting a suggestion

Add `--save FILE`, and use that fixture from then on:

    tmp/main examples/controller.json --out out/boards --add-supports 3 --save out/best.json
    tmp/main out/best.json --out out/boards

The saved fixture is yours with the new supports at the end of `supports_mm`, in the table's order,
and it's saved even if none is added. Positions are rounded to the micrometre. With the same seed
and number of boards, it gives the rest of the first run's report, and the same marks.

`--save` needs `--add-supports`. A relative FILE starts from the folder that you run the command in.
It may be in the pictures' folder, though not under a picture's name, and no other folder is made
for it. **A file that's already there is never replaced,** so use a new name for each suggestion. If
FILE holds anything but exactly what would be saved, or can't be written, the run exits with 3 after
its search, prints no report and leaves no half-written FILE.

## The fixture file

    {
      "outline_mm": [[0, 0], [160, 0], [160, 100], [0, 100]],
      "supports_mm": [[5, 5], [155, 5], [155, 95], [5, 95]],
      "stroke_um": {"low": -350, "high": 400},
      "warp_um": 750,
      "tilt_um": 100,
      "new_supports": {"grid_mm": 10, "clearance_mm": 6,
        "keep_out_mm": [[[60, 40], [90, 40], [90, 60]]]},
      "probes": [
        {"name": "TP1", "at_mm": [80, 50]},
        {"name": "VBAT", "at_mm": [20, 12.5], "stroke_um": {"low": -500, "high": 600}}
      ]
    }

- `outline_mm` has the board's corners in order, seen from above with y going up. A slit may lead to
  a hole, and parts may touch at a point. An outline or a keep-out is refused if, once it's rounded
  to the micrometre, any stretch of it has its inside on neither side, as when it goes out to a
  stray corner and back. **A sliver of any width still counts as board,** so a long one takes much
  of the warp, and can hide failures.
- Each probe needs its own `name`. Names that differ only by white space at their ends, such as
  "TP1" and "TP1 ", count as one, and the later probe is refused. Any other difference, such as case
  or a space inside, makes two names, even if they look alike.
- `stroke_um` has the lowest and the highest board height at which a probe works. Heights are whole
  micrometres above a flat, level board, and the probes press from below. So a probe is bottomed out
  below `low`, and lost above `high`. A probe may have its own stroke.
- `warp_um` is how far from flat a board is as it arrives, from its lowest point to its highest. The
  supports then pull it to zero where they hold it, and it bends between them as a thin plate does.
  Three supports only lean it, so three that are nearly in a line can tip it a long way.
- `tilt_um` is the most that tilt may raise or lower a corner of the rectangle around the board.
- `new_supports` is optional, and so are its keep-outs, which mark parts on the board. It says where
  a support may be added. A *site* is a point on the board, outside every keep-out, whose x and y
  are whole multiples of `grid_mm`. It's at least `clearance_mm` from every probe, every support,
  and every edge of the outline or of a keep-out. The grid may have up to 100,000 points in the
  rectangle around the board.

The model leaves out gravity, the probes' own force, and the stiffness of the parts on the board.
**The warp's shape hasn't been compared with measured boards, and failure rates depend on it.**

## What's proved, and what's tested

The proofs start from the fixture and the options as they were read, and reading them is only
tested. Those about files assume that no other program changes the same files during the run.

Proved, about a board:
- Each probe gets exactly one class, from its height and its stroke alone, and a height at either
  end is touching. That height is the warp plus the tilt at the probe.
- Warp is exactly zero at every support. The code returns zero there outright, and it's only tested
  that the surface around a support comes down to meet it.
- Tilt never moves a point of the board by more than `tilt_um`.
- A board's tilt, and its shape before it's pinned, depend only on the seed, its number, the
  outline, `warp_um` and `tilt_um`. So layouts with other supports or probes get the same boards.
- Listing the supports in another order changes no probe's height.

Proved, about a run:
- A run that finishes has saved one picture of each board, under its own name, before it prints the
  summary.
- The summary's counts of failures, bottomed out and lost equal the marks in those pictures. Its
  boards with failures are the pictures that have a mark. This rests on the check of each picture,
  below.
- The summary ends with the warning exactly when some board of the run is tipped, and the warning
  has the right number of tipped boards. The totals and the table still come before it, whole.
- The summary has the caution exactly when some probe of the layout that's reported on is across a
  gap, and the caution has the right number of such probes. The rest of the summary is as it would
  be without it. Telling whether one straight line goes off the board is only tested.
- A run first removes the files in the folder that it takes for earlier pictures, and no others. It
  then saves a picture only under a name that's free. Telling a picture from a file of yours is only
  tested, and goes by the name and how the file begins. **So a picture that you've edited is removed
  too,** and so is an empty file with a picture's name.

Proved, about a suggestion:
- There are at most K new supports. Each is on the grid and on the board, and outside every
  keep-out. It's at least the clearance from every probe, every other support, new or given, and
  every edge. Telling a shape's inside from its outside, and listing its edges, are only tested.
- On the run's boards, the suggested layout is never worse than yours, going by tipped boards first,
  then failed boards, then failures. Suggesting nothing would meet that too: that the best site is
  chosen is only tested.
- Boards and failures are counted correctly for the table's first and last rows, and for the fresh
  line. Printing those counts, and the new supports' positions, is only tested.
- The summary and the pictures are for your fixture and seed, with the new supports added.
- With `--save`, nothing is printed until FILE holds that same fixture, either as a new file or
  because it did already. This rests on the check of each saved fixture, below. Saving FILE removes
  and replaces no file of yours, and makes no folder.

Checked on every run, which stops if a check fails:
- Before a picture is saved, its text must have as many marks, in all and of each class, as the
  board has failures. If not, there's no summary.
- Before a fixture is saved, its text must read back as exactly the suggested fixture, down to which
  probes have their own stroke. If not, there's no report.

Only tested:
- That a board is as warped as `warp_um` says, how smooth it is, the plane that its warp is measured
  from, and that each tilt is equally likely.
- The bending. It's compared with a textbook thin-plate spline, to within a micrometre, on wide
  boards and narrow strips. Supports in a line, or almost in one, have tests of their own. **That
  spline ignores slots and holes,** so a support holds the board on the far side of a gap too.
- That a seed gives the heights that it gave before, including in the example above.
- That the marks are valid SVG, in the right places and in front of the contours.
- The rest of a picture: its outline, supports, keep-outs, contours, scale, key, caption and labels.
  That includes that names are placed clear of the probes, and drawn behind them.
- That no site is missed, which one each step takes, when the steps stop and how many are kept.
  They're compared with slow models. So are the search's quick scores, which have to match exactly.
- The margins, the table's other rows, and the text of the suggestion.
- Each board's lines in the report, the table of probes, and the height, probe and board that the
  warning names. Also the caution's total, and the probe that it names.
- Whether a line goes off the board. It's compared with a walk along the line, on boards with slots,
  slits, holes and parts that touch.
- That you get the same report and marks by running a saved fixture, or by adding the printed
  positions to your own.
- That `--save` changes no report or picture. Also FILE's spacing, which names are refused, and that
  a kill, a power cut or a failing disk leaves it whole or absent.
- Joining the folder and a picture's name into a path.
- That a run that stops early prints no caution or warning.
- That a run keeps other runs out of its folder until it ends, and that a folder that can't be
  written stops it before anything is printed or saved.
- Refusing a bad command line or fixture, including a repeated name or a stray corner.
