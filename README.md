# warpcheck

warpcheck tells you, before you cut metal, which spring probes of a bed-of-nails fixture will fail
on warped boards. It bends many synthetic boards, pins them at your supports and tilts them. For
each board, it lists the probes that bottom out or lose contact, and marks them in an SVG picture of
the board's height contours. It can also suggest where to add supports.

**The warp's shape hasn't been compared with measured boards, and failure rates depend on it.** The
model also leaves out gravity, the probes' own force, and the stiffness of the parts on the board.

## Checking a fixture

You describe the board and the fixture in a JSON file. This one is examples/simple.json:

    {
      "outline_mm": [[0, 0], [160, 0], [160, 100], [0, 100]],
      "supports_mm": [[5, 5], [155, 5], [155, 95], [5, 95]],
      "stroke_um": {"low": -350, "high": 400},
      "warp_um": 750,
      "tilt_um": 100,
      "probes": [
        {"name": "TP1", "at_mm": [80, 50]},
        {"name": "TP2", "at_mm": [70, 85]},
        {"name": "VBAT", "at_mm": [20, 12.5], "stroke_um": {"low": -500, "high": 600}}
      ]
    }

Build the program, and try that fixture on three boards:

    stet build
    tmp/main examples/simple.json --out out/boards -n 3

The run saves board-0001.svg to board-0003.svg in out/boards, and prints this report:

    Board 1: 0 of 3 probes failed
    Board 2: 1 of 3 probes failed
      TP2 bottomed out at -370 µm, 20 µm beyond its stroke
    Board 3: 0 of 3 probes failed

    Boards: 3 (1 with failures)
    Failures: 1 (1 bottomed out, 0 lost)

    Probe  Bottomed out  Lost  Heights (µm)   Stroke (µm)
    TP2               1     0  -370 to +247  -350 to +400

Without `-n`, it makes 100 boards. `--seed N` gives other boards. In a picture, a touching probe is
a dot, and a failed one is a triangle, with its name beside it if there's room. Hovering over a
probe gives its name and height. **A run first removes an earlier run's pictures from the folder.**

| Exit code | What it means |
|-|-|
| 0 | The run finished, even if probes failed, or there's a caution or a warning. |
| 2 | The command line or the fixture was refused. |
| 3 | The folder can't be used, or a picture, the report or a saved fixture can't be written. |

## The fixture file

- `outline_mm` lists the board's corners in order, seen from above with y going up. A slit may lead
  to a hole, and parts may touch at a point.
- `supports_mm` lists the points where the fixture holds the board.
- `stroke_um` gives the lowest and the highest board height at which a probe works. Heights are
  whole micrometres above a flat, level board, and the probes press from below. So a probe is
  bottomed out below `low`, and lost above `high`.
- `warp_um` is how far from flat a board is as it arrives, from its lowest point to its highest. The
  supports then pull it to zero where they hold it, and it bends between them as a thin plate does.
- `tilt_um` is the most that tilt may raise or lower a corner of the rectangle around the board.
- `probes` gives each probe a position and its own `name`, and may give it its own stroke.

## The caution and the warning

A report may end with a caution, a warning, or both in that order.

**The caution says that a probe is across a gap.** That means that the straight line to its nearest
support goes off the board, as it does over a slot or a hole. Edges count as board, so a slit is no
gap. If several supports are equally near, every such line must go off, and with no supports no
probe counts. The bending ignores gaps, so real boards may fail more often than the report says.

**The warning says that the supports tip some boards.** A board is tipped if any probe's height is
further from zero than 3 × `warp_um` + `tilt_um`, whatever the strokes are. Three supports only lean
a board, so three that are nearly in a line, or close together, can tip it a long way. Spread them
out.

## Suggesting supports

`--add-supports K` suggests up to K more supports, where K is from 1 to 20. The fixture needs a
probe, three supports, and a field that says where new ones may go:

    "new_supports": {"grid_mm": 10, "clearance_mm": 6,
      "keep_out_mm": [[[60, 40], [90, 40], [90, 60]]]}

The keep-outs are optional, and mark parts on the board. A *site* is a point on the board, outside
every keep-out, whose x and y are whole multiples of `grid_mm`. It's at least `clearance_mm` from
every probe, every support, and every edge of the outline or of a keep-out.

examples/controller.json has such a field. This run uses only four boards, to keep its report short:

    tmp/main examples/controller.json --out out/boards -n 4 --add-supports 3

It prints the suggestion, and then the report for the suggested layout:

    Sites: 368

    Supports      Tipped boards  Failed boards  Failures  Margin (µm)
    As given                  0              1         5          -74
    Add [55, 85]              0              0         0         +133

    Fresh boards 5 to 8: 1 failed as given, 1 with the new supports.

    Board 1: 0 of 43 probes failed
    Board 2: 0 of 43 probes failed
    Board 3: 0 of 43 probes failed
    Board 4: 0 of 43 probes failed

    Boards: 4 (0 with failures)
    Failures: 0 (0 bottomed out, 0 lost)

The pictures are of that layout too, with hatched keep-outs and a purple square for each new
support. Your file isn't changed.

Layouts are judged on the run's own boards. The better one has fewer tipped boards, then fewer
failed boards, then fewer failures, so a suggestion may fail more boards in order to tip fewer. The
*margin* is the least distance of any probe's height inside its stroke's nearer end, and is negative
outside. Each step adds a support at the best site, with ties going to the larger margin, and the
fewest steps that do best are kept. Chosen supports flatter their own boards, as they do above, so
the fresh line tries as many new boards.

To adopt a suggestion, add `--save FILE`, which needs `--add-supports`, and use FILE from then on:

    tmp/main examples/controller.json --out out/boards --add-supports 3 --save out/best.json
    tmp/main out/best.json --out out/boards

FILE is your fixture with the new supports at the end of `supports_mm`, in the table's order, and
it's saved even if none is added. With the same seed and number of boards, it gives the rest of the
first run's report, and the same marks.

## Limits

### The fixture
- Positions are rounded to the micrometre. An outline or a keep-out is refused if any stretch of it
  then has its inside on neither side, as when it goes out to a stray corner and back. **A sliver of
  any width still counts as board,** so a long one takes much of the warp, and can hide failures.
- Names that differ only by white space at their ends, such as "TP1" and "TP1 ", count as one, and
  the later probe is refused. Any other difference makes two names, even if they look alike.
- The grid for new supports may have up to 100,000 points in the rectangle around the board.

### The answers
- **The caution can miss a gap that matters,** since supports that are further off still hold the
  board across gaps. The search for new supports ignores gaps too, and the caution is for the layout
  that it suggests.
- **The search can miss the best layout,** since it never moves an earlier support.
- The search's time grows with the sites, the probes, the boards and K. Five supports for a 300 by
  200 mm board, with 1,000 probes, 12 supports, a 5 mm grid and 100 boards, take about 6 seconds on
  four cores.
- No name hides a probe, but **probes whose symbols overlap can hide each other,** and hovering then
  names only the one in front. A triangle is in front of a dot, and otherwise the later probe in the
  fixture is in front. A probe's middle can only be covered by a probe within 12 pixels, which is
  about 2 mm on a 160 by 100 mm board, and more on a larger one. The report lists every failure.

### Files
- A run knows an earlier picture by its name, board-NNNN.svg, and by how it begins. **So a picture
  that you've edited is removed too,** and so is an empty file with such a name.
- A run stops and changes nothing if anything else in the folder has such a name, if another run is
  using the folder, or if the folder is read-only.
- **`--save` never replaces a file,** so use a new name for each suggestion. If FILE holds anything
  but exactly what would be saved, or can't be written, the run exits with 3 after its search. It
  prints no report, and leaves no half-written FILE.
- A relative FILE starts from the folder that you run the command in. It may be in the pictures'
  folder, though not under a picture's name, and no other folder is made for it.
- A path is refused if it goes through a link in the pictures' folder that leads out of that folder,
  which is easiest to meet with `--out .`. The message is "access is denied", and the exit code is 2
  for the fixture and 3 for FILE. Give the path without the link, or use another folder.

## What's proved, and what's only tested

The proofs start from the fixture and the options as they were read. Those about files assume that
no other program changes the same files during the run.

### Proved about a board
- Each probe gets exactly one class, from its height and its stroke alone, and a height at either
  end is touching. That height is the warp plus the tilt at the probe.
- Warp is exactly zero at every support. The code returns zero there outright, and it's only tested
  that the surface around a support comes down to meet it.
- Tilt never moves a point of the board by more than `tilt_um`.
- A board's tilt, and its shape before it's pinned, depend only on the seed, its number, the
  outline, `warp_um` and `tilt_um`. So layouts with other supports or probes get the same boards.
- Listing the supports in another order changes no probe's height.

### Proved about a run
- A run that finishes has saved one picture of each board, under its own name, before it prints the
  summary.
- The summary's counts of failures, bottomed out and lost equal the marks in those pictures, and its
  boards with failures are the pictures that have a mark. This rests on a check that's made on every
  run: if a picture's marks don't match its board's failures, the run stops before saving it.
- The summary has the warning exactly when some board is tipped, and the caution exactly when some
  probe of the reported layout is across a gap. Each has the right count, and they leave the rest of
  the summary as it was. Telling whether one straight line goes off the board is only tested.
- A run removes the files that it takes for earlier pictures, and no others, and saves a picture
  only under a name that's free. Telling a picture from a file of yours is only tested.

### Proved about a suggestion
- There are at most K new supports. Each is on a site, and at least the clearance from the other new
  ones. Telling a shape's inside from its outside, and listing its edges, are only tested.
- On the run's boards, the suggested layout is never worse than yours. Suggesting nothing would meet
  that too, and it's only tested that the best site is chosen.
- Boards and failures are counted correctly for the table's first and last rows, and for the fresh
  line. Printing those counts, and the new supports' positions, is only tested.
- The summary and the pictures are for your fixture and seed, with the new supports added.
- With `--save`, nothing is printed until FILE holds that same fixture. Saving it removes and
  replaces no file of yours, and makes no folder. This rests on a check that's made on every save:
  if the text doesn't read back as exactly that fixture, the run stops before saving it.

### Only tested
- Tests cover reading the command line and the fixture, and refusing bad ones.
- They check that a board is as warped as `warp_um` says, how smooth it is, and the plane that its
  warp is measured from. They check that each tilt is equally likely, and that a seed gives the
  heights that it gave before, including in the examples above.
- They compare the bending with a textbook thin-plate spline, to within a micrometre, on wide boards
  and narrow strips. That spline ignores slots and holes too. Supports in a line, or almost in one,
  have tests of their own.
- They check that the marks are valid SVG, in the right places and in front of the contours, and
  that names are clear of the probes and behind them. The rest of a picture is only tested too.
- They check each board's lines in the report, the table of probes, and the details that the caution
  and the warning give. They check that a run that stops early prints neither.
- They compare the gaps, the sites, the search's steps and its quick scores with slow models. They
  also check the margins, the table's other rows, and the text of the suggestion.
- They check that a saved fixture, or your own with the printed positions added, gives the same
  report and marks, and that `--save` changes no report or picture. They check FILE's spacing, which
  names are refused, and that a kill, a power cut or a failing disk leaves it whole or absent.
- They check each picture's path, that a run keeps other runs out of its folder, and that a folder
  that can't be written stops it before anything is printed or saved.
