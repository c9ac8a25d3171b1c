// The text that a run prints.
import unicode
import ./advice { Advice, FreshBoards }
import ./board { Board, Reading }
import ./contact { Stroke }
import ./gaps { Gaps }
import ./point { position }
import ./score { Score }
import ./summary { Summary, Tally }

// How a report begins if it suggests supports.
pub fn advice_lines(advice: Advice) -> Text {
  var rows: List<List<Text>> = [
    ["Supports", "Tipped boards", "Failed boards", "Failures", "Margin (µm)"],
    score_row("As given", advice.as_given),
  ]

  for step in advice.steps {
    rows.push(score_row("Add {position(step.site)}", step.score))
  }

  scores = unicode.format_table(rows, [:left, :right, :right, :right, :right])
  "Sites: {advice.site_count}\n\n{scores}\n{fresh_line(advice.fresh)}\n\n"
}

fn score_row(supports: Str, layout: Score) -> List<Text> {
  counts = [layout.tipped_boards, layout.failed_boards, layout.failures].map(count => "{count}")
  ["{supports}"] + counts + [signed(layout.margin)]
}

fn fresh_line(boards: FreshBoards?) -> Text {
  fresh = boards else return "No support added."
  "Fresh boards {fresh.first} to {fresh.last}: {fresh.failed_as_given} failed as given, "
    + "{fresh.failed_as_advised} with the new supports."
}

pub fn board_lines(board: Board) -> Text {
  var lines = "{headline(board)}\n"
  for reading in board.failures() { lines.add("  {describe(reading)}\n") }
  lines
}

pub fn headline(board: Board) -> Text {
  failures = board.failures().size
  "Board {board.number}: {failures} of {board.readings.size.with_noun("probe", "probes")} failed"
}

pub fn describe(reading: Reading) -> Text {
  found = "{reading.probe.name} {reading.contact.words} at {signed(reading.height)} µm"
  if reading.contact is :touching { return found }
  "{found}, {reading.overrun()} µm beyond its stroke"
}

// How a summary with these counts begins.
pub spec fn totals(
  boards: Int,
  failed_boards: Int,
  failures: Int,
  bottomed_out: Int,
  lost: Int,
) -> [u8] {
  "\nBoards: {boards} ({failed_boards} with failures)\n".bytes
    + "Failures: {failures} ({bottomed_out} bottomed out, {lost} lost)\n".bytes
}

pub fn summary_lines(summary: Summary, gaps: Gaps) -> Text {
  // The caution and the warning come last, and leave the rest as it would have been.
  claim result.bytes
    == totals(
      summary.boards,
      summary.failed_boards,
      summary.failures,
      summary.bottomed_out(),
      summary.lost(),
    )
      + worst_probes(summary.tallies).bytes
      + caution(gaps).bytes
      + warning(summary).bytes

  bottomed_out = summary.tallies.sum(tally => tally.bottomed_out)
  lost = summary.tallies.sum(tally => tally.lost)
  """

    Boards: {summary.boards} ({summary.failed_boards} with failures)
    Failures: {summary.failures} ({bottomed_out} bottomed out, {lost} lost)
    {worst_probes(summary.tallies)}{caution(gaps)}{warning(summary)}
    """
}

// A table of the probes that ever failed, worst first. Their heights show the stroke that they
// need.
fn worst_probes(tallies: [Tally]) -> Text {
  failed = tallies.filter(tally => tally.failures() > 0).sorted_by(tally => -tally.failures())
  if failed.is_empty() { return "" }

  var rows: List<List<Text>> = [["Probe", "Bottomed out", "Lost", "Heights (µm)", "Stroke (µm)"]]
  for tally in failed {
    rows.push([
      tally.probe.name,
      "{tally.bottomed_out}",
      "{tally.lost}",
      "{signed(tally.lowest)} to {signed(tally.highest)}",
      stroke_ends(tally.probe.stroke),
    ])
  }

  "\n{unicode.format_table(rows, [:left, :right, :right, :right, :right])}"
}

fn caution(gaps: Gaps) -> Text {
  spec count = gaps.across.size
  claim result.is_empty() == (count == 0)
  claim if count > 0 {
    "\nCaution: the nearest support is across a gap for {count} of ".bytes.is_prefix_of(
      result.bytes
    )
  }

  first = gaps.across.first() else return ""
  share = "{gaps.across.size} of {gaps.probe_count.with_noun("probe")}"
  """

    Caution: the nearest support is across a gap for {share}, starting with {first.name}.
    The bending ignores gaps, so real boards may fail more often.

    """
}

fn warning(summary: Summary) -> Text {
  spec count = summary.tipping.tipped_boards
  claim result.is_empty() == (count == 0)
  claim if count > 0 {
    "\nWarning: the supports tip {count} of ".bytes.is_prefix_of(result.bytes)
  }

  peak = summary.tipping.furthest else return ""
  tipped = "{summary.tipping.tipped_boards} of {summary.boards.with_noun("board")}"
  furthest = "{signed(peak.height)} µm ({peak.probe_name} on board {peak.board})"
  """

    Warning: the supports tip {tipped}, as far as {furthest}.
    Supports that are nearly in a line, or close together, can do this. Spread them out.

    """
}

pub fn stroke_ends(stroke: Stroke) -> Text { "{signed(stroke.low)} to {signed(stroke.high)}" }

pub fn signed(height: Int) -> Text {
  if height > 0 { "+{height}" } else { "{height}" }
}
