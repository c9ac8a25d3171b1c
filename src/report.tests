import ./board { Batch }
import ./fixture { parse }
import ./samples { Layout, fixture_json, near_line, probes_at }

test "the warning writes a large total as a board's first line does" {
  layout = Layout { supports: near_line(5), probes: probes_at([(40, 10)]), warp: 750, tilt: 100 }
  batch = Batch(layout.fixture(), 1)
  (level, tipped) = (batch.board(3), batch.board(4))
  var summary = Summary(batch.fixture)
  for i in 0..1000 {
    summary.add(if i < 50 { level } else { tipped })
  }

  expect warning(summary).contains(" tip 950 of 1,000 boards, ")
}

// Which probes are across a gap is tested in gaps.tests.
test "a summary has the caution for any number of probes across a gap, but not for none" {
  fixture = Layout { probes: probes_at(List.filled(each(0..=5), (80, 50))) }.fixture()
  total = fixture.probes.size
  first = each(0..=total)
  var expected = "\nBoards: 0 (0 with failures)\nFailures: 0 (0 bottomed out, 0 lost)\n"
  if first < total {
    share = if total == 1 { "1 of 1 probe" } else { "{total - first} of {total} probes" }
    expected += """

      Caution: the nearest support is across a gap for {share}, starting with TP{first + 1}.
      The bending ignores gaps, so real boards may fail more often.

      """
  }

  gaps = Gaps { across: copy fixture.probes[first..], probe_count: total }
  expect summary_lines(Summary(fixture), gaps) == expected
}

test "the caution writes a large total as a board's first line does" {
  probes = parse(fixture_json).probes
  expect caution(Gaps { across: List.filled(1200, probes[1]), probe_count: 1500 })
    .contains(" for 1200 of 1,500 probes, starting with TP2.\n")
}
