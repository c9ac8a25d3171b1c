// Finds the probes whose nearest support is across a gap. The bending ignores gaps, so it has that
// support hold a part of the board that may really be free.
import ./fixture { Fixture, Probe }
import ./point { Point, square }

// These two give the rule as README.md does, and `is_cut_off` is proved to follow it.
spec fn is_nearest(support: Point, point: Point, supports: [Point]) -> Bool {
  every other in supports {
    square(point.x - support.x) + square(point.y - support.y)
      <= square(point.x - other.x) + square(point.y - other.y)
  }
}

spec fn is_across_gap(point: Point, fixture: Fixture) -> Bool {
  not fixture.supports.is_empty() and every support in fixture.supports {
    if is_nearest(support, point, fixture.supports) {
      fixture.outline.has_gap_between(point, support)
    }
  }
}

// `across` is in the fixture's order, and `probe_count` is of all that the fixture has.
pub data Gaps { across: List<Probe>, probe_count: Int }

pub fn find_gaps(fixture: Fixture) -> Gaps {
  claim result.across == fixture.probes.filter(probe => is_across_gap(probe.at, fixture))
  claim result.probe_count == fixture.probes.size

  Gaps {
    across: fixture.probes.filter(probe => is_cut_off(probe.at, fixture)),
    probe_count: fixture.probes.size,
  }
}

fn is_cut_off(point: Point, fixture: Fixture) -> Bool {
  claim result == is_across_gap(point, fixture)

  least = fixture.supports.map(support => point.squared_distance(support)).min() else return false
  fixture.supports.all(support => {
    point.squared_distance(support) > least or fixture.outline.has_gap_between(point, support)
  })
}
