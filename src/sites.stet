// Finds the places where a new support may go.
import ./clearance { is_clear_of_edges }
import ./fixture { Fixture, SiteRules }
import ./point { Point, are_apart }

pub spec fn is_site(point: Point, fixture: Fixture, rules: SiteRules) -> Bool {
  point.x % rules.grid == 0
    and point.y % rules.grid == 0
    and fixture.outline.contains(point)
    and is_clear_of_edges(point, fixture.outline, rules.clearance)
    and (every part in rules.keep_outs { not part.contains(point) })
    and (every part in rules.keep_outs { is_clear_of_edges(point, part, rules.clearance) })
    and (every support in fixture.supports { are_apart(point, support, rules.clearance) })
    and (every probe in fixture.probes { are_apart(point, probe.at, rules.clearance) })
}

// In order of x and then of y.
pub fn find_sites(fixture: Fixture, rules: SiteRules) -> List<Point> {
  claim every point in result { is_site(point, fixture, rules) }

  fixture.outline.bounds.grid_points(rules.grid).filter(point => has_room(point, fixture, rules))
}

fn has_room(point: Point, fixture: Fixture, rules: SiteRules) -> Bool {
  clearance = rules.clearance
  fixture.outline.contains(point)
    and is_clear_of_edges(point, fixture.outline, clearance)
    and rules.keep_outs.all(
      part => not part.contains(point) and is_clear_of_edges(point, part, clearance)
    )
    and fixture.supports.all(support => point.is_clear_of(support, clearance))
    and fixture.probes.all(probe => point.is_clear_of(probe.at, clearance))
}
