// Finds the places where a new support may go.
import ./fixture { Fixture, SiteRules }
import ./outline { Point }

// In order of x and then of y.
pub fn find_sites(fixture: Fixture, rules: SiteRules) -> List<Point> {
  fixture.outline.bounds.grid_points(rules.grid).filter(point => has_room(point, fixture, rules))
}

fn has_room(point: Point, fixture: Fixture, rules: SiteRules) -> Bool {
  clearance = rules.clearance
  fixture.outline.contains(point)
    and fixture.outline.edges_clear(point, clearance)
    and rules.keep_outs.all(part => not part.contains(point) and part.edges_clear(point, clearance))
    and fixture.supports.all(support => point.is_clear_of(support, clearance))
    and fixture.probes.all(probe => point.is_clear_of(probe.at, clearance))
}
