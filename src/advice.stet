// Suggests where to add supports, one at a time.
import ./board { Batch }
import ./fixture { BadFixture, Fixture, SiteRules }
import ./point { Point, are_apart }
import ./score { Score, failed_among, is_no_worse, score }
import ./sites { find_sites, is_site }
import ./trials { score_sites }

pub type SupportCount = Int where 1 <= it <= 20

// Asks for up to `most` new supports, in a fixture that has what that needs.
pub type Request { pub readonly rules: SiteRules, pub readonly most: SupportCount }

pub fn Request.new(fixture: Fixture, most: SupportCount) -> Request {
  claim succeeds
    == (fixture.site_rules is not none and fixture.probes.size > 0 and fixture.supports.size >= 3)
  claim if succeeds { fixture.site_rules == result.rules and result.most == most }

  rules = fixture.site_rules
    else fail BadFixture { field: "new_supports", reason: "is needed for --add-supports" }
  if fixture.probes.is_empty() {
    fail BadFixture { field: "probes", reason: "must have at least one for --add-supports" }
  }

  if fixture.supports.size < 3 {
    fail BadFixture { field: "supports_mm", reason: "must have at least three for --add-supports" }
  }

  Request { rules, most }
}

// `score` is that of the layout with this support and those of the earlier steps.
pub data Step { site: Point, score: Score }

// How many of the boards from `first` to `last` fail. They had no part in choosing the supports.
pub data FreshBoards { first: Int, last: Int, failed_as_given: Int, failed_as_advised: Int }

pub data Advice {
  rules: SiteRules,
  site_count: Int,  // How many there were before any was taken.
  as_given: Score,
  steps: List<Step>,
  suggested: Batch,            // The same boards, with the steps' supports too.
  fresh: FreshBoards? = none,  // Only if there are steps.
}

pub fn Advice.new_supports(self) -> List<Point> { @steps.map(step => step.site) }

pub spec fn are_spread(steps: [Step], clearance: Int) -> Bool {
  every i in 0..steps.size {
    every j in 0..i { are_apart(steps[i].site, steps[j].site, clearance) }
  }
}

// Whether `batch` is what you'd get by appending these supports to the file of `given`.
pub spec fn appends(batch: Batch, given: Batch, added: [Point]) -> Bool {
  (new, had) = (batch.fixture, given.fixture)
  new.supports == had.supports + added
    and batch.seed == given.seed
    and new.outline == had.outline
    and new.probes == had.probes
    and new.stroke == had.stroke
    and new.warp == had.warp
    and new.tilt == had.tilt
    and new.site_rules == had.site_rules
}

// Judges layouts on the batch's first `count` boards.
pub fn advise(given: Batch, count: Int, request: Request) -> Advice {
  claim result.steps.size <= request.most
  claim every step in result.steps { is_site(step.site, given.fixture, request.rules) }
  claim are_spread(result.steps, request.rules.clearance)

  // The table's first row is true of the given layout, and its last of the suggested one.
  claim result.as_given.counts(given, 0, count)
  claim if result.steps.last() is some(step) { step.score.counts(result.suggested, 0, count) }
  claim is_no_worse(result.suggested, given, count)
  claim appends(result.suggested, given, result.new_supports())
  claim (result.fresh is none) == result.steps.is_empty()
  claim if result.fresh is some(fresh) {
    identical(fresh, try_fresh_boards(given, result.suggested, count))
  }

  rules = request.rules
  var sites = find_sites(given.fixture, rules)
  var advice = Advice {
    rules,
    site_count: sites.size,
    as_given: score(given, count),
    steps: [],
    suggested: given,
  }

  var best = advice.as_given, kept = 0
  while advice.steps.size < request.most and not best.is_flawless() {
    invariant kept <= advice.steps.size <= request.most
    invariant every site in sites { is_site(site, given.fixture, rules) }
    invariant every step in advice.steps { is_site(step.site, given.fixture, rules) }
    invariant every site in sites {
      every step in advice.steps { are_apart(site, step.site, rules.clearance) }
    }

    invariant are_spread(advice.steps, rules.clearance)
    invariant advice.as_given.counts(given, 0, count) and best.rank() <= advice.as_given.rank()

    // The suggestion is the first `kept` steps, and `best` is its score.
    invariant best == if kept == 0 { advice.as_given } else { advice.steps[kept - 1].score }
    invariant best.counts(advice.suggested, 0, count)
    invariant appends(advice.suggested, given, advice.new_supports()[..kept])

    site = best_site(given.with_supports(advice.new_supports()), count, sites) else break
    sites.retain(other => other.is_clear_of(site, rules.clearance))

    // A step that's no gain is still taken, since it may lead to one.
    layout = given.with_supports(advice.new_supports() + [site])
    reached = score(layout, count)
    advice.steps.push(Step { site, score: reached })
    if reached.rank() < best.rank() {
      (best, kept) = (reached, advice.steps.size)
      advice.suggested = layout
    }
  }

  advice.steps.truncate(kept)
  if kept > 0 {
    advice.fresh = try_fresh_boards(given, advice.suggested, count)
  }

  advice
}

fn try_fresh_boards(given: Batch, suggested: Batch, count: Int) -> FreshBoards {
  claim result.first == count + 1 and result.last == count + count
  claim result.failed_as_given == failed_among(given, count, count + count)
  claim result.failed_as_advised == failed_among(suggested, count, count + count)

  FreshBoards {
    first: count + 1,
    last: 2 * count,
    failed_as_given: score(given, count, skipped: count).failed_boards,
    failed_as_advised: score(suggested, count, skipped: count).failed_boards,
  }
}

fn best_site(batch: Batch, count: Int, sites: [Point]) -> Point? {
  claim (result is none) == sites.is_empty()
  claim if result is some(site) { sites.has(site) }

  scores = score_sites(batch, count, sites)
  steps = List.filled_by(sites.size, i => Step { site: sites[i], score: scores[i] })
  steps.min_by(step => (step.score.rank(), -step.score.margin, step.site.x, step.site.y))?.site
}
