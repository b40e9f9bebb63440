// Assesses a stump against the whole map. It goes by spots, so features join wherever they meet.

import ./forest { Forest, Period, Permit }
import ./geometry { Length, Point }
import ./ground { Spot, View }
import ./terms { Term, survey }
import ./verdict { Kind, Stump, Verdict }

pub const max_radius = ground.max_reach

// A spot is allowed on every day of the period, barred on every day, or neither.
pub type Standing = allowed | barred | mixed

pub data Run { period: Period, verdict: Verdict }

pub data Feature { kind: Kind, name: Str }

// The nearest spot whose standing differs from the reported one's, and a feature with an edge
// there.
pub data Limit { spot: Spot, feature: Feature }

// `settles` is the largest radius with a certain verdict, and a mixed position has none. There's a
// `limit` if it's less than max_radius.
pub data Assessment {
  verdict: Verdict,
  runs: List<Run>,
  position: Standing,
  settles: Length? = none,
  limit: Limit? = none,
}

fn verdict_of(view: View, stump: Stump) -> Verdict {
  if view.nearest_unlike is some(spot) and spot.is_within(stump.center, stump.radius) {
    return :uncertain
  }

  if view.is_allowed { :permitted } else { :prohibited }
}

fn runs_of(terms: [Term], stump: Stump) -> List<Run> {
  var runs = List<Run>()
  for term in terms {
    verdict = verdict_of(term.view, stump)
    if runs.last() is some(run) and run.verdict == verdict {
      runs[runs.size - 1].period = Period { first: run.period.first, last: term.period.last }
    } else {
      runs.push(Run { period: term.period, verdict })
    }
  }

  runs
}

fn position_in(terms: [Term]) -> Standing {
  if terms.all(term => term.view.is_allowed) { return :allowed }
  if terms.any(term => term.view.is_allowed) { :mixed } else { :barred }
}

fn nearest_unlike(terms: [Term], center: Point) -> Spot? {
  var best: Spot? = none
  for term in terms {
    if term.view.nearest_unlike is some(spot) and spot.is_nearer(center, best) { best = spot }
  }

  best
}

// The feature to name, of those whose edge is within a centimeter of the spot.
fn feature_at(forest: Forest, spot: Spot, period: Period) -> Feature? {
  // A spot that's off the grid is a whole centimeter from the nearest that can be measured.
  (p, slack) = (spot.nearest_on_grid(), if spot.is_on_grid() { 1 } else { 0 })
  if forest.patches.first_where(patch => patch.outline.depth(p).abs() <= slack) is some(patch) {
    return Feature { kind: :patch, name: patch.name }
  }

  if forest.streams.first_where(stream => stream.strip.depth(p).abs() <= slack) is some(stream) {
    return Feature { kind: :stream, name: stream.name }
  }

  var earliest: read Permit? = none
  for permit in forest.permits {
    if not permit.period.overlaps(period) or permit.outline.depth(p).abs() > slack { continue }
    if earliest is some(rival) and rival.period.first <= permit.period.first { continue }
    earliest = permit
  }

  Feature { kind: :permit, name: (try earliest).name }
}

pub fn assess(forest: Forest, stump: Stump) -> Assessment {
  require stump.radius <= max_radius

  Stump { center, period, .. } = stump
  terms = survey(forest, center, max_radius, period)
  runs = runs_of(terms, stump)
  verdict = if runs.size == 1 { runs[0].verdict } else { Verdict.uncertain }
  position = position_in(terms)
  if position is :mixed { return Assessment { verdict, runs, position } }

  spot = nearest_unlike(terms, center)
    else return Assessment { verdict, runs, position, settles: max_radius }

  feature = feature_at(forest, spot, period) else panic("a standing changes only at an edge")
  settles = (spot.squared_distance(center) - 1).isqrt()
  Assessment { verdict, runs, position, settles, limit: Limit { spot, feature } }
}
