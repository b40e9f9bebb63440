// Assesses a stump against the whole map. It goes by spots, so features join wherever they meet.

part proofs/spots, proofs/views, proofs/assessment_rules

import ./forest { Forest, Patch, Period, Permit, Stream }
import ./geometry { Length, Point }
import ./ground { Spot, View }
import ./limits { max_assess_radius_cm }
import ./proofs/promised
import ./terms { Term, allows, are_in_order, survey }
import ./verdict { Kind, Stump, Verdict, judge }

// A spot is allowed on every day of the period, barred on every day, or neither.
pub type Standing = allowed | barred | mixed

pub data Run { period: Period, verdict: Verdict }

pub data Feature { kind: Kind, name: Str }

// The nearest spot whose standing differs from the reported one's, and a feature with an edge
// there.
pub data Limit { spot: Spot, feature: Feature }

// `settles` is the largest radius with a certain verdict, and a mixed position has none. There's a
// `limit` if it's less than max_assess_radius_cm.
pub data Assessment {
  verdict: Verdict,
  runs: List<Run>,
  position: Standing,
  settles: Length? = none,
  limit: Limit? = none,
}

fn verdict_of(view: View, stump: Stump) -> Verdict {
  if view.nearest_unlike is some(spot) and spot.is_within(stump.center, stump.radius) {
    return :uncertain
  }

  if view.is_allowed { :permitted } else { :prohibited }
}

fn runs_of(terms: [Term], stump: Stump) -> List<Run> {
  proved require are_in_order(terms, stump.period.first, stump.period.last + 1)
  claim are_runs(result, stump.period.first, stump.period.last + 1)
  claim every run in result { is_made_of(run, terms, stump) }

  var runs = List<Run>()
  for i, term in terms {
    invariant are_runs(
      runs,
      stump.period.first,
      if i == 0 { Int(stump.period.first) } else { terms[i - 1].period.last + 1 },
    )

    verdict = verdict_of(term.view, stump)
    if runs.last() is some(run) and run.verdict == verdict {
      runs[runs.size - 1].period = Period { first: run.period.first, last: term.period.last }
    } else {
      runs.push(Run { period: term.period, verdict })
    }
  }

  runs
}

fn position_in(terms: [Term]) -> Standing {
  if terms.all(term => term.view.is_allowed) { return :allowed }
  if terms.any(term => term.view.is_allowed) { :mixed } else { :barred }
}

fn nearest_unlike(terms: [Term], center: Point) -> Spot? {
  claim result is none or any term in terms { term.view.nearest_unlike == result }
  claim every term in terms {
    if term.view.nearest_unlike is some(spot) { not spot.is_nearer(center, result) }
  }

  var best: Spot? = none
  for term in terms {
    if term.view.nearest_unlike is some(spot) and spot.is_nearer(center, best) { best = spot }
  }

  best
}

// The feature to name, of those whose edge is within a centimeter of the spot.
fn feature_at(forest: Forest, spot: Spot, period: Period) -> Feature {
  proved require is_by_feature(forest, spot, period)
  claim is_right_feature(forest, spot, period, result)

  // A spot that's off the grid is a whole centimeter from the nearest that can be measured.
  (p, slack) = (spot.nearest_on_grid(), if spot.is_on_grid() { 1 } else { 0 })
  if forest.patches.first_where(patch => patch.outline.depth(p).abs() <= slack) is some(patch) {
    return Feature { kind: :patch, name: patch.name }
  }

  if forest.streams.first_where(stream => stream.strip.depth(p).abs() <= slack) is some(stream) {
    return Feature { kind: :stream, name: stream.name }
  }

  var earliest: Int? = none
  for i, permit in forest.permits {
    invariant match earliest {
      some(chosen) => is_earliest(forest.permits, chosen, i, spot, period)
      none => every j in 0..i { not is_by_permit(spot, forest.permits[j], period) }
    }

    if not permit.period.overlaps(period) or permit.outline.depth(p).abs() > slack { continue }
    if earliest is some(j) and forest.permits[j].period.first <= permit.period.first { continue }
    earliest = i
  }

  chosen = earliest else panic("a standing changes only at an edge")
  Feature { kind: :permit, name: forest.permits[chosen].name }
}

fn largest_radius_short_of(squared_distance: Int) -> Length {
  require 0 < squared_distance <= max_assess_radius_cm * max_assess_radius_cm
  claim result < max_assess_radius_cm
  claim every radius: Length { (radius <= result) == (radius * radius < squared_distance) }

  (squared_distance - 1).isqrt()
}

pub fn assess(forest: Forest, stump: Stump) -> Assessment {
  require stump.radius <= max_assess_radius_cm
  claim result.verdict == right_verdict(forest, stump.center, stump.radius, stump.period)
  claim are_right_runs(forest, stump, result.runs)
  claim result.position == standing(forest, Spot.at(stump.center), stump.period)

  // `settles` is the largest radius up to 100 m with a certain verdict.
  claim (result.settles is none) == (result.position is :mixed)
  claim if result.settles is some(most) {
    is_largest_certain(forest, stump.center, most, stump.period)
  }

  claim (result.limit is not none)
    == (result.settles is some(most) and most < promised.max_assess_radius_cm)
  claim if result.limit is some(limit) {
    is_nearest_to_differ(forest, limit.spot, stump.center, stump.period)
      and is_right_feature(forest, limit.spot, stump.period, limit.feature)
  }

  Stump { center, period, .. } = stump
  terms = survey(forest, center, max_assess_radius_cm, period)
  runs = runs_of(terms, stump)
  prove every term in terms {
    is_always(forest, center, stump.radius, term.period, verdict_of(term.view, stump))
  } by {
    view_gives_verdict(forest, stump, term)
  }

  proof runs_give_verdict(forest, stump, runs)
  proof views_give_position(forest, center, period, terms)
  verdict = if runs.size == 1 { runs[0].verdict } else { Verdict.uncertain }
  position = position_in(terms)
  if position is :mixed { return Assessment { verdict, runs, position } }

  proof views_give_spot(forest, center, period, terms)
  proof spot_settles_each_radius(forest, nearest_unlike(terms, center), center, period)
  spot = nearest_unlike(terms, center)
    else return Assessment { verdict, runs, position, settles: max_assess_radius_cm }

  proof standing_changes_at_an_edge(forest, spot, center, period)
  feature = feature_at(forest, spot, period)
  settles = largest_radius_short_of(spot.squared_distance(center))
  Assessment { verdict, runs, position, settles, limit: Limit { spot, feature } }
}
