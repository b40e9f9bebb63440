// Why each term's nearest unlike spot is all that an assessment needs.
part of assessment

spec fn is_survey(terms: [Term], forest: Forest, center: Point, period: Period) -> Bool {
  are_in_order(terms, period.first, period.last + 1)
    and every term in terms { term.is_right(forest, center, max_assess_radius_cm) }
}

spec fn is_made_of(run: Run, terms: [Term], stump: Stump) -> Bool {
  every day in run.period.first..=run.period.last {
    any term in terms {
      term.period.has(day) and verdict_of(term.view, stump) == run.verdict
    }
  }
}

proof fn view_gives_verdict(forest: Forest, stump: Stump, term: Term) {
  require stump.radius <= max_assess_radius_cm,
    term.is_right(forest, stump.center, max_assess_radius_cm)
  claim is_always(forest, stump.center, stump.radius, term.period, verdict_of(term.view, stump))

  prove is_in_circle(Spot.at(stump.center), stump.center, stump.radius)
}

proof fn runs_give_verdict(forest: Forest, stump: Stump, runs: [Run]) {
  require are_right_runs(forest, stump, runs)
  claim right_verdict(forest, stump.center, stump.radius, stump.period)
    == if runs.size == 1 { runs[0].verdict } else { Verdict.uncertain }

  if runs.size > 1 {
    // The second run begins with a day that has another verdict.
    prove verdict_on(forest, stump.center, stump.radius, runs[1].period.first) == runs[1].verdict
  }
}

proof fn views_give_position(forest: Forest, center: Point, period: Period, terms: List<Term>) {
  require is_survey(terms, forest, center, period)
  claim position_in(terms) == standing(forest, Spot.at(center), period)

  prove every term in terms {
    period.has(term.period.first)
      and allows(forest, Spot.at(center), term.period.first) == term.view.is_allowed
  }
}

spec fn is_right_spot(forest: Forest, found: Spot?, center: Point, period: Period) -> Bool {
  match found {
    some(spot) => is_in_circle(spot, center, max_assess_radius_cm)
      and is_nearest_to_differ(forest, spot, center, period)
    none => every spot: Spot {
      if is_in_circle(spot, center, max_assess_radius_cm) {
        not differs(forest, spot, center, period)
      }
    }
  }
}

proof fn views_give_spot(forest: Forest, center: Point, period: Period, terms: List<Term>) {
  require is_survey(terms, forest, center, period)
  require standing(forest, Spot.at(center), period) is not :mixed
  claim is_right_spot(forest, nearest_unlike(terms, center), center, period)

  found = nearest_unlike(terms, center)

  // A nearer spot is like the center on every day.
  prove every other: Spot {
    if other.is_within(center, max_assess_radius_cm) and other.is_nearer(center, found) {
      not differs(forest, other, center, period)
    }
  } by {
    prove every term in terms { other.is_nearer(center, term.view.nearest_unlike) }
    prove every day in period.first..=period.last {
      allows(forest, other, day) == allows(forest, Spot.at(center), day)
    }
  }

  // A spot that's unlike the center on any day has another standing.
  prove every term in terms {
    if term.view.nearest_unlike is some(spot) { differs(forest, spot, center, period) }
  } by {
    prove term.view.is_right(
      center,
      max_assess_radius_cm,
      other => allows(forest, other, term.period.first),
    )
  }
}

proof fn doubt_needs_a_spot_that_differs(
  forest: Forest,
  center: Point,
  radius: Int,
  period: Period,
) {
  claim (right_verdict(forest, center, radius, period) is :uncertain)
    == (standing(forest, Spot.at(center), period) is :mixed or any spot: Spot {
      is_in_circle(spot, center, radius) and differs(forest, spot, center, period)
    })

  prove is_in_circle(Spot.at(center), center, radius)
  prove is_always(forest, center, radius, period, :permitted) == every spot: Spot {
    if is_in_circle(spot, center, radius) { standing(forest, spot, period) is :allowed }
  }

  prove is_always(forest, center, radius, period, :prohibited) == every spot: Spot {
    if is_in_circle(spot, center, radius) { standing(forest, spot, period) is :barred }
  }
}

proof fn spot_settles_each_radius(forest: Forest, found: Spot?, center: Point, period: Period) {
  require is_right_spot(forest, found, center, period)
  require standing(forest, Spot.at(center), period) is not :mixed
  claim every radius in 0..=max_assess_radius_cm {
    (right_verdict(forest, center, radius, period) is :uncertain)
      == (found is some(spot) and is_in_circle(spot, center, radius))
  } by {
    doubt_needs_a_spot_that_differs(forest, center, radius, period)
  }
}

// The next spot toward the center is like the center, so some feature has just one of the two.
proof fn standing_changes_at_an_edge(forest: Forest, spot: Spot, center: Point, period: Period) {
  require is_nearest_to_differ(forest, spot, center, period)
  claim spot != Spot.at(center) and is_by_feature(forest, spot, period)

  p = spot.nearest_on_grid()
  next = if not spot.is_on_grid() {
    p
  } else if p.x != center.x {
    Point { ..p, x: p.x + (center.x - p.x).sign() }
  } else {
    Point { ..p, y: p.y + (center.y - p.y).sign() }
  }

  prove spot != Spot.at(center)
  ground.spot_on_the_way_is_nearer(center, Spot.at(next), spot)
  prove comes_before(Spot.at(next), spot, center)
  if spot.is_on_grid() {
    unlike_neighbors_have_an_edge(forest, p, next, period)
  } else {
    permit_ends_at_the_limit(forest, spot, period)
  }
}

proof fn unlike_neighbors_have_an_edge(forest: Forest, p: Point, next: Point, period: Period) {
  require (p.x - next.x).abs() + (p.y - next.y).abs() == 1
  require standing(forest, Spot.at(next), period) != standing(forest, Spot.at(p), period)
  claim is_by_feature(forest, Spot.at(p), period)

  prove every permit in forest.permits {
    is_close(permit.outline.depth(p), Spot.at(p))
      or permit.outline.has(p) == permit.outline.has(next)
  } by {
    geometry.outline_depth_settles_circle(permit.outline, p, 1, next)
  }

  prove every patch in forest.patches {
    is_by_patch(Spot.at(p), patch) or patch.outline.has(p) == patch.outline.has(next)
  } by {
    geometry.outline_depth_settles_circle(patch.outline, p, 1, next)
  }

  prove every stream in forest.streams {
    is_by_stream(Spot.at(p), stream) or stream.strip.has(p) == stream.strip.has(next)
  } by {
    geometry.strip_depth_settles_circle(stream.strip, p, 1, next)
  }

  prove every day in period.first..=period.last {
    is_by_feature(forest, Spot.at(p), period)
      or allows(forest, Spot.at(p), day) == allows(forest, Spot.at(next), day)
  }
}

proof fn permit_ends_at_the_limit(forest: Forest, spot: Spot, period: Period) {
  spec p = spot.nearest_on_grid()

  require not spot.is_on_grid(),
    standing(forest, Spot.at(p), period) != standing(forest, spot, period)

  claim any permit in forest.permits { is_by_permit(spot, permit, period) }

  prove every permit in forest.permits {
    if permit.outline.has(p) { permit.outline.depth(p) == 0 }
  } by {
    geometry.limit_is_never_deep(permit.outline, p, 0, p)
  }
}
