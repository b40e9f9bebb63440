// The rules in NOTES.md, as claims about `assess`.
part of assessment

// Rules 1, 2 and 3: a certain verdict is true wherever in the circle the tree stood, and whenever
// in the period it was cut.
pub proof fn certain_assessments_are_true(forest: Forest, stump: Stump, spot: Spot, day: Int) {
  require stump.radius <= promised.max_assess_radius_cm
  require is_in_circle(spot, stump.center, stump.radius), stump.period.has(day)
  claim if assess(forest, stump).verdict is :permitted { allows(forest, spot, day) }
  claim if assess(forest, stump).verdict is :prohibited { not allows(forest, spot, day) }

  prove verdict_on(forest, stump.center, stump.radius, day)
    != if allows(forest, spot, day) { Verdict.prohibited } else { Verdict.permitted }
}

spec fn could_have_been(forest: Forest, stump: Stump, is_allowed: Bool) -> Bool {
  any spot: Spot, day: Int {
    is_in_circle(spot, stump.center, stump.radius)
      and stump.period.has(day)
      and allows(forest, spot, day) == is_allowed
  }
}

// Rule 7.
pub proof fn doubt_is_real(forest: Forest, stump: Stump) {
  require stump.radius <= promised.max_assess_radius_cm
  claim if assess(forest, stump).verdict is :uncertain {
    could_have_been(forest, stump, true) and could_have_been(forest, stump, false)
  }
}

spec fn allow_the_same(one: Forest, other: Forest) -> Bool {
  every spot: Spot, day: Int { allows(one, spot, day) == allows(other, spot, day) }
}

proof fn runs_begin_alike(forest: Forest, stump: Stump, one: [Run], other: [Run], i: Int) {
  require are_right_runs(forest, stump, one),
    are_right_runs(forest, stump, other),
    0 <= i < one.size
  claim i < other.size and one[i] == other[i]
  decreases i

  if i > 0 { runs_begin_alike(forest, stump, one, other, i - 1) }
  prove i < other.size and one[i].period.first == other[i].period.first

  // Neither can end first, since the next day has another verdict.
  prove one[i].period.last == stump.period.last
    or (i + 1 < one.size
      and verdict_on(forest, stump.center, stump.radius, one[i + 1].period.first) != one[i].verdict)
  prove other[i].period.last == stump.period.last
    or (i + 1 < other.size
      and verdict_on(forest, stump.center, stump.radius, other[i + 1].period.first)
        != one[i].verdict)
}

// The rest of rule 7. However the features are cut up, only the one that's named can change.
pub proof fn only_the_spots_matter(one: Forest, other: Forest, stump: Stump) {
  require stump.radius <= promised.max_assess_radius_cm, allow_the_same(one, other)
  claim assess(other, stump).verdict == assess(one, stump).verdict
  claim assess(other, stump).runs == assess(one, stump).runs
  claim assess(other, stump).position == assess(one, stump).position
  claim assess(other, stump).settles == assess(one, stump).settles
  claim assess(other, stump).limit?.spot == assess(one, stump).limit?.spot

  Stump { center, period, .. } = stump
  (first, second) = (assess(one, stump), assess(other, stump))
  same_spots_look_the_same(one, other, center, period)
  prove are_right_runs(one, stump, second.runs)
  prove every i, run in first.runs { i < second.runs.size and run == second.runs[i] } by {
    runs_begin_alike(one, stump, first.runs, second.runs, i)
  }

  runs_begin_alike(one, stump, second.runs, first.runs, second.runs.size - 1)
  if first.settles is some(a) and second.settles is some(b) {
    prove right_verdict(one, center, max(a, b), period) is not :uncertain
  }
}

proof fn same_spots_look_the_same(one: Forest, other: Forest, center: Point, period: Period) {
  require allow_the_same(one, other)
  claim every radius: Int, day: Int {
    verdict_on(one, center, radius, day) == verdict_on(other, center, radius, day)
  }

  claim every radius: Int {
    right_verdict(one, center, radius, period) == right_verdict(other, center, radius, period)
  }

  claim every spot: Spot { standing(one, spot, period) == standing(other, spot, period) }
  claim every spot: Spot {
    differs(one, spot, center, period) == differs(other, spot, center, period)
  }
}

// Rule 4. Nor does a larger radius turn one certain verdict into the other.
pub proof fn larger_radius_adds_only_doubt(forest: Forest, stump: Stump, radius: Length) {
  require stump.radius <= radius <= promised.max_assess_radius_cm
  claim assess(forest, Stump { ..stump, radius }).verdict is :uncertain
    or assess(forest, Stump { ..stump, radius }).verdict == assess(forest, stump).verdict

  certain_assessments_are_true(forest, stump, Spot.at(stump.center), stump.period.first)
  certain_assessments_are_true(
    forest,
    Stump { ..stump, radius },
    Spot.at(stump.center),
    stump.period.first,
  )
}

// Rule 5, for any choice of the outlines and courses, and for every part of the answer.
pub proof fn reversal_changes_nothing(one: Forest, other: Forest, stump: Stump) {
  require stump.radius <= promised.max_assess_radius_cm, verdict.is_reversal(one, other)
  claim assess(other, stump) == assess(one, stump)

  prove every spot: Spot, day: Int { allows(one, spot, day) == allows(other, spot, day) } by {
    verdict.reversal_allows_the_same(one, other, spot.nearest_on_grid(), day)
  }

  only_the_spots_matter(one, other, stump)
  if assess(one, stump).limit is some(first) and assess(other, stump).limit is some(second) {
    reversal_keeps_feature(one, other, first, second.feature, stump.period)
  }
}

proof fn reversal_keeps_feature(
  one: Forest,
  other: Forest,
  limit: Limit,
  feature: Feature,
  period: Period,
) {
  require verdict.is_reversal(one, other)
  require is_right_feature(one, limit.spot, period, limit.feature)
  require is_right_feature(other, limit.spot, period, feature)
  claim feature == limit.feature

  spot = limit.spot
  verdict.reversal_keeps_depths(one, other, spot.nearest_on_grid())
  prove one.patches.find_where(patch => is_by_patch(spot, patch))
    == other.patches.find_where(patch => is_by_patch(spot, patch))
}

proof fn certain_check_is_true(forest: Forest, stump: Stump, spot: Spot, day: Int) {
  require is_in_circle(spot, stump.center, stump.radius), stump.period.has(day)
  claim if judge(forest, stump).reason.verdict is :permitted { allows(forest, spot, day) }
  claim if judge(forest, stump).reason.verdict is :prohibited { not allows(forest, spot, day) }

  p = spot.nearest_on_grid()
  ground.spot_on_the_way_is_nearer(stump.center, Spot.at(p), spot)
  verdict.certain_verdicts_are_true(forest, stump, p, day)
  if not spot.is_on_grid() {
    prove every permit in forest.permits { permit.outline.depth(stump.center) <= stump.radius } by {
      geometry.limit_is_never_deep(permit.outline, stump.center, stump.radius, p)
    }
  }
}

// Rule 8.
pub proof fn assess_agrees_with_check(forest: Forest, stump: Stump) {
  require stump.radius <= promised.max_assess_radius_cm
  claim judge(forest, stump).reason.verdict is :uncertain
    or judge(forest, stump).reason.verdict == assess(forest, stump).verdict

  checked = judge(forest, stump).reason.verdict
  prove every spot: Spot, day: Int {
    if checked is not :uncertain
        and is_in_circle(spot, stump.center, stump.radius)
        and stump.period.has(day) {
      allows(forest, spot, day) == (checked is :permitted)
    }
  } by {
    certain_check_is_true(forest, stump, spot, day)
  }

  doubt_is_real(forest, stump)
  certain_assessments_are_true(forest, stump, Spot.at(stump.center), stump.period.first)
}

// Rule 9. `protocol.reply_to` claims that it refuses to assess a stump that's this far out.
pub proof fn refusal_agrees_with_check(forest: Forest, stump: Stump) {
  require stump.radius <= promised.max_assess_radius_cm
  claim verdict.is_beyond(forest, stump.center, promised.off_map_distance_cm)
    == (judge(forest, stump).reason is :off_map)
}
