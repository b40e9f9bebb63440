// What an assessment has to say, by README.md. It's all in terms of single spots and days, and
// works out its own distances, so that a slip in the code's can't change both.
part of assessment

spec fn squared_gap(spot: Spot, center: Point) -> Int {
  (spot.x - center.x) * (spot.x - center.x) + (spot.y - center.y) * (spot.y - center.y)
}

spec fn is_in_circle(spot: Spot, center: Point, radius: Int) -> Bool {
  squared_gap(spot, center) <= radius * radius
}

spec fn comes_before(one: Spot, other: Spot, center: Point) -> Bool {
  (gap, other_gap) = (squared_gap(one, center), squared_gap(other, center))
  if gap != other_gap { return gap < other_gap }
  if one.x != other.x { one.x < other.x } else { one.y < other.y }
}

spec fn verdict_on(forest: Forest, center: Point, radius: Int, day: Int) -> Verdict {
  opaque

  if every spot: Spot {
    if is_in_circle(spot, center, radius) { allows(forest, spot, day) }
  } {
    return :permitted
  }

  if any spot: Spot {
    is_in_circle(spot, center, radius) and allows(forest, spot, day)
  } {
    :uncertain
  } else {
    :prohibited
  }
}

spec fn is_always(
  forest: Forest,
  center: Point,
  radius: Int,
  period: Period,
  verdict: Verdict,
) -> Bool {
  every day in period.first..=period.last { verdict_on(forest, center, radius, day) == verdict }
}

spec fn right_verdict(forest: Forest, center: Point, radius: Int, period: Period) -> Verdict {
  opaque

  if is_always(forest, center, radius, period, :permitted) { return :permitted }
  if is_always(forest, center, radius, period, :prohibited) { :prohibited } else { :uncertain }
}

spec fn is_largest_certain(forest: Forest, center: Point, most: Int, period: Period) -> Bool {
  most <= promised.max_assess_radius_cm and every radius in 0..=promised.max_assess_radius_cm {
    (radius <= most) == (right_verdict(forest, center, radius, period) is not :uncertain)
  }
}

// They follow each other from `first` to just before `end`, and each has a new verdict.
spec fn are_runs(runs: [Run], first: Int, end: Int) -> Bool {
  last = runs.last() else return first == end
  runs[0].period.first == first
    and last.period.last + 1 == end
    and (every run in runs { first <= run.period.first and run.period.last < end })
    and every i in 1..runs.size {
      runs[i].period.first == runs[i - 1].period.last + 1 and runs[i].verdict != runs[i - 1].verdict
    }
}

spec fn are_right_runs(forest: Forest, stump: Stump, runs: [Run]) -> Bool {
  are_runs(runs, stump.period.first, stump.period.last + 1) and every run in runs {
    is_always(forest, stump.center, stump.radius, run.period, run.verdict)
  }
}

spec fn standing(forest: Forest, spot: Spot, period: Period) -> Standing {
  if every day in period.first..=period.last { allows(forest, spot, day) } { return :allowed }
  if any day in period.first..=period.last { allows(forest, spot, day) } { :mixed } else { :barred }
}

spec fn differs(forest: Forest, spot: Spot, center: Point, period: Period) -> Bool {
  opaque

  standing(forest, spot, period) != standing(forest, Spot.at(center), period)
}

spec fn is_nearest_to_differ(forest: Forest, spot: Spot, center: Point, period: Period) -> Bool {
  differs(forest, spot, center, period) and every other: Spot {
    if comes_before(other, spot, center) { not differs(forest, other, center, period) }
  }
}

// `depth` is measured from the spot, or if that's off the grid, from the one next to it.
spec fn is_close(depth: Int, spot: Spot) -> Bool {
  if spot.is_on_grid() { -1 <= depth <= 1 } else { depth == 0 }
}

spec fn is_by_patch(spot: Spot, patch: Patch) -> Bool {
  is_close(patch.outline.depth(spot.nearest_on_grid()), spot)
}

spec fn is_by_stream(spot: Spot, stream: Stream) -> Bool {
  is_close(stream.strip.depth(spot.nearest_on_grid()), spot)
}

spec fn is_by_permit(spot: Spot, permit: Permit, period: Period) -> Bool {
  permit.period.overlaps(period) and is_close(permit.outline.depth(spot.nearest_on_grid()), spot)
}

spec fn is_by_feature(forest: Forest, spot: Spot, period: Period) -> Bool {
  (any patch in forest.patches { is_by_patch(spot, patch) })
    or (any stream in forest.streams { is_by_stream(spot, stream) })
    or (any permit in forest.permits { is_by_permit(spot, permit, period) })
}

// Of the first `count` permits, the one at `i` is by the spot, and comes before any other that is.
spec fn is_earliest(permits: [Permit], i: Int, count: Int, spot: Spot, period: Period) -> Bool {
  0 <= i < count <= permits.size
    and is_by_permit(spot, permits[i], period)
    and every j in 0..count {
      if is_by_permit(spot, permits[j], period) {
        (permits[i].period.first, i) <= (permits[j].period.first, j)
      }
    }
}

spec fn is_right_feature(forest: Forest, spot: Spot, period: Period, feature: Feature) -> Bool {
  opaque

  if forest.patches.find_where(patch => is_by_patch(spot, patch)) is some(i) {
    return feature.kind is :patch and feature.name == forest.patches[i].name
  }

  if forest.streams.find_where(stream => is_by_stream(spot, stream)) is some(i) {
    return feature.kind is :stream and feature.name == forest.streams[i].name
  }

  feature.kind is :permit and any i, permit in forest.permits {
    feature.name == permit.name
      and is_earliest(forest.permits, i, forest.permits.size, spot, period)
  }
}
