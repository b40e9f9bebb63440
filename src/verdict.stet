// Decides whether a stump was cut where and when that was allowed. It first measures each feature
// from the stump's reported position, and then holds the error radius against those depths.

part proofs/choice, proofs/rules

import ./forest { Forest, Period, all_time }
import ./geometry { Depth, Length, Point }
import ./limits { off_map_distance_cm }
import ./proofs/promised

// The tree stood within `radius` of `center`, and was cut on some day of `period`.
pub data Stump { center: Point, radius: Length, period: Period }

pub type Verdict = permitted | prohibited | uncertain

pub table Reason | verdict: Verdict {
  clear          | :permitted
  protected      | :prohibited
  no_permit      | :prohibited
  wrong_dates    | :prohibited
  near_edge      | :uncertain
  partial_dates  | :uncertain
  off_map        | :uncertain
}

pub type Kind = permit | patch | stream

// A feature, measured from the stump.
pub data Reading { kind: Kind, name: Str, depth: Depth }

data PermitReading { reading: Reading, period: Period }

// Only a map with no permits can leave an answer without a deciding feature.
pub data Answer { reason: Reason, feature: Reading? }

// A circle that just touches an edge is neither held nor missed.
fn Reading.holds(self, radius: Length) -> Bool { @depth > radius }

fn Reading.misses(self, radius: Length) -> Bool { @depth < -radius }

spec fn is_held_on(permits: [PermitReading], radius: Int, day: Int) -> Bool {
  any permit in permits { permit.period.has(day) and permit.reading.depth > radius }
}

spec fn is_held_throughout(permits: [PermitReading], radius: Int, period: Period) -> Bool {
  every day in period.first..=period.last { is_held_on(permits, radius, day) }
}

spec fn is_missed_throughout(permits: [PermitReading], radius: Int, period: Period) -> Bool {
  every permit in permits {
    if permit.period.overlaps(period) { permit.reading.depth < -radius }
  }
}

// At the same depth, a permit comes before its renewal, which begins later.
fn PermitReading.outranks(self, rival: PermitReading) -> Bool {
  @reading.depth > rival.reading.depth
    or (@reading.depth == rival.reading.depth and @period.first < rival.period.first)
}

// Of the permits in force on some day of `period`, the one that the stump is deepest in or nearest.
fn best_permit(permits: [PermitReading], period: Period) -> PermitReading? {
  claim if result is some(best) { permits.has(best) and best.period.overlaps(period) }
  claim every permit in permits {
    if permit.period.overlaps(period) {
      result is some(best) and best.reading.depth >= permit.reading.depth
    }
  }

  claim if result is some(best) {
    is_top_permit(permits, period.first, period.last, best.reading)
  }

  var best: PermitReading? = none
  spec var chosen = 0
  for i, permit in permits {
    // `best` is the permit at `chosen`, and it comes before all the others so far.
    invariant match best {
      some(found) => 0 <= chosen < i
        and permits[chosen] == found
        and found.period.overlaps(period)
        and every j in 0..i {
          if permits[j].period.overlaps(period) { is_named_before(permits, chosen, j) }
        }
      none => every j in 0..i { not permits[j].period.overlaps(period) }
    }

    if not permit.period.overlaps(period) { continue }
    if best is some(rival) and not permit.outranks(rival) { continue }
    best = permit
    spec chosen = i
  }

  best
}

// The best permit on the period's worst day, or none if some day has no permit in force at all.
fn weakest_cover(permits: [PermitReading], period: Period) -> Reading? {
  claim if result is some(cover) {
    any permit in permits { permit.reading == cover }
  }

  claim every radius: Length {
    is_held_throughout(permits, radius, period) == (result is some(cover) and cover.depth > radius)
  }

  claim every radius: Length {
    is_reached_throughout(permits, radius, period)
      == (result is some(cover) and cover.depth >= -radius)
  }

  claim if result is some(cover) { is_weakest_cover(permits, period, cover) }

  var cover = try best_permit(permits, Period { first: period.first, last: period.first })
  var weakest = cover.reading
  spec var worst = period.first

  // No day can be worse than `cover` while that's in force, so skip to the day after it ends.
  while cover.period.last < period.last {
    // Every day so far has a permit as deep as `weakest`, and one of them has none deeper.
    invariant every day in period.first..=cover.period.last {
      is_held_on(permits, weakest.depth - 1, day)
    }

    invariant any day in period.first..=period.last { not is_held_on(permits, weakest.depth, day) }

    // That day is `worst`, and it's the first such day, which settles a tie.
    invariant period.first <= worst <= period.last and is_top_permit(permits, worst, worst, weakest)

    // Each day before it has a deeper permit.
    invariant every day in period.first..worst { is_held_on(permits, weakest.depth, day) }

    day = cover.period.last + 1
    cover = try best_permit(permits, Period { first: day, last: day })
    if cover.reading.depth < weakest.depth {
      weakest = cover.reading
      spec worst = day
    }
  }

  weakest
}

// Explains a circle that no permit reached during the period. `best` is the nearest that was in
// force.
fn without_permit(permits: [PermitReading], best: Reading?, radius: Length) -> Answer {
  nearest = best_permit(permits, all_time)?.reading
  if nearest is some(reading) and not reading.misses(radius) {
    return Answer { reason: :wrong_dates, feature: reading }
  }

  Answer { reason: :no_permit, feature: best else nearest }
}

fn decide_by_permits(permits: [PermitReading], radius: Length, period: Period) -> Answer {
  claim (result.reason.verdict is :permitted) == is_held_throughout(permits, radius, period)
  claim (result.reason.verdict is :prohibited) == is_missed_throughout(permits, radius, period)
  claim result.reason == reason_by_permits(permits, radius, period)
  claim match result.feature {
    some(reading) => is_right_permit(permits, period, result.reason, reading)
    none => permits.is_empty()
  }

  best = best_permit(permits, period)?.reading
  if not (best is some(reading) and not reading.misses(radius)) {
    return without_permit(permits, best, radius)
  }

  match weakest_cover(permits, period) {
    some(cover) if cover.holds(radius) => Answer { reason: :clear, feature: cover }
    some(cover) if not cover.misses(radius) => Answer { reason: :near_edge, feature: cover }
    else => Answer { reason: :partial_dates, feature: best }
  }
}

// Names the nearest feature, if the position is off the map. It takes no radius, or else a larger
// one could turn this doubt into an accusation (rule 4 in NOTES.md).
fn off_map_answer(permits: [PermitReading], nearest_area: Reading?) -> Answer? {
  nearest = match best_permit(permits, all_time)?.reading {
    some(permit) if not (nearest_area is some(area) and area.depth >= permit.depth) => permit
    else => try nearest_area
  }

  if nearest.misses(off_map_distance_cm) {
    Answer { reason: :off_map, feature: nearest }
  } else {
    none
  }
}

fn decide(permits: [PermitReading], areas: [Reading], radius: Length, period: Period) -> Answer {
  claim is_right_answer(permits, areas, radius, period, result)

  protection = areas.max_by(area => area.depth)
  if protection is some(area) and area.holds(radius) {
    return Answer { reason: :protected, feature: area }
  }

  by_permits = decide_by_permits(permits, radius, period)
  if by_permits.reason.verdict is :prohibited {
    return off_map_answer(permits, protection) else by_permits
  }

  area = protection else return by_permits
  if not area.misses(radius) { return Answer { reason: :near_edge, feature: area } }

  // A permitted stump is decided by the edge that a larger circle would reach first.
  if by_permits.reason is :clear
      and by_permits.feature is some(cover)
      and -area.depth <= cover.depth {
    return Answer { reason: :clear, feature: area }
  }

  by_permits
}

spec fn Reading.is_of(self, kind: Kind, name: Str, depth: Int) -> Bool {
  @kind == kind and @name == name and @depth == depth
}

fn measure_permits(forest: Forest, center: Point) -> List<PermitReading> {
  claim result.size == forest.permits.size
  claim every i, permit in forest.permits {
    result[i].period == permit.period
      and result[i].reading.is_of(:permit, permit.name, permit.outline.depth(center))
  }

  forest.permits.map(permit => PermitReading {
    reading: Reading { kind: :permit, name: permit.name, depth: permit.outline.depth(center) },
    period: permit.period,
  })
}

fn measure_protected(forest: Forest, center: Point) -> List<Reading> {
  claim result.size == forest.patches.size + forest.streams.size
  claim every i, patch in forest.patches {
    result[i].is_of(:patch, patch.name, patch.outline.depth(center))
  }

  claim every i, stream in forest.streams {
    result[forest.patches.size + i].is_of(:stream, stream.name, stream.strip.depth(center))
  }

  patches = forest.patches.map(patch => Reading {
    kind: :patch,
    name: patch.name,
    depth: patch.outline.depth(center),
  })

  streams = forest.streams.map(stream => Reading {
    kind: :stream,
    name: stream.name,
    depth: stream.strip.depth(center),
  })

  patches + streams
}

// Each day has a permit that holds the circle, and the circle reaches no patch or strip.
pub spec fn is_clear(forest: Forest, stump: Stump) -> Bool {
  Stump { center, radius, period } = stump
  (every day in period.first..=period.last {
    any permit in forest.permits {
      permit.period.has(day) and permit.outline.depth(center) > radius
    }
  })
    and (every patch in forest.patches { patch.outline.depth(center) < -radius })
    and (every stream in forest.streams { stream.strip.depth(center) < -radius })
}

// A patch or a strip holds the circle, or else it reaches no permit that was in force in the
// period.
pub spec fn is_barred(forest: Forest, stump: Stump) -> Bool {
  Stump { center, radius, period } = stump
  (any patch in forest.patches { patch.outline.depth(center) > radius })
    or (any stream in forest.streams { stream.strip.depth(center) > radius })
    or (every permit in forest.permits {
      if permit.period.overlaps(period) { permit.outline.depth(center) < -radius }
    })
}

// The map has features, and the center is outside each of them by more than `distance`.
pub spec fn is_beyond(forest: Forest, center: Point, distance: Int) -> Bool {
  forest.permits.size + forest.patches.size + forest.streams.size > 0
    and (every permit in forest.permits { permit.outline.depth(center) < -distance })
    and (every patch in forest.patches { patch.outline.depth(center) < -distance })
    and (every stream in forest.streams { stream.strip.depth(center) < -distance })
}

// The map has a feature of this kind and name, and this is the stump's depth in it.
pub spec fn is_true_reading(forest: Forest, center: Point, reading: Reading) -> Bool {
  match reading.kind {
    :permit => any permit in forest.permits {
      permit.name == reading.name and permit.outline.depth(center) == reading.depth
    }
    :patch => any patch in forest.patches {
      patch.name == reading.name and patch.outline.depth(center) == reading.depth
    }
    :stream => any stream in forest.streams {
      stream.name == reading.name and stream.strip.depth(center) == reading.depth
    }
  }
}

pub fn judge(forest: Forest, stump: Stump) -> Answer {
  spec is_far = is_beyond(forest, stump.center, promised.off_map_distance_cm)
  claim (result.reason.verdict is :permitted) == is_clear(forest, stump)
  claim (result.reason.verdict is :prohibited) == (is_barred(forest, stump) and not is_far)
  claim (result.reason is :off_map) == (is_barred(forest, stump) and is_far)
  claim match result.feature {
    some(reading) => is_true_reading(forest, stump.center, reading)
    none => forest.permits.is_empty()
  }

  claim is_right_answer(
    measure_permits(forest, stump.center),
    measure_protected(forest, stump.center),
    stump.radius,
    stump.period,
    result,
  )

  areas = measure_protected(forest, stump.center)
  decide(measure_permits(forest, stump.center), areas, stump.radius, stump.period)
}

// Unlike `judge`, it stops at the first feature that's near enough.
pub fn is_off_map(forest: Forest, center: Point) -> Bool {
  claim result == is_beyond(forest, center, promised.off_map_distance_cm)

  Forest { permits, patches, streams } = forest
  not (permits.is_empty() and patches.is_empty() and streams.is_empty())
    and permits.all(permit => permit.outline.depth(center) < -off_map_distance_cm)
    and patches.all(patch => patch.outline.depth(center) < -off_map_distance_cm)
    and streams.all(stream => stream.strip.is_beyond(center, off_map_distance_cm))
}
