// The rules in NOTES.md, as claims about `judge`.
part of verdict

// Whether the map let a tree be cut at this exact spot on this day. It takes no depth or radius.
pub spec fn is_allowed(forest: Forest, spot: Point, day: Int) -> Bool {
  (any permit in forest.permits { permit.period.has(day) and permit.outline.has(spot) })
    and (every patch in forest.patches { not patch.outline.has(spot) })
    and (every stream in forest.streams { not stream.strip.has(spot) })
}

// Rules 1 and 2, and the harm that rule 3 prevents: a certain verdict is true wherever in the
// circle the tree stood, and whenever in the period it was cut.
pub proof fn certain_verdicts_are_true(forest: Forest, stump: Stump, spot: Point, day: Int) {
  require geometry.is_within(spot, stump.center, stump.radius), stump.period.has(day)
  claim if judge(forest, stump).reason.verdict is :permitted { is_allowed(forest, spot, day) }
  claim if judge(forest, stump).reason.verdict is :prohibited { not is_allowed(forest, spot, day) }

  depths_settle_circle(forest, stump.center, stump.radius, spot)
}

proof fn depths_settle_circle(forest: Forest, center: Point, radius: Length, spot: Point) {
  require geometry.is_within(spot, center, radius)
  claim every permit in forest.permits {
    settles(permit.outline.depth(center), radius, permit.outline.has(spot))
  } by {
    geometry.outline_depth_settles_circle(permit.outline, center, radius, spot)
  }

  claim every patch in forest.patches {
    settles(patch.outline.depth(center), radius, patch.outline.has(spot))
  } by {
    geometry.outline_depth_settles_circle(patch.outline, center, radius, spot)
  }

  claim every stream in forest.streams {
    settles(stream.strip.depth(center), radius, stream.strip.has(spot))
  } by {
    geometry.strip_depth_settles_circle(stream.strip, center, radius, spot)
  }
}

spec fn settles(depth: Int, radius: Int, is_inside: Bool) -> Bool {
  if is_inside { depth >= -radius } else { depth <= radius }
}

// Rule 3, for a strip that covers the circle with room to spare, however its stream bends.
pub proof fn strip_overrides_permits(forest: Forest, stump: Stump, wider: Length) {
  require wider > stump.radius
  require any stream in forest.streams { stream.strip.has_circle(stump.center, wider) }
  claim judge(forest, stump).reason is :protected
}

// Rule 4. Nor does a larger radius turn one certain verdict into the other.
pub proof fn larger_radius_adds_only_doubt(forest: Forest, stump: Stump, radius: Length) {
  require radius >= stump.radius
  claim judge(forest, Stump { ..stump, radius }).reason.verdict is :uncertain
    or judge(forest, Stump { ..stump, radius }).reason.verdict
      == judge(forest, stump).reason.verdict
}

spec fn is_same_either_way(one: [Point], other: [Point]) -> Bool {
  other == one or other == one.reversed()
}

// They differ only in the direction of some outlines and courses.
pub spec fn is_reversal(one: Forest, other: Forest) -> Bool {
  other.permits.size == one.permits.size
    and other.patches.size == one.patches.size
    and other.streams.size == one.streams.size
    and (every i, permit in one.permits {
      other.permits[i].name == permit.name
        and other.permits[i].period == permit.period
        and is_same_either_way(permit.outline.corners, other.permits[i].outline.corners)
    })
    and (every i, patch in one.patches {
      other.patches[i].name == patch.name
        and is_same_either_way(patch.outline.corners, other.patches[i].outline.corners)
    })
    and (every i, stream in one.streams {
      other.streams[i].name == stream.name
        and other.streams[i].strip.buffer == stream.strip.buffer
        and is_same_either_way(stream.strip.course, other.streams[i].strip.course)
    })
}

pub proof fn reversal_keeps_depths(one: Forest, other: Forest, center: Point) {
  require is_reversal(one, other)
  claim every i, permit in one.permits {
    other.permits[i].outline.depth(center) == permit.outline.depth(center)
  } by {
    geometry.reversal_keeps_outline_depth(permit.outline, other.permits[i].outline, center)
  }

  claim every i, patch in one.patches {
    other.patches[i].outline.depth(center) == patch.outline.depth(center)
  } by {
    geometry.reversal_keeps_outline_depth(patch.outline, other.patches[i].outline, center)
  }

  claim every i, stream in one.streams {
    other.streams[i].strip.depth(center) == stream.strip.depth(center)
  } by {
    if other.streams[i].strip != stream.strip {
      geometry.reversal_keeps_strip_depth(stream.strip, other.streams[i].strip, center)
    }
  }
}

// A shape has a spot exactly when the spot's depth isn't negative.
proof fn depths_say_what_is_allowed(forest: Forest, spot: Point) {
  claim every permit in forest.permits {
    permit.outline.has(spot) == (permit.outline.depth(spot) >= 0)
  }

  claim every patch in forest.patches {
    patch.outline.has(spot) == (patch.outline.depth(spot) >= 0)
  }

  claim every stream in forest.streams {
    stream.strip.has(spot) == (stream.strip.depth(spot) >= 0)
  } by {
    geometry.strip_depth_settles_circle(stream.strip, spot, 0, spot)
  }
}

pub proof fn reversal_allows_the_same(one: Forest, other: Forest, spot: Point, day: Int) {
  require is_reversal(one, other)
  claim is_allowed(other, spot, day) == is_allowed(one, spot, day)

  reversal_keeps_depths(one, other, spot)
  depths_say_what_is_allowed(one, spot)
  depths_say_what_is_allowed(other, spot)
}

// Rule 5, for any choice of the outlines and courses, and for every part of the answer.
pub proof fn reversal_changes_nothing(one: Forest, other: Forest, stump: Stump) {
  require is_reversal(one, other)
  claim judge(other, stump) == judge(one, stump)

  center = stump.center
  reversal_keeps_depths(one, other, center)
  prove measure_permits(other, center) == measure_permits(one, center)
  prove measure_protected(other, center) == measure_protected(one, center)
}

// Rule 9. The reason can be another only if the circle comes within 100 km of a feature.
pub proof fn nobody_is_accused_off_the_map(forest: Forest, stump: Stump) {
  require is_beyond(forest, stump.center, promised.off_map_distance_cm)
  claim judge(forest, stump).reason.verdict is :uncertain
  claim if is_beyond(forest, stump.center, promised.off_map_distance_cm + stump.radius) {
    judge(forest, stump).reason is :off_map
  }
}

spec fn is_mapped(forest: Forest, spot: Point) -> Bool {
  (any permit in forest.permits { permit.outline.has(spot) })
    or (any patch in forest.patches { patch.outline.has(spot) })
    or (any stream in forest.streams { stream.strip.has(spot) })
}

// The other half of rule 9: off_map never lets off a stump with mapped ground within 100 km.
pub proof fn mapped_ground_gets_a_verdict(forest: Forest, stump: Stump, spot: Point) {
  require geometry.is_within(spot, stump.center, promised.off_map_distance_cm),
    is_mapped(forest, spot)
  claim judge(forest, stump).reason is not :off_map

  depths_settle_circle(forest, stump.center, promised.off_map_distance_cm, spot)
}
