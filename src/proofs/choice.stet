// Which reason and which feature an answer has to give, by README.md's table and NOTES.md's ties.
// `areas` is the patches and then the streams, and each list is in the map's order.
part of verdict

spec fn is_reached_on(permits: [PermitReading], radius: Int, day: Int) -> Bool {
  any permit in permits { permit.period.has(day) and permit.reading.depth >= -radius }
}

spec fn is_reached_throughout(permits: [PermitReading], radius: Int, period: Period) -> Bool {
  every day in period.first..=period.last { is_reached_on(permits, radius, day) }
}

// The reason that the permits would give if there were no patches or streams.
spec fn reason_by_permits(permits: [PermitReading], radius: Int, period: Period) -> Reason {
  if every permit in permits { permit.reading.depth < -radius } { return :no_permit }
  if is_missed_throughout(permits, radius, period) { return :wrong_dates }
  if is_held_throughout(permits, radius, period) { return :clear }
  if is_reached_throughout(permits, radius, period) { :near_edge } else { :partial_dates }
}

spec fn is_over_100_km_from_all(permits: [PermitReading], areas: [Reading]) -> Bool {
  permits.size + areas.size > 0
    and (every permit in permits { permit.reading.depth < -promised.off_map_distance_cm })
    and (every area in areas { area.depth < -promised.off_map_distance_cm })
}

spec fn right_reason(
  permits: [PermitReading],
  areas: [Reading],
  radius: Int,
  period: Period,
) -> Reason {
  if any area in areas { area.depth > radius } { return :protected }
  if is_over_100_km_from_all(permits, areas) and is_missed_throughout(permits, radius, period) {
    return :off_map
  }

  if not is_missed_throughout(permits, radius, period)
      and any area in areas { area.depth >= -radius } {
    return :near_edge
  }

  reason_by_permits(permits, radius, period)
}

// The deeper permit comes first, then the one that begins first, and then the map's first.
spec fn is_named_before(permits: [PermitReading], i: Int, j: Int) -> Bool {
  if not (0 <= i < permits.size and 0 <= j < permits.size) { return false }
  (one, other) = (permits[i], permits[j])
  if one.reading.depth != other.reading.depth { return one.reading.depth > other.reading.depth }
  if one.period.first != other.period.first { return one.period.first < other.period.first }
  i <= j
}

// It comes first of the permits that were in force on some day from `first` to `last`.
spec fn is_top_permit(permits: [PermitReading], first: Int, last: Int, reading: Reading) -> Bool {
  any i, permit in permits {
    permit.reading == reading
      and permit.period.first <= last
      and first <= permit.period.last
      and every j, other in permits {
        if other.period.first <= last and first <= other.period.last {
          is_named_before(permits, i, j)
        }
      }
  }
}

// It comes first of all the permits, whatever their dates.
spec fn is_nearest_permit(permits: [PermitReading], reading: Reading) -> Bool {
  any i, permit in permits {
    permit.reading == reading and every j in 0..permits.size { is_named_before(permits, i, j) }
  }
}

// It's the top permit on some day. Each earlier day has a deeper one, and each later day one that's
// as deep.
spec fn is_weakest_cover(permits: [PermitReading], period: Period, reading: Reading) -> Bool {
  is_held_throughout(permits, reading.depth - 1, period)
    and any worst in period.first..=period.last {
      is_top_permit(permits, worst, worst, reading)
        and every day in period.first..worst { is_held_on(permits, reading.depth, day) }
    }
}

// It's the first of the deepest.
spec fn is_top_area(areas: [Reading], reading: Reading) -> Bool {
  any i, area in areas {
    area == reading and every j, other in areas {
      other.depth < area.depth or (other.depth == area.depth and i <= j)
    }
  }
}

spec fn is_right_permit(
  permits: [PermitReading],
  period: Period,
  reason: Reason,
  reading: Reading,
) -> Bool {
  match reason {
    :clear | :near_edge => is_weakest_cover(permits, period, reading)
    :partial_dates => is_top_permit(permits, period.first, period.last, reading)
    :wrong_dates | :off_map => is_nearest_permit(permits, reading)
    :no_permit => if any permit in permits { permit.period.overlaps(period) } {
      is_top_permit(permits, period.first, period.last, reading)
    } else {
      is_nearest_permit(permits, reading)
    }
    :protected => false
  }
}

// Whether it's a patch or a stream that has to be named, and not a permit.
spec fn is_area_decisive(
  permits: [PermitReading],
  areas: [Reading],
  radius: Int,
  period: Period,
) -> Bool {
  match right_reason(permits, areas, radius, period) {
    :protected => true
    :near_edge => any area in areas { area.depth >= -radius }
    :off_map => any area in areas {
      every permit in permits { permit.reading.depth <= area.depth }
    }

    // The permits would still hold a circle that stopped just short of the area.
    :clear => any area in areas { is_held_throughout(permits, -area.depth - 1, period) }
    :no_permit | :wrong_dates | :partial_dates => false
  }
}

spec fn is_right_answer(
  permits: [PermitReading],
  areas: [Reading],
  radius: Int,
  period: Period,
  answer: Answer,
) -> Bool {
  answer.reason == right_reason(permits, areas, radius, period) and match answer.feature {
    some(reading) => if is_area_decisive(permits, areas, radius, period) {
      is_top_area(areas, reading)
    } else {
      is_right_permit(permits, period, answer.reason, reading)
    }
    none => answer.reason is :no_permit and permits.is_empty()
  }
}
