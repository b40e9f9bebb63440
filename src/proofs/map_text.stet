// What a map file says, as terms for the claims on `parse`.
part of map_file

// It doesn't call `Number.centimeters`, so that a slip there can't change both.
spec fn centimeters_in(number: Number) -> Int {
  match number {
    :bare(meters) => meters.units
    :quoted(quoted) => quoted.meters.units
  }
}

spec fn are_same_points(positions: [Position], points: [Point]) -> Bool {
  points.size == positions.size and every i, position in positions {
    points[i].x == centimeters_in(position[0]) and points[i].y == centimeters_in(position[1])
  }
}

spec fn PermitEntry.describes(self, permit: Permit) -> Bool {
  permit.name == @name
    and permit.period.first == time.epoch_day(@first_day)
    and permit.period.last == time.epoch_day(@last_day)
    and are_same_points(@outline, permit.outline.corners)
}

spec fn PatchEntry.describes(self, patch: Patch) -> Bool {
  patch.name == @name and are_same_points(@outline, patch.outline.corners)
}

spec fn StreamEntry.describes(self, stream: Stream) -> Bool {
  stream.name == @name
    and stream.strip.buffer == centimeters_in(@buffer)
    and are_same_points(@course, stream.strip.course)
}

// The forest has the file's features, in the file's order, and no others.
spec fn MapFile.describes(self, forest: Forest) -> Bool {
  forest.permits.size == @permits.size
    and forest.patches.size == @patches.size
    and forest.streams.size == @streams.size
    and (every i, entry in @permits { entry.describes(forest.permits[i]) })
    and (every i, entry in @patches { entry.describes(forest.patches[i]) })
    and (every i, entry in @streams { entry.describes(forest.streams[i]) })
}
