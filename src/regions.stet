// Checks that an outline's lines leave no doubt which ground is inside it.
//
// They divide the ground into regions. Someone who looks at the drawing takes each line between two
// regions to have the inside on just one side. The winding count says the same if the outline runs
// along each such line once, and always has the inside on the same hand.
part of drawing

// How many more times the outline runs along each piece than back along it, in both directions.
fn Drawing.count_laps(self, cut: Set<Edge>) -> Map<Edge, Int> {
  var laps = Map<Edge, Int>()
  laps.reserve(2 * @edges.size)
  for edge in @edges {
    if cut.has(edge) {
      for piece in @pieces_of(edge) { add_lap(edit laps, piece) }
    } else {
      add_lap(edit laps, edge)
    }
  }

  laps
}

fn add_lap(edit laps: Map<Edge, Int>, piece: Edge) {
  laps.get_or_insert(piece, 0) += 1
  laps.get_or_insert(piece.back(), 0) -= 1
}

// Orders the pieces that leave one corner counterclockwise.
fn turns_before(one: Edge, other: Edge) -> Bool {
  if is_rising(one) != is_rising(other) { return is_rising(one) }
  leftward(other.to, one.from, one.to) > 0
}

// Numbers the region to the left of each piece, by walking around that region. `pieces` has each
// piece in both directions. They're all joined up, so a region has only one border.
fn regions_to_left(pieces: [Edge]) -> Map<Edge, Int> {
  var next = Map<Edge, Edge>()
  next.reserve(pieces.size)
  for _, fan in pieces.group_by(piece => piece.from) {
    var around = copy fan
    around.sort_with(turns_before)
    for i, piece in around { next[around[(i + 1) % around.size].back()] = piece }
  }

  var regions = Map<Edge, Int>()
  regions.reserve(pieces.size)
  for region, start in pieces {
    var piece = start
    while not regions.has(piece) {
      regions[piece] = region
      piece = next.get(piece) else panic("each piece is listed in both directions")
    }
  }

  regions
}

// Whether there's some inside, and the borders of each region agree which it is. No two edges may
// cross, and `cut` has those that have a corner between their ends.
fn Drawing.has_clear_inside(self, cut: Set<Edge>) -> Bool {
  // Most outlines never touch themselves, and those have just one inside and one outside.
  if @repeats() == 0 and cut.is_empty() { return true }

  laps = @count_laps(cut)
  regions = regions_to_left(laps.keys())
  var directions = Map<Int, Int>()  // 1 if the outline keeps the region on its left, or else -1
  for piece, count in laps {
    region = regions.get(piece) else panic("each piece has a region")

    // A way in to a hole, or across to an island, has the same region on both sides.
    if regions.get(piece.back()) == region { continue }
    if count is not (1 | -1) or directions.get_or_insert(region, count) != count { return false }
  }

  not directions.is_empty()
}
