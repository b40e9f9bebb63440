// Finds an outline that lists closed rings in turn, as GeoJSON does. The lines from each ring to
// the next would then draw one more ring, which nobody meant.
//
// A closed ring is three or more different points, and then the first again. The points are read as
// a loop, so a ring may run past the end of their list and on from its start.

import ./geometry { Outline, Point }

// For each point, the size of the closed ring that begins there, if one does.
fn ring_sizes(points: [Point]) -> List<Size?> {
  claim result.size == points.size

  var sizes = List<Size?>.filled(points.size, none), last_seen = Map<Point, Int>()
  var different_from = 0  // No point from here to `end` is listed twice.

  // It goes around twice, to reach the end of a ring that runs past the end of the list.
  for end in 0..2 * points.size {
    // A ring can end only at a point that's been seen, and it starts where that was last seen.
    seen_at = last_seen.put(points[end % points.size], end)
    start = seen_at else continue
    if start >= points.size { break }
    if start < different_from { continue }
    if end - start >= 3 { sizes[start] = end - start + 1 }
    different_from = start + 1
  }

  sizes
}

// Whether the loop is nothing but closed rings, and some line from one to the next isn't traced out
// and back. With two rings there's no such line. No point in `points` is repeated at once.
pub fn are_in_turn(points: [Point]) -> Bool {
  var sizes = ring_sizes(points)
  for start in 0..points.size {
    // No two rings end at the same place, so each need only be followed once.
    var firsts = List<Point>(), at = start
    while at < start + points.size and sizes[at % points.size].take() is some(size) {
      firsts.push(points[at % points.size])
      at += size
    }

    if at == start + points.size and firsts.size >= 3 and not Outline(firsts).border().is_empty() {
      return true
    }
  }

  false
}
