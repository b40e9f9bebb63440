// Checks that an outline is drawn so that there's no doubt which ground it encloses.

import ./geometry { Point, leftward }

data Edge { from: Point, to: Point }

fn Edge.west(self) -> Int { min(@from.x, @to.x) }

fn Edge.east(self) -> Int { max(@from.x, @to.x) }

// Whether the ends of `other` are on opposite sides of this edge's line, with neither on it.
fn Edge.splits(self, other: Edge) -> Bool {
  leftward(other.from, @from, @to).sign() * leftward(other.to, @from, @to).sign() < 0
}

// Edges that only touch don't cross, so an outline may go in to a hole and come back the same way.
pub fn crosses_itself(corners: [Point]) -> Bool {
  count = corners.size
  var edges = List.filled_by(count, i => Edge { from: corners[i], to: corners[(i + 1) % count] })
  edges.sort_by_int(edge => edge.west())
  for i, edge in edges {
    for other in edges[i + 1..] {
      if other.west() >= edge.east() { break }
      if edge.splits(other) and other.splits(edge) { return true }
    }
  }

  false
}
