// Tiles, which both searches of the ground halve until each is simple: that of `check` inside a
// strip (coverage.stet), and that of `assess` (pieces.stet and ground.stet).
part of geometry

// A rectangle of spots, from its southwest corner to its northeast one.
pub data Tile { low: Point, high: Point } where low.x <= high.x and low.y <= high.y

pub spec fn Tile.has(self, spot: Point) -> Bool {
  @low.x <= spot.x <= @high.x and @low.y <= spot.y <= @high.y
}

pub spec fn Tile.holds(self, other: Tile) -> Bool { @has(other.low) and @has(other.high) }

// It stops at the limits of the grid, since there are no spots beyond them.
pub fn Tile.around(center: Point, radius: Length) -> Tile {
  claim every spot: Point {
    if is_within(spot, center, radius) { result.has(spot) }
  }

  limit = max_coordinate_cm
  Tile {
    low: Point { x: max(center.x - radius, -limit), y: max(center.y - radius, -limit) },
    high: Point { x: min(center.x + radius, limit), y: min(center.y + radius, limit) },
  }
}

pub fn Tile.nearest_to(self, p: Point) -> Point {
  Point { x: p.x.clamp(@low.x, @high.x), y: p.y.clamp(@low.y, @high.y) }
}

fn Tile.farthest_from(self, p: Point) -> Point {
  Point {
    x: if p.x - @low.x > @high.x - p.x { @low.x } else { @high.x },
    y: if p.y - @low.y > @high.y - p.y { @low.y } else { @high.y },
  }
}

// No two of its spots are farther apart than this.
pub fn Tile.span(self) -> Int { (@high.x - @low.x) + (@high.y - @low.y) }

fn Tile.middle(self) -> Point {
  Point { x: @low.x + (@high.x - @low.x) / 2, y: @low.y + (@high.y - @low.y) / 2 }
}

// None of its spots is farther than this from its middle.
fn Tile.half_span(self) -> Int { (@high.x - @middle().x) + (@high.y - @middle().y) }

pub fn Tile.halves(self) -> (Tile, Tile) {
  require @span() > 0
  claim every spot: Point { @has(spot) == (result.0.has(spot) or result.1.has(spot)) }
  claim result.0.span() < @span() and result.1.span() < @span()

  (width, height) = (@high.x - @low.x, @high.y - @low.y)
  (x, y) = (@low.x + width / 2, @low.y + height / 2)
  (high, low) = if width > height {
    (Point { ..@high, x }, Point { ..@low, x: x + 1 })
  } else {
    (Point { ..@high, y }, Point { ..@low, y: y + 1 })
  }

  (Tile { ..self, high }, Tile { ..self, low })
}

// Either one of a strip's edges covers a whole tile, or these are the only ones that may cover any.
type Sifted = covered | nearby(List<Edge>)

// Sorts out the edges of a strip's course by their distance from the tile's middle.
fn Tile.sift(self, edges: [Edge], buffer: Length) -> Sifted {
  claim every spot: Point {
    if @has(spot) {
      is_near_any(spot, edges, buffer) == match result {
        :covered => true
        :nearby(kept) => is_near_any(spot, kept, buffer)
      }
    }
  }

  (middle, half_span) = (@middle(), @half_span())
  proof probe_settles_tile(self, middle, half_span, buffer)
  var nearby = List<Edge>()
  for edge in edges {
    if not edge.is_near(middle, buffer + half_span) { continue }
    if edge.is_near(middle, buffer - half_span) { return :covered }
    nearby.push(edge)
  }

  :nearby(nearby)
}
