// Finds the largest circle that a strip covers. Inside a bend, several edges of the course may
// cover it between them, so the circle is cut into tiles until each has one edge that covers it.
part of geometry

// A rectangle of spots, from its southwest corner to its northeast one.
pub data Tile { low: Point, high: Point } where low.x <= high.x and low.y <= high.y

pub spec fn Tile.has(self, spot: Point) -> Bool {
  @low.x <= spot.x <= @high.x and @low.y <= spot.y <= @high.y
}

pub spec fn Tile.holds(self, other: Tile) -> Bool { @has(other.low) and @has(other.high) }

// It stops at the limits of the grid, since there are no spots beyond them.
pub fn Tile.around(center: Point, radius: Length) -> Tile {
  claim every spot: Point {
    if is_within(spot, center, radius) { result.has(spot) }
  }

  limit = max_coordinate
  Tile {
    low: Point { x: max(center.x - radius, -limit), y: max(center.y - radius, -limit) },
    high: Point { x: min(center.x + radius, limit), y: min(center.y + radius, limit) },
  }
}

pub fn Tile.nearest_to(self, p: Point) -> Point {
  Point { x: p.x.clamp(@low.x, @high.x), y: p.y.clamp(@low.y, @high.y) }
}

// No two of its spots are farther apart than this.
pub fn Tile.span(self) -> Int { (@high.x - @low.x) + (@high.y - @low.y) }

pub fn Tile.halves(self) -> (Tile, Tile) {
  require @span() > 0
  claim every spot: Point { @has(spot) == (result.0.has(spot) or result.1.has(spot)) }
  claim result.0.span() < @span() and result.1.span() < @span()

  (width, height) = (@high.x - @low.x, @high.y - @low.y)
  (x, y) = (@low.x + width / 2, @low.y + height / 2)
  (high, low) = if width > height {
    (Point { ..@high, x }, Point { ..@low, x: x + 1 })
  } else {
    (Point { ..@high, y }, Point { ..@low, y: y + 1 })
  }

  (Tile { ..self, high }, Tile { ..self, low })
}

fn Edge.is_near(self, p: Point, distance: Int) -> Bool {
  claim result == is_near_edge(p, @from, @to, distance)

  if distance < 0 { return false }
  proof edge_distance_is_exact(p, @from, @to, distance)
  squared_distance_to_edge(p, @from, @to) <= i128(distance) * distance
}

spec fn is_near_any(p: Point, edges: [Edge], distance: Int) -> Bool {
  any edge in edges { is_near_edge(p, edge.from, edge.to, distance) }
}

// Whether the part of the circle that's in this tile is all within `buffer` of the edges.
fn Tile.is_covered(self, center: Point, radius: Length, edges: [Edge], buffer: Length) -> Bool {
  claim result == every spot: Point {
    if @has(spot) and is_within(spot, center, radius) { is_near_any(spot, edges, buffer) }
  }

  decreases @span()

  probe = @nearest_to(center)
  proof probe_is_nearest(self, center, radius)
  if squared_length(center, probe) > radius * radius { return true }

  proof probe_settles_tile(self, probe, @span(), buffer)
  nearby = edges.filter(edge => edge.is_near(probe, buffer + @span()))
  prove @has(probe) and is_within(probe, center, radius)

  // The edges that were dropped cover none of the tile.
  prove every spot: Point {
    if @has(spot) {
      is_near_any(spot, nearby, buffer) == is_near_any(spot, edges, buffer)
    }
  }

  if not nearby.any(edge => edge.is_near(probe, buffer)) { return false }
  if nearby.any(edge => edge.is_near(probe, buffer - @span())) { return true }

  (one, other) = @halves()

  // allow(deep-input): each side of a tile can be halved at most 31 times.
  one.is_covered(center, radius, nearby, buffer)
    and other.is_covered(center, radius, nearby, buffer)
}

fn Strip.edges(self) -> List<Edge> {
  List.filled_by(@course.size - 1, i => Edge { from: @course[i], to: @course[i + 1] })
}

fn Strip.covers(self, center: Point, radius: Length) -> Bool {
  claim result == @has_circle(center, radius)

  Tile.around(center, radius).is_covered(center, radius, @edges(), @buffer)
}

fn Strip.largest_circle(self, center: Point, at_least: Length) -> Length {
  proved require @has_circle(center, at_least)
  claim every radius: Length { (radius <= result) == @has_circle(center, radius) }

  var covered: Length = at_least, too_large: Int = max_coordinate + 1
  while covered + 1 < too_large {
    // The answer is always between these two.
    invariant @has_circle(center, covered)
      and (too_large > max_coordinate or not @has_circle(center, too_large))

    // The answer is usually `at_least`, so the steps start small and double.
    radius = covered + min(covered - at_least + 1, (too_large - covered) / 2)
    if @covers(center, radius) { covered = radius } else { too_large = radius }
  }

  covered
}
