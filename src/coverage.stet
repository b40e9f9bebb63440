// Finds the largest circle that a strip covers. Inside a bend, several edges of the course may
// cover it between them, so the circle is cut into tiles until each has one edge that covers it.
// Where two arms of the strip just meet, that would go on down to single spots, so a small tile is
// read row by row instead.
part of geometry

fn Edge.squared_distance(self, p: Point) -> Int { squared_distance_to_edge(p, @from, @to) }

// How far east of `start` the edge covers its row, up to `limit`. What it covers has no break.
fn Edge.covers_up_to(self, start: Point, limit: Coordinate, buffer: Length) -> Coordinate {
  proved require start.x <= limit and is_near_edge(start, @from, @to, buffer)
  claim start.x <= result <= limit
    and is_near_edge(Point { ..start, x: result }, @from, @to, buffer)

  if @is_near(Point { ..start, x: limit }, buffer) { return limit }
  var covered = start.x, outside = limit
  while covered + 1 < outside {
    x = covered + (outside - covered) / 2
    if @is_near(Point { ..start, x }, buffer) { covered = x } else { outside = x }
  }

  covered
}

// Follows the edges from the one at `start`, in either direction, for as long as they get nearer.
fn follow_nearer(edges: [Edge], start: Int, spot: Point) -> Int {
  proved require 0 <= start < edges.size
  claim 0 <= result < edges.size

  var at = start, least = edges[start].squared_distance(spot)
  for step in [1, -1] {
    while edges.get(at + step) is some(next) and next.squared_distance(spot) <= least {
      least = next.squared_distance(spot)
      at += step
    }
  }

  at
}

// `hints` has the place in `edges` where each arm of the course was last used. The next spot's edge
// is usually there or close by, which saves trying them all.
fn covering_edge(spot: Point, edges: [Edge], edit hints: List<Int>, buffer: Length) -> Edge? {
  proved require every hint in hints { 0 <= hint < edges.size }
  claim every hint in hints { 0 <= hint < edges.size }
  claim match result {
    some(edge) => edges.has(edge) and is_near_edge(spot, edge.from, edge.to, buffer)
    none => not is_near_any(spot, edges, buffer)
  }

  for hint in hints {
    if edges[hint].is_near(spot, buffer) { return edges[hint] }
  }

  for edit hint in hints {
    hint = follow_nearer(edges, hint, spot)
    if edges[hint].is_near(spot, buffer) { return edges[hint] }
  }

  proof edge_distances_are_exact(spot, edges, buffer)
  nearest = try edges.find_min_by(edge => edge.squared_distance(spot))
  if hints.size < edges.size { hints.push(nearest) }
  if edges[nearest].is_near(spot, buffer) { edges[nearest] } else { none }
}

// Whether the spots from `start` east to `last` are all within `buffer` of the edges.
fn is_row_covered(
  start: Point,
  last: Coordinate,
  edges: [Edge],
  edit hints: List<Int>,
  buffer: Length,
) -> Bool {
  proved require every hint in hints { 0 <= hint < edges.size }
  claim every hint in hints { 0 <= hint < edges.size }
  claim result == every spot: Point {
    if spot.y == start.y and start.x <= spot.x <= last { is_near_any(spot, edges, buffer) }
  }

  var x: Int = start.x
  while x <= last {
    invariant every hint in hints { 0 <= hint < edges.size }

    // The row is covered as far as x.
    invariant every spot: Point {
      if spot.y == start.y and start.x <= spot.x < x { is_near_any(spot, edges, buffer) }
    }

    next = Point { ..start, x }
    edge = covering_edge(next, edges, edit hints, buffer) else return false
    end = edge.covers_up_to(next, last, buffer)
    proof edge_covers_between(edge, next, Point { ..start, x: end }, buffer)
    x = end + 1
  }

  true
}

// How far the circle reaches east and west of its center, in this row.
fn half_width(center: Point, radius: Length, y: Int) -> Length {
  proved require (y - center.y).abs() <= radius
  claim every spot: Point {
    if spot.y == y {
      is_within(spot, center, radius) == ((spot.x - center.x).abs() <= result)
    }
  }

  (radius * radius - (y - center.y) * (y - center.y)).isqrt()
}

// The part of the circle that's in this tile is all within `buffer` of the edges.
spec fn Tile.is_near_all_over(
  self,
  center: Point,
  radius: Int,
  edges: [Edge],
  buffer: Int,
) -> Bool {
  every spot: Point {
    if @has(spot) and is_within(spot, center, radius) { is_near_any(spot, edges, buffer) }
  }
}

fn Tile.is_covered_by_rows(
  self,
  center: Point,
  radius: Length,
  edges: [Edge],
  buffer: Length,
) -> Bool {
  claim result == @is_near_all_over(center, radius, edges, buffer)

  var hints = List<Int>()
  for y in max(@low.y, center.y - radius)..min(@high.y, center.y + radius) + 1 {
    invariant every spot: Point {
      if spot.y < y and @has(spot) and is_within(spot, center, radius) {
        is_near_any(spot, edges, buffer)
      }
    }

    half = half_width(center, radius, y)
    start = Point { x: max(@low.x, center.x - half), y }
    if not is_row_covered(start, min(@high.x, center.x + half), edges, edit hints, buffer) {
      return false
    }
  }

  true
}

// The largest span at which a tile is read by rows. Halving it sifts its edges again, so the more
// it has, the sooner rows pay. But a few halvings usually settle a tile that's large beside the
// buffer. The numbers were measured, and change no answer.
fn span_for_rows(edge_count: Size, buffer: Length) -> Int {
  min(4 * edge_count, buffer / 8).clamp(64, 8192)
}

// The circle whose radius is `known` is covered, so only the ring outside it is searched.
fn Tile.is_covered(
  self,
  center: Point,
  known: Length,
  radius: Length,
  edges: [Edge],
  buffer: Length,
) -> Bool {
  proved require @is_near_all_over(center, known, edges, buffer)
  claim result == @is_near_all_over(center, radius, edges, buffer)
  decreases @span()

  probe = @nearest_to(center)
  proof probe_is_nearest(self, center, radius)
  if squared_length(center, probe) > radius * radius { return true }

  proof corner_is_farthest(self, center, known)
  if squared_length(center, @farthest_from(center)) <= known * known { return true }

  :nearby(nearby) = @sift(edges, buffer) else return true
  if not nearby.any(edge => edge.is_near(probe, buffer)) { return false }
  if @span() <= span_for_rows(nearby.size, buffer) {
    return @is_covered_by_rows(center, radius, nearby, buffer)
  }

  (one, other) = @halves()

  // allow(deep-input): each side of a tile can be halved at most 31 times.
  one.is_covered(center, known, radius, nearby, buffer)
    and other.is_covered(center, known, radius, nearby, buffer)
}

fn Strip.covers(self, center: Point, known: Length, radius: Length) -> Bool {
  proved require @has_circle(center, known)
  claim result == @has_circle(center, radius)

  Tile.around(center, radius).is_covered(center, known, radius, @edges(), @buffer)
}

fn Strip.largest_circle(self, center: Point, at_least: Length) -> Length {
  proved require @has_circle(center, at_least)
  claim every radius: Length { (radius <= result) == @has_circle(center, radius) }

  var covered: Length = at_least, too_large: Int = max_length_cm + 1
  while covered + 1 < too_large {
    // The answer is always between these two.
    invariant @has_circle(center, covered)
      and (too_large > max_length_cm or not @has_circle(center, too_large))

    // The answer is usually `at_least`, so the steps start small and double.
    radius = covered + min(covered - at_least + 1, (too_large - covered) / 2)
    if @covers(center, covered, radius) { covered = radius } else { too_large = radius }
  }

  covered
}
