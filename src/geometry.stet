// Flat geometry in whole centimeters. The arithmetic is exact, so no answer depends on the order or
// the direction of a line's points.

part tile, coverage, pieces
part proofs/borders, proofs/distances, proofs/circles, proofs/reversal, proofs/tiles
part proofs/cutting, proofs/grid_limits

import ./limits { max_coordinate_cm, max_length_cm }

pub type Coordinate = Int where -max_coordinate_cm <= it <= max_coordinate_cm
pub type Length = Int where 0 <= it <= max_length_cm

// The square root of the largest Int, rounded up. No two points are this far apart.
const max_distance_cm = 3_037_000_500

// The distance from a point to a shape's edge: positive inside the shape, and negative outside. A
// circle around that point is wholly inside if depth > radius, and outside if depth < -radius.
pub type Depth = Int where -max_distance_cm <= it <= max_distance_cm

// People give lengths in meters, and the `units` of these are centimeters.
pub type Meters = Decimal(2)

pub data Point { x: Coordinate, y: Coordinate }

pub data Edge { from: Point, to: Point }

pub fn Edge.back(self) -> Edge { Edge { from: @to, to: @from } }

// How often an outline runs along an edge, beside how often it runs back along it. If that's as
// often, the edge is retraced, like the way in to a hole. A border may also be traced out and back
// once more, and then that way back is against the border.
type Tracing = border | retraced | against_border

// The last corner is joined to the first. `tracings` is about the edge that leaves each corner.
pub type Outline { pub readonly corners: List<Point>, tracings: List<Tracing> }
  where corners.size >= 3 and tracings.size == corners.size
  claim are_tracings(@tracings, @corners)

// All the ground within `buffer` of the line through the points of `course`.
pub data Strip { course: List<Point>, buffer: Length } where course.size >= 2

// A fraction of the way along an edge.
spec data Share { part: Int, whole: Int }

spec fn square(n: Int) -> Int { n * n }

// The square of the distance from p to the point at `share` of the edge, times share.whole squared.
spec fn scaled_gap(p: Point, a: Point, b: Point, share: Share) -> Int {
  square(share.whole * (p.x - a.x) - share.part * (b.x - a.x))
    + square(share.whole * (p.y - a.y) - share.part * (b.y - a.y))
}

// The point at `share` of the way from a to b is within `distance` of p.
spec fn is_near_at(p: Point, a: Point, b: Point, share: Share, distance: Int) -> Bool {
  0 <= share.part <= share.whole
    and share.whole > 0
    and distance >= 0
    and scaled_gap(p, a, b, share) <= square(share.whole * distance)
}

spec fn is_near_edge(p: Point, a: Point, b: Point, distance: Int) -> Bool {
  any share: Share { is_near_at(p, a, b, share, distance) }
}

spec fn is_near_path(p: Point, path: [Point], distance: Int) -> Bool {
  any i in 1..path.size { is_near_edge(p, path[i - 1], path[i], distance) }
}

// The edges that join the path's first `count` points.
spec fn path_edges(path: [Point], count: Int) -> [Edge] {
  decreases count

  if count < 2 or count > path.size { return [] }
  path_edges(path, count - 1) + [Edge { from: path[count - 2], to: path[count - 1] }]
}

spec fn ring_edges(corners: [Point]) -> [Edge] {
  last = corners.last() else return []
  path_edges(corners, corners.size) + [Edge { from: last, to: corners[0] }]
}

// An edge that's traced as often each way, like the way in to a hole, borders nothing.
spec fn is_border(edges: [Edge], edge: Edge) -> Bool {
  edges.count_of(edge) > edges.count_of(edge.back())
}

spec fn is_retraced(edges: [Edge], edge: Edge) -> Bool {
  edges.count_of(edge) == edges.count_of(edge.back())
}

spec fn are_tracings(tracings: [Tracing], corners: [Point]) -> Bool {
  tracings.size == corners.size and every i in 0..corners.size {
    (tracings[i] is :border) == is_border(ring_edges(corners), edge_from(corners, i))
      and (tracings[i] is :retraced) == is_retraced(ring_edges(corners), edge_from(corners, i))
  }
}

// Some point on the border, whether or not it's a whole centimeter, is within `distance` of p.
pub spec fn Outline.is_near(self, p: Point, distance: Int) -> Bool {
  any edge: Edge {
    is_border(ring_edges(@corners), edge) and is_near_edge(p, edge.from, edge.to, distance)
  }
}

// Adds up `crossing` for the edges that join the path's first `count` points.
spec fn crossings(p: Point, path: [Point], count: Int) -> Int {
  decreases count

  if count < 2 or count > path.size { return 0 }
  crossings(p, path, count - 1) + crossing(p, path[count - 2], path[count - 1])
}

spec fn Outline.turns(self, p: Point) -> Int {
  crossing(p, @corners[@corners.size - 1], @corners[0]) + crossings(p, @corners, @corners.size)
}

// The ground that a shape covers, with its edge.
pub spec fn Outline.has(self, p: Point) -> Bool { @turns(p) != 0 or @is_near(p, 0) }

pub spec fn Strip.has(self, p: Point) -> Bool { is_near_path(p, @course, @buffer) }

pub spec fn is_within(spot: Point, center: Point, radius: Int) -> Bool {
  radius >= 0 and square(spot.x - center.x) + square(spot.y - center.y) <= square(radius)
}

pub spec fn Strip.has_circle(self, center: Point, radius: Int) -> Bool {
  every spot: Point {
    if is_within(spot, center, radius) { @has(spot) }
  }
}

fn edge_from(corners: [Point], i: Int) -> Edge {
  require 0 <= i < corners.size

  Edge { from: corners[i], to: corners[if i + 1 < corners.size { i + 1 } else { 0 }] }
}

pub fn edges_around(corners: [Point]) -> List<Edge> {
  claim result == ring_edges(corners)

  proof ring_edges_leave_corners(corners)
  List.filled_by(corners.size, i => edge_from(corners, i))
}

fn count_each(edges: [Edge]) -> Map<Edge, Int> {
  claim every edge: Edge { (result.get(edge) else 0) == edges.count_of(edge) }

  var counts = Map<Edge, Int>()
  counts.reserve(edges.size)
  for edge in edges { counts.increment(edge) }

  counts
}

fn tracings_of(corners: [Point]) -> List<Tracing> {
  claim are_tracings(result, corners)

  edges = edges_around(corners)
  counts = count_each(edges)
  proof ring_edges_leave_corners(corners)
  edges.map(edge => {
    (out, back) = (counts.get(edge) else 0, counts.get(edge.back()) else 0)
    if out > back { Tracing.border } else if out == back { :retraced } else { :against_border }
  })
}

pub fn Outline.new(take corners: List<Point>) -> Outline {
  require corners.size >= 3
  claim result.corners == corners

  tracings = tracings_of(corners)
  Outline { corners, tracings }
}

// Its edges, without the lines that it traces out and back.
pub fn Outline.border(self) -> List<Edge> {
  var edges = List<Edge>()
  for i, tracing in @tracings {
    if tracing is :border { edges.push(edge_from(@corners, i)) }
  }

  edges
}

fn Strip.edges(self) -> List<Edge> {
  List.filled_by(@course.size - 1, i => Edge { from: @course[i], to: @course[i + 1] })
}

fn squared_length(a: Point, b: Point) -> Int {
  claim result >= 0

  (b.x - a.x) * (b.x - a.x) + (b.y - a.y) * (b.y - a.y)
}

// How far p is along the line from a to b, times the distance from a to b.
fn along(p: Point, a: Point, b: Point) -> Int {
  (b.x - a.x) * (p.x - a.x) + (b.y - a.y) * (p.y - a.y)
}

// How far p is to the left of the line from a to b, times the distance from a to b.
pub fn leftward(p: Point, a: Point, b: Point) -> Int {
  (b.x - a.x) * (p.y - a.y) - (b.y - a.y) * (p.x - a.x)
}

// The square of the distance from p to the edge between a and b, rounded up.
fn squared_distance_to_edge(p: Point, a: Point, b: Point) -> Int {
  claim never panics
  claim result >= 0

  if along(p, a, b) <= 0 { return squared_length(p, a) }
  if along(p, b, a) <= 0 { return squared_length(p, b) }
  offset = i128(leftward(p, a, b))
  span = squared_length(a, b)
  proof pythagoras(p, a, b)
  proof square_is_nonnegative(along(p, a, b))
  proof square_is_nonnegative(offset)
  proof quotient_rounds_up(square(offset), span, squared_length(p, a))
  Int((offset * offset + span - 1) / span)
}

fn Edge.is_near(self, p: Point, distance: Int) -> Bool {
  claim result == is_near_edge(p, @from, @to, distance)

  if distance < 0 { return false }
  proof edge_distance_is_exact(p, @from, @to, distance)
  squared_distance_to_edge(p, @from, @to) <= i128(distance) * distance
}

spec fn is_near_any(p: Point, edges: [Edge], distance: Int) -> Bool {
  any edge in edges { is_near_edge(p, edge.from, edge.to, distance) }
}

fn squared_distance_to_path(p: Point, path: [Point]) -> Int {
  require path.size >= 2
  claim result >= 0
  claim every i in 1..path.size { result <= squared_distance_to_edge(p, path[i - 1], path[i]) }
  claim any i in 1..path.size { result == squared_distance_to_edge(p, path[i - 1], path[i]) }

  var least = squared_distance_to_edge(p, path[0], path[1])
  for i in 2..path.size {
    least = min(least, squared_distance_to_edge(p, path[i - 1], path[i]))
  }

  least
}

fn root_rounded_up(n: Int) -> Int {
  require n >= 0
  claim 0 <= result <= max_distance_cm
  claim n <= square(result) and (result == 0 or n > square(result - 1))

  root = n.isqrt()
  if root * root == n { root } else { root + 1 }
}

// 1 if the edge from a to b passes to the east of p going north, -1 if going south, and
// otherwise 0. A corner that's level with p counts as south of it, so that its two edges don't both
// count.
fn crossing(p: Point, a: Point, b: Point) -> Int {
  if a.y <= p.y < b.y and leftward(p, a, b) > 0 { return 1 }
  if b.y <= p.y < a.y and leftward(p, a, b) < 0 { return -1 }
  0
}

// How many times the outline goes around p, counterclockwise.
fn Outline.winding(self, p: Point) -> Int {
  claim result == @turns(p)

  var total = crossing(p, @corners[@corners.size - 1], @corners[0])
  for i in 1..@corners.size { total += crossing(p, @corners[i - 1], @corners[i]) }

  total
}

// The distance from p to the border, rounded up. A map's outline always has a border.
fn Outline.distance(self, p: Point) -> Int {
  claim 0 <= result <= max_distance_cm
  claim every distance in 0..max_distance_cm { (result <= distance) == @is_near(p, distance) }

  spec edges = ring_edges(@corners)
  proof ring_edges_leave_corners(@corners)
  var least = Int.max_value()
  for i in 0..@corners.size {
    invariant every j in 0..i {
      if @tracings[j] is :border {
        least <= squared_distance_to_edge(p, edges[j].from, edges[j].to)
      }
    }

    invariant least == Int.max_value() or any j in 0..i {
      @tracings[j] is :border and least == squared_distance_to_edge(p, edges[j].from, edges[j].to)
    }

    edge = edge_from(@corners, i)
    if @tracings[i] is :border {
      least = min(least, squared_distance_to_edge(p, edge.from, edge.to))
    }
  }

  root = root_rounded_up(least)

  prove every distance in 0..max_distance_cm { (root <= distance) == @is_near(p, distance) } by {
    root_keeps_order(least, root, distance)
    edge_distances_are_exact(p, edges, distance)
  }

  root
}

pub fn Outline.depth(self, p: Point) -> Depth {
  claim never panics

  if @winding(p) != 0 { @distance(p) } else { -@distance(p) }
}

// The depth in the strip along the nearest edge of the course. Inside a bend, other edges cover the
// ground beyond that.
fn Strip.margin(self, p: Point) -> Depth {
  claim never panics

  @buffer - root_rounded_up(squared_distance_to_path(p, @course))
}

// It needs no search, even inside the strip.
pub fn Strip.is_beyond(self, p: Point, distance: Length) -> Bool {
  claim result == (@depth(p) < -distance)

  @margin(p) < -distance
}

pub fn Strip.depth(self, p: Point) -> Depth {
  // Inside, it's the radius of the largest circle that has no spot outside the strip.
  claim every radius: Length { (radius <= result) == @has_circle(p, radius) }
  claim if @margin(p) < 0 { result == @margin(p) } else { 0 <= result <= max_length_cm }

  margin = @margin(p)
  proof margin_is_covered(self, p)
  if margin < 0 { margin } else { @largest_circle(p, margin) }
}
