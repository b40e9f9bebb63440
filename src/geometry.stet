// Flat geometry in whole centimeters. The arithmetic is exact, so no answer depends on the order or
// the direction of a line's points.

// 10,000 km, which is as far as a UTM northing goes. It also keeps a squared distance in an Int.
pub const max_coordinate = 1_000_000_000

pub type Coordinate = Int where -max_coordinate <= it <= max_coordinate
pub type Length = Int where 0 <= it <= max_coordinate

// People give lengths in meters, and the `units` of these are centimeters.
pub type Meters = Decimal(2)

pub data Point { x: Coordinate, y: Coordinate }

// The last corner is joined to the first.
pub data Outline { corners: List<Point> } where corners.size >= 3

// All the ground within `buffer` of the line through the points of `course`.
pub data Strip { course: List<Point>, buffer: Length } where course.size >= 2

fn squared_length(a: Point, b: Point) -> Int {
  (b.x - a.x) * (b.x - a.x) + (b.y - a.y) * (b.y - a.y)
}

// How far p is along the line from a to b, times the distance from a to b.
fn along(p: Point, a: Point, b: Point) -> Int {
  (b.x - a.x) * (p.x - a.x) + (b.y - a.y) * (p.y - a.y)
}

// How far p is to the left of the line from a to b, times the distance from a to b.
fn leftward(p: Point, a: Point, b: Point) -> Int {
  (b.x - a.x) * (p.y - a.y) - (b.y - a.y) * (p.x - a.x)
}

// The square of the distance from p to the edge between a and b, rounded up.
fn squared_distance_to_edge(p: Point, a: Point, b: Point) -> Int {
  if along(p, a, b) <= 0 { return squared_length(p, a) }
  if along(p, b, a) <= 0 { return squared_length(p, b) }
  offset = i128(leftward(p, a, b))
  span = squared_length(a, b)
  Int((offset * offset + span - 1) / span)
}

fn squared_distance_to_path(p: Point, path: [Point]) -> Int {
  require path.size >= 2

  var least = squared_distance_to_edge(p, path[0], path[1])
  for i in 2..path.size {
    least = min(least, squared_distance_to_edge(p, path[i - 1], path[i]))
  }

  least
}

fn root_rounded_up(square: Int) -> Int {
  require square >= 0

  root = square.isqrt()
  if root * root == square { root } else { root + 1 }
}

// 1 if the edge from a to b passes to the east of p going north, -1 if going south, and
// otherwise 0. A corner that's level with p counts as south of it, so that its two edges don't both
// count.
fn crossing(p: Point, a: Point, b: Point) -> Int {
  if a.y <= p.y < b.y and leftward(p, a, b) > 0 { return 1 }
  if b.y <= p.y < a.y and leftward(p, a, b) < 0 { return -1 }
  0
}

// How many times the outline goes around p, counterclockwise.
fn Outline.winding(self, p: Point) -> Int {
  var total = crossing(p, @corners[@corners.size - 1], @corners[0])
  for i in 1..@corners.size { total += crossing(p, @corners[i - 1], @corners[i]) }

  total
}

// The distance from p to the nearest edge, rounded up.
fn Outline.distance(self, p: Point) -> Int {
  closing = squared_distance_to_edge(p, @corners[@corners.size - 1], @corners[0])
  root_rounded_up(min(closing, squared_distance_to_path(p, @corners)))
}

// A depth is the distance from p to a shape's edge: positive inside it, and negative outside. A
// circle around p is wholly inside if depth > radius, and wholly outside if depth < -radius.
pub fn Outline.depth(self, p: Point) -> Int {
  if @winding(p) != 0 { @distance(p) } else { -@distance(p) }
}

// Where a strip overlaps itself, as inside a tight bend, its edge may be farther than this says.
pub fn Strip.depth(self, p: Point) -> Int {
  @buffer - root_rounded_up(squared_distance_to_path(p, @course))
}

data Edge { from: Point, to: Point }

fn Edge.west(self) -> Int { min(@from.x, @to.x) }

fn Edge.east(self) -> Int { max(@from.x, @to.x) }

// Whether the ends of `other` are on opposite sides of this edge's line, with neither on it.
fn Edge.splits(self, other: Edge) -> Bool {
  leftward(other.from, @from, @to).sign() * leftward(other.to, @from, @to).sign() < 0
}

// Edges that only touch don't cross, so an outline may go in to a hole and come back the same way.
pub fn Outline.crosses_itself(self) -> Bool {
  count = @corners.size
  var edges = List.filled_by(count, i => Edge { from: @corners[i], to: @corners[(i + 1) % count] })
  edges.sort_by_int(edge => edge.west())
  for i, edge in edges {
    for other in edges[i + 1..] {
      if other.west() >= edge.east() { break }
      if edge.splits(other) and other.splits(edge) { return true }
    }
  }

  false
}
