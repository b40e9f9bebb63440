import math { pi }
import random
import ./shapes { Small, SmallPairs, points, polygon, small_points }

// A square with a notch cut down into its top.
fn depth_in_notched(x: Coordinate, y: Coordinate) -> Int {
  polygon([(0, 0), (100, 0), (100, 100), (50, 50), (0, 100)]).depth(Point { x, y })
}

test depth_in_notched {
  50, 10   => 10
  5, 40    => 5    // The closing edge is the nearest.
  10, 50   => 10   // It's level with the notch's corner.
  -10, 100 => -10  // It's level with two corners.
  -10, 0   => -10  // It's in line with an edge.
  50, 80   => -22  // 21.2, in the notch
  103, -4  => -5
  100, 30  => 0
  50, 50   => 0
}

fn depth_in_bend(x: Coordinate, y: Coordinate) -> Int {
  Strip { course: points([(0, 0), (100, 0), (100, 100)]), buffer: 20 }.depth(Point { x, y })
}

test depth_in_bend {
  50, 0   => 20
  50, -20 => 0
  50, 50  => -30  // A course isn't closed.
  -30, 40 => -30  // Its ends are round.
  103, -4 => 15
}

test "a strip that covers the whole grid is as deep as the largest radius" {
  far = max_coordinate_cm
  strip = Strip { course: points([(-far, 0), (far, 0)]), buffer: far }
  expect strip.depth(Point { x: each(-far, far), y: 0 }) == far
  around = Strip {
    ..strip,
    course: points([(-far, -far / 2), (far, -far / 2), (far, far / 2), (-far, far / 2)]),
  }

  expect around.depth(Point { x: each(-far, 0, far), y: far }) == far
}

test "a point that's a hair from an edge is still on its own side" {
  far = max_coordinate_cm
  outline = polygon([(-far, -far), (far, far - 1), (-far, far)])
  expect outline.depth(Point { x: 1 - far, y: 1 - far }) == 1
  expect outline.depth(Point { x: far - 1, y: far - 2 }) == -1
  expect outline.depth(Point { x: far, y: -far }) == -1_414_213_563
}

// The plain versions use floats and angles, so they share no method with the code.
fn plain_distance(p: Point, a: Point, b: Point) -> F64 {
  (x, y, dx, dy) = (F64(p.x - a.x), F64(p.y - a.y), F64(b.x - a.x), F64(b.y - a.y))
  share = if a == b { 0.0 } else { ((x * dx + y * dy) / (dx * dx + dy * dy)).clamp(0.0, 1.0) }
  (x - share * dx).hypot(y - share * dy)
}

fn plain_angle(p: Point, a: Point, b: Point) -> F64 {
  turn = F64(b.y - p.y).atan2(F64(b.x - p.x)) - F64(a.y - p.y).atan2(F64(a.x - p.x))
  if turn > pi { turn - 2.0 * pi } else if turn < -pi { turn + 2.0 * pi } else { turn }
}

test "depths agree with plain versions" (pairs: SmallPairs, x: Small, y: Small) {
  corners = small_points(pairs)
  p = Point { x, y }
  lines = List.filled_by(corners.size, i => (corners[i], corners[(i + 1) % corners.size]))
  var unpaired = List<(Point, Point)>()
  for (a, b) in lines {
    if unpaired.find((b, a)) is some(at) {
      unpaired.remove(at)
    } else if a != b {
      unpaired.push((a, b))
    }
  }

  angle = unpaired.sum(((a, b)) => plain_angle(p, a, b))
  distances = unpaired.map(((a, b)) => (plain_distance(p, a, b) - 1e-9).ceil())
  to_outline = distances.min() else F64(max_distance_cm)
  expected = if angle.abs() > pi { to_outline } else { -to_outline }
  expect F64(Outline(corners).depth(p)) == expected
}

test "it makes no difference which way leads to a hole or an island" (
  one: SmallPairs,
  other: SmallPairs,
  way: List<(Small, Small)>,
  x: Small,
  y: Small,
) {
  direct = one + [one[0]] + other + [other[0]]
  winding = one + [one[0]] + way + other + [other[0]] + way.reversed()
  p = Point { x, y }
  expect Outline(small_points(direct)).depth(p) == Outline(small_points(winding)).depth(p)
}

fn plain_distance_to_course(p: Point, course: [Point]) -> F64 {
  distances = List.filled_by(course.size - 1, i => plain_distance(p, course[i], course[i + 1]))
  ((distances.min() else panic("there are edges")) - 1e-9).ceil()
}

// Tries every spot, and stops just short of the nearest that's outside the strip.
fn plain_way_out(p: Point, strip: Strip, extent: Int = 40) -> F64 {
  var least = F64.infinity()
  for x in -extent..=extent {
    for y in -extent..=extent {
      distance = F64(x - p.x).hypot(F64(y - p.y))
      if distance >= least { continue }
      if plain_distance_to_course(Point { x, y }, strip.course) > F64(strip.buffer) {
        least = distance
      }
    }
  }

  (least - 1e-9).floor()
}

type Buffer = Int where 0 <= it <= 19

test "a strip's depth is the distance to its edge" (
  pairs: SmallPairs,
  x: Small,
  y: Small,
  buffer: Buffer,
) {
  strip = Strip { course: small_points(pairs), buffer }
  p = Point { x, y }
  way_in = plain_distance_to_course(p, strip.course) - F64(buffer)
  expect F64(strip.depth(p)) == if way_in > 0.0 { -way_in } else { plain_way_out(p, strip) }
}

// The circle is large enough to be cut into tiles before it's read by rows. The arms slant and
// waver, so that their strips may overlap, just meet, or leave a stray spot between them.
test "a strip's depth is exact where two arms just meet" (seed: Int) {
  var rng = random.new(seed), course = List<Point>()
  (buffer, rise, step) = (25 + rng.below(15), rng.below(3), [10, 20, 80][rng.below(3)])
  apart = (F64(2 * buffer) * F64(rise).hypot(10.0) / 10.0).to_int_clamped(0, 100) + rng.below(3)
  is_wavy = rng.below(2) == 0
  for (side, y) in [(1, -buffer), (-1, apart - buffer)] {
    for x in -80..=80 by step {
      waver = if is_wavy { rng.below(2) } else { 0 }
      course.push(Point { x: side * x, y: y + side * x * rise / 10 + side * waver })
    }
  }

  if rng.below(2) == 0 { course = course.map(p => Point { x: p.y, y: p.x }) }
  p = Point { x: rng.below(21) - 10, y: rng.below(21) - 10 }
  strip = Strip { course, buffer }
  way_in = plain_distance_to_course(p, course) - F64(buffer)
  expect F64(strip.depth(p)) == if way_in > 0.0 { -way_in } else { plain_way_out(p, strip, 110) }
}

// Tries each spot of the piece, and then of its halves, and so on down to single spots.
fn expect_spots(piece: Piece, spots: Set<Point>) {
  for spot in spots_of(piece.tile) {
    expect piece.has(spot) == spots.has(spot)
    expect if spots.has(spot) { not piece.is_blank() } else { not piece.is_full() }
  }

  if piece.tile.span() == 0 { return }
  (one, other) = piece.tile.halves()
  for half in [one, other] { expect_spots(piece.cut_to(half), spots) }
}

fn spots_of(tile: Tile) -> List<Point> {
  var spots = List<Point>()
  for x in tile.low.x..=tile.high.x {
    for y in tile.low.y..=tile.high.y { spots.push(Point { x, y }) }
  }

  spots
}

fn expect_same_spots(outline: Outline, tile: Tile) {
  expect_spots(outline.piece(tile), Set.of(spots_of(tile).filter(spot => outline.depth(spot) >= 0)))
}

test "an outline's pieces have its spots, and none for a retraced line" (
  one: SmallPairs,
  other: SmallPairs,
  x: Small,
  y: Small,
) {
  pairs = one + [one[0]] + other + [other[0]]
  outline = Outline(small_points(pairs))
  expect_same_spots(outline, Tile.around(Point { x, y }, 9))
}

test "an outline's pieces have its spots where a border is also traced out and back" {
  outline = polygon([(0, 0), (9, 5), (0, 0), (9, 5), (0, 9)])
  expect_same_spots(outline, Tile.around(Point { x: 4, y: 4 }, 9))
}

test "a strip's pieces have its spots" (pairs: SmallPairs, x: Small, y: Small, buffer: Buffer) {
  course = small_points(pairs)
  tile = Tile.around(Point { x, y }, 9)
  spots = spots_of(tile).filter(spot => plain_distance_to_course(spot, course) <= F64(buffer))
  expect_spots(Strip { course, buffer }.piece(tile), Set.of(spots))
}

test "a tile that no border reaches is full or blank" {
  // The line from 0,0 to 30,30 is retraced.
  outline = polygon([(0, 0), (100, 0), (0, 100), (0, 0), (30, 30)])
  expect outline.piece(Tile.around(Point { x: 25, y: 25 }, 24)).is_full()
  expect outline.piece(Tile.around(Point { x: 75, y: 75 }, 24)).is_blank()
  strip = Strip { course: points([(0, 0), (100, 0)]), buffer: 20 }
  expect strip.piece(Tile.around(Point { x: 50, y: 5 }, 5)).is_full()
  expect strip.piece(Tile.around(Point { x: 50, y: 35 }, 5)).is_blank()
}
