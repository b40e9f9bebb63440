// Why a circle that reaches no edge lies wholly on one side of it.
//
// For an outline, walk from the center to any spot in the circle, first east or west and then north
// or south. No border meets either leg, so the number of turns around the walker never changes.
part of geometry

proof fn triangle_inequality(x: Int, y: Int, length: Int, dx: Int, dy: Int, step: Int) {
  require length >= 0, step >= 0
  require square(x) + square(y) <= square(length), square(dx) + square(dy) <= square(step)
  claim square(x + dx) + square(y + dy) <= square(length + step)

  (first, second, dot) = (square(x) + square(y), square(dx) + square(dy), x * dx + y * dy)
  prove square(dot) + square(x * dy - y * dx) == first * second
  square_is_nonnegative(x * dy - y * dx)
  mul_monotonic(first, square(length), second)

  // This is the Cauchy-Schwarz inequality.
  prove square(dot) <= square(length * step)
  if dot > 0 { squares_keep_order(dot, length * step) }
}

proof fn near_after_step(
  p: Point,
  q: Point,
  step: Int,
  a: Point,
  b: Point,
  share: Share,
  distance: Int,
) {
  require is_within(q, p, step), is_near_at(p, a, b, share, distance)
  claim is_near_at(q, a, b, share, distance + step)

  (t, w) = (share.part, share.whole)
  (x, y) = (w * (p.x - a.x) - t * (b.x - a.x), w * (p.y - a.y) - t * (b.y - a.y))
  (dx, dy) = (q.x - p.x, q.y - p.y)
  scaled_step(dx, dy, step, w)
  triangle_inequality(x, y, w * distance, w * dx, w * dy, w * step)
}

proof fn scaled_step(dx: Int, dy: Int, step: Int, factor: Int) {
  require square(dx) + square(dy) <= square(step)
  claim square(factor * dx) + square(factor * dy) <= square(factor * step)
}

proof fn edge_near_after_step(p: Point, q: Point, step: Int, a: Point, b: Point, distance: Int) {
  require is_within(q, p, step)
  claim if is_near_edge(p, a, b, distance) { is_near_edge(q, a, b, distance + step) }

  prove every share: Share {
    if is_near_at(p, a, b, share, distance) { is_near_at(q, a, b, share, distance + step) }
  } by {
    near_after_step(p, q, step, a, b, share, distance)
  }
}

proof fn path_near_after_step(p: Point, q: Point, step: Int, path: [Point], distance: Int) {
  require is_within(q, p, step)
  claim if is_near_path(p, path, distance) { is_near_path(q, path, distance + step) }

  prove every i in 1..path.size {
    if is_near_edge(p, path[i - 1], path[i], distance) {
      is_near_edge(q, path[i - 1], path[i], distance + step)
    }
  } by {
    edge_near_after_step(p, q, step, path[i - 1], path[i], distance)
  }
}

proof fn margin_is_covered(strip: Strip, center: Point) {
  spec margin = strip.margin(center)
  claim if margin >= 0 { strip.has_circle(center, margin) }
  claim if margin < 0 {
    every radius: Length { not strip.has_circle(center, radius) }
  }

  if margin >= 0 {
    margin_is_exact(strip, center, strip.buffer - margin)

    // The course is within buffer - margin of the center, so it's within the buffer of the spot.
    prove every spot: Point {
      if is_within(spot, center, margin) { strip.has(spot) }
    } by {
      path_near_after_step(center, spot, margin, strip.course, strip.buffer - margin)
    }
  }
}

pub proof fn strip_depth_settles_circle(strip: Strip, center: Point, radius: Length, spot: Point) {
  require is_within(spot, center, radius)
  claim if strip.depth(center) > radius { strip.has(spot) }
  claim if strip.depth(center) < -radius { not strip.has(spot) }

  // If the spot is in the strip, the course is within buffer + radius of the center.
  strip_depth_is_exact(strip, center, strip.buffer + radius)
  path_near_after_step(spot, center, radius, strip.course, strip.buffer)
}

// An offset that's `part` over `whole`, and lies between 0 and `limit`, is no longer than that.
proof fn between_is_shorter(part: Int, whole: Int, limit: Int) {
  require 0 <= part <= whole * limit or whole * limit <= part <= 0
  claim square(part) <= square(whole * limit)
}

spec fn straddles(one: Int, other: Int) -> Bool { one <= 0 <= other or other <= 0 <= one }

// The edge meets the first leg, which goes from the center to `turn`.
proof fn edge_meets_first_leg(center: Point, turn: Point, radius: Int, a: Point, b: Point) {
  require turn.y == center.y, is_within(turn, center, radius)
  require a.y <= center.y < b.y, straddles(leftward(center, a, b), leftward(turn, a, b))
  claim is_near_edge(center, a, b, radius)

  share = Share { part: center.y - a.y, whole: b.y - a.y }
  between_is_shorter(leftward(center, a, b), share.whole, turn.x - center.x)
  scaled_step(turn.x - center.x, 0, radius, share.whole)
}

// The edge meets the second leg, which goes from `turn` to the spot.
proof fn edge_meets_second_leg(
  center: Point,
  turn: Point,
  spot: Point,
  radius: Int,
  a: Point,
  b: Point,
) {
  require turn.y == center.y, turn.x == spot.x, is_within(spot, center, radius)
  require a.x <= spot.x < b.x, straddles(leftward(turn, a, b), leftward(spot, a, b))
  claim is_near_edge(center, a, b, radius)

  share = Share { part: spot.x - a.x, whole: b.x - a.x }
  between_is_shorter(-leftward(turn, a, b), share.whole, spot.y - center.y)
  scaled_step(spot.x - center.x, spot.y - center.y, radius, share.whole)

  // The point where they meet is in the circle.
  prove is_near_at(center, a, b, share, radius)
}

proof fn near_both_ways(p: Point, a: Point, b: Point, distance: Int) {
  claim if is_near_edge(p, a, b, distance) { is_near_edge(p, b, a, distance) }

  prove every share: Share {
    if is_near_at(p, a, b, share, distance) { is_near_edge(p, b, a, distance) }
  } by {
    edge_has_no_direction(p, a, b, share, distance)
  }
}

// 1 if the corner is northeast of p, and otherwise 0.
spec fn northeast(corner: Point, p: Point) -> Int {
  if corner.x > p.x and corner.y > p.y { 1 } else { 0 }
}

// An edge that enters or leaves the quarter northeast of p does so to the east of p, or to its
// north.
proof fn crossing_by_quarter(p: Point, a: Point, b: Point) {
  require a.x <= b.x
  require not (a.x <= p.x < b.x and leftward(p, a, b) == 0)
  claim crossing(p, a, b)
    == northeast(b, p)
      - northeast(a, p)
      - if a.x <= p.x < b.x and leftward(p, a, b) < 0 { 1 } else { 0 }
}

// Whether the corner is east of the second leg, with a sign for the leg's direction.
spec fn swept(corner: Point, center: Point, spot: Point) -> Int {
  northeast(corner, spot) - northeast(corner, Point { x: spot.x, y: center.y })
}

proof fn eastward_edge_after_walk(center: Point, spot: Point, radius: Int, a: Point, b: Point) {
  require is_within(spot, center, radius), a.x <= b.x
  require not is_near_edge(center, a, b, radius), not is_near_edge(center, b, a, radius)
  claim crossing(spot, a, b) - crossing(center, a, b)
    == swept(b, center, spot) - swept(a, center, spot)

  turn = Point { x: spot.x, y: center.y }
  if straddles(leftward(center, a, b), leftward(turn, a, b)) {
    if a.y <= center.y < b.y { edge_meets_first_leg(center, turn, radius, a, b) }
    if b.y <= center.y < a.y { edge_meets_first_leg(center, turn, radius, b, a) }
  }

  // So the first leg changes nothing.
  prove crossing(turn, a, b) == crossing(center, a, b)

  if a.x <= spot.x < b.x and straddles(leftward(turn, a, b), leftward(spot, a, b)) {
    edge_meets_second_leg(center, turn, spot, radius, a, b)
  }

  // The edge is to the north of both ends of the second leg, or of neither.
  crossing_by_quarter(spot, a, b)
}

// What the walk changes for an edge depends only on its ends, so around an outline it all cancels.
proof fn edge_after_walk(center: Point, spot: Point, radius: Int, a: Point, b: Point) {
  require is_within(spot, center, radius), not is_near_edge(center, a, b, radius)
  claim crossing(spot, a, b) - crossing(center, a, b)
    == swept(b, center, spot) - swept(a, center, spot)

  near_both_ways(center, b, a, radius)
  if a.x <= b.x {
    eastward_edge_after_walk(center, spot, radius, a, b)
  } else {
    eastward_edge_after_walk(center, spot, radius, b, a)
  }
}

pub proof fn outline_depth_settles_circle(
  outline: Outline,
  center: Point,
  radius: Length,
  spot: Point,
) {
  require is_within(spot, center, radius)
  claim if outline.depth(center) > radius { outline.has(spot) }
  claim if outline.depth(center) < -radius { not outline.has(spot) }

  if not outline.is_near(center, radius) {
    edges = ring_edges(outline.corners)
    prove every edge: Edge {
      if is_border(edges, edge) { drift(edge, center, spot) == 0 }
    } by {
      edge_after_walk(center, spot, radius, edge.from, edge.to)
    }

    retraced_edges_cancel(edges, edge => drift(edge, center, spot))
    ring_drift(outline, center, spot)

    // The walk steps over no border, and the other edges cancel.
    prove outline.turns(spot) == outline.turns(center)

    // Nor is the spot on the border.
    prove every edge: Edge {
      if is_border(edges, edge) { not is_near_edge(spot, edge.from, edge.to, 0) }
    } by {
      edge_near_after_step(spot, center, radius, edge.from, edge.to, 0)
    }
  }
}
