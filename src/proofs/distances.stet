// Why the formulas for a distance find the nearest point of an edge.
part of geometry

proof fn square_is_nonnegative(n: Int) { claim square(n) >= 0 }

proof fn squares_keep_order(a: Int, b: Int) {
  require a >= 0, b >= 0
  claim (a <= b) == (square(a) <= square(b))
}

proof fn factor_keeps_order(a: Int, b: Int, factor: Int) {
  require factor > 0
  claim (a <= b) == (a * factor <= b * factor)
}

proof fn quotient_rounds_up(n: Int, divisor: Int, limit: Int) {
  require n >= 0, divisor > 0
  claim (n + divisor - 1) / divisor >= 0
  claim ((n + divisor - 1) / divisor <= limit) == (n <= limit * divisor)
}

proof fn pythagoras(p: Point, a: Point, b: Point) {
  claim square(along(p, a, b)) + square(leftward(p, a, b))
    == squared_length(p, a) * squared_length(a, b)
  claim along(p, a, b) + along(p, b, a) == squared_length(a, b)
}

// No point of an edge is nearer than an end that p lies beyond.
proof fn end_is_nearest(p: Point, a: Point, b: Point, share: Share, distance: Int) {
  require is_near_at(p, a, b, share, distance), along(p, a, b) <= 0
  claim squared_length(p, a) <= square(distance)

  (t, w) = (share.part, share.whole)
  prove scaled_gap(p, a, b, share)
    == squared_length(p, a) * square(w)
      + 2 * (w * t) * -along(p, a, b)
      + square(t) * squared_length(a, b)
  mul_nonnegative(w, t)
  square_is_nonnegative(t)
}

// No point of a line is nearer than the foot of the perpendicular.
proof fn foot_is_nearest(p: Point, a: Point, b: Point, share: Share, distance: Int) {
  require is_near_at(p, a, b, share, distance), squared_length(a, b) > 0
  claim square(leftward(p, a, b)) <= square(distance) * squared_length(a, b)

  (t, w, span) = (share.part, share.whole, squared_length(a, b))
  prove scaled_gap(p, a, b, share) * span
    == square(leftward(p, a, b)) * square(w) + square(w * along(p, a, b) - t * span)
  square_is_nonnegative(w * along(p, a, b) - t * span)
  prove square(w * distance) * span == square(distance) * span * square(w)
}

proof fn edge_has_no_direction(p: Point, a: Point, b: Point, share: Share, distance: Int) {
  require is_near_at(p, a, b, share, distance)
  claim is_near_at(p, b, a, Share { part: share.whole - share.part, whole: share.whole }, distance)
}

proof fn nothing_is_nearer(p: Point, a: Point, b: Point, share: Share, distance: Int) {
  require is_near_at(p, a, b, share, distance)
  claim squared_distance_to_edge(p, a, b) <= square(distance)

  if along(p, a, b) <= 0 {
    end_is_nearest(p, a, b, share, distance)
  } else if along(p, b, a) <= 0 {
    // Seen from b, this is the case above.
    end_is_nearest(p, b, a, Share { part: share.whole - share.part, whole: share.whole }, distance)
  } else {
    foot_is_nearest(p, a, b, share, distance)
  }
}

proof fn gap_at_foot(dx: Int, dy: Int, x: Int, y: Int, span: Int, ahead: Int, left: Int) {
  require span == dx * dx + dy * dy, ahead == dx * x + dy * y, left == dx * y - dy * x
  claim square(span * x - ahead * dx) + square(span * y - ahead * dy) == square(left) * span
}

proof fn nearest_is_reached(p: Point, a: Point, b: Point, distance: Int) {
  require distance >= 0, squared_distance_to_edge(p, a, b) <= square(distance)
  claim is_near_edge(p, a, b, distance)

  if along(p, a, b) <= 0 {
    prove is_near_at(p, a, b, Share { part: 0, whole: 1 }, distance)
  } else if along(p, b, a) <= 0 {
    prove is_near_at(p, a, b, Share { part: 1, whole: 1 }, distance)
  } else {
    span = squared_length(a, b)
    foot = Share { part: along(p, a, b), whole: span }
    square_is_nonnegative(leftward(p, a, b))
    quotient_rounds_up(square(leftward(p, a, b)), span, square(distance))
    gap_at_foot(b.x - a.x, b.y - a.y, p.x - a.x, p.y - a.y, span, along(p, a, b), leftward(p, a, b))
    prove scaled_gap(p, a, b, foot) == square(leftward(p, a, b)) * span
    factor_keeps_order(square(leftward(p, a, b)), square(distance) * span, span)
    prove square(span * distance) == square(distance) * span * span
  }
}

proof fn edge_distance_is_exact(p: Point, a: Point, b: Point, distance: Int) {
  require distance >= 0
  claim is_near_edge(p, a, b, distance) == (squared_distance_to_edge(p, a, b) <= square(distance))

  if squared_distance_to_edge(p, a, b) <= square(distance) { nearest_is_reached(p, a, b, distance) }
  prove every share: Share {
    if is_near_at(p, a, b, share, distance) {
      squared_distance_to_edge(p, a, b) <= square(distance)
    }
  } by {
    nothing_is_nearer(p, a, b, share, distance)
  }
}

proof fn path_distance_is_exact(p: Point, path: List<Point>, distance: Int) {
  require distance >= 0, 2 <= path.size <= 1 << 48
  claim is_near_path(p, path, distance) == (squared_distance_to_path(p, path) <= square(distance))

  prove every i in 1..path.size {
    is_near_edge(p, path[i - 1], path[i], distance)
      == (squared_distance_to_edge(p, path[i - 1], path[i]) <= square(distance))
  } by {
    edge_distance_is_exact(p, path[i - 1], path[i], distance)
  }
}

proof fn root_keeps_order(n: Int, root: Int, distance: Int) {
  require root >= 0, 0 <= distance < max_distance_cm
  require n <= square(root) and (root == 0 or n > square(root - 1))
  claim (root <= distance) == (n <= square(distance))
  claim square(distance) < Int.max_value()
}

proof fn edge_distances_are_exact(p: Point, edges: [Edge], distance: Int) {
  require distance >= 0
  claim every edge in edges {
    is_near_edge(p, edge.from, edge.to, distance)
      == (squared_distance_to_edge(p, edge.from, edge.to) <= square(distance))
  } by {
    edge_distance_is_exact(p, edge.from, edge.to, distance)
  }
}

// An outline's depth is the true distance to its border, rounded up to a whole centimeter.
pub proof fn outline_depth_is_exact(outline: Outline, p: Point, distance: Int) {
  require 0 <= distance < max_distance_cm
  claim (-distance <= outline.depth(p) <= distance) == outline.is_near(p, distance)
}

proof fn margin_is_exact(strip: Strip, p: Point, distance: Int) {
  require distance >= 0
  claim (strip.buffer - strip.margin(p) <= distance) == is_near_path(p, strip.course, distance)

  path_distance_is_exact(p, strip.course, distance)
}

// Outside a strip, its depth is its buffer, less the true distance to its course, rounded up.
pub proof fn strip_depth_is_exact(strip: Strip, p: Point, distance: Int) {
  require distance >= strip.buffer
  claim (strip.buffer - strip.depth(p) <= distance) == is_near_path(p, strip.course, distance)

  margin_is_exact(strip, p, distance)
}
