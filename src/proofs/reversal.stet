// Why the direction of a shape's points makes no difference to a depth.
part of geometry

proof fn reversed_path_is_as_near(p: Point, path: [Point], distance: Int) {
  claim if is_near_path(p, path, distance) { is_near_path(p, path.reversed(), distance) }

  back = path.reversed()
  prove every i in 1..path.size {
    if is_near_edge(p, path[i - 1], path[i], distance) { is_near_path(p, back, distance) }
  } by {
    near_both_ways(p, path[i - 1], path[i], distance)
  }
}

proof fn reversed_crossings(p: Point, path: [Point], count: Int) {
  require 1 <= count <= path.size
  claim crossings(p, path.reversed(), count)
    == crossings(p, path, path.size - count + 1) - crossings(p, path, path.size)
  decreases count

  if count > 1 { reversed_crossings(p, path, count - 1) }
}

proof fn reversed_edges(path: [Point], count: Int, edge: Edge) {
  require 1 <= count <= path.size
  claim path_edges(path.reversed(), count).count_of(edge.back())
    == path_edges(path, path.size).count_of(edge)
      - path_edges(path, path.size - count + 1).count_of(edge)
  decreases count

  if count > 1 { reversed_edges(path, count - 1, edge) }
}

proof fn reversed_border(corners: [Point], edge: Edge) {
  require corners.size >= 1
  claim is_border(ring_edges(corners.reversed()), edge.back())
    == is_border(ring_edges(corners), edge)

  reversed_edges(corners, corners.size, edge)
  reversed_edges(corners, corners.size, edge.back())
}

proof fn reversed_outline_is_no_farther(one: Outline, other: Outline, p: Point) {
  require other.corners == one.corners or other.corners == one.corners.reversed()
  claim other.distance(p) <= one.distance(p)

  distance = one.distance(p)

  // It has the same border, either way around.
  edges = ring_edges(one.corners)
  prove every edge: Edge {
    if is_border(edges, edge) and is_near_edge(p, edge.from, edge.to, distance) {
      other.is_near(p, distance)
    }
  } by {
    reversed_border(one.corners, edge)
    near_both_ways(p, edge.from, edge.to, distance)
  }
}

pub proof fn reversal_keeps_outline_depth(one: Outline, other: Outline, p: Point) {
  require other.corners == one.corners or other.corners == one.corners.reversed()
  claim other.depth(p) == one.depth(p)

  reversed_outline_is_no_farther(one, other, p)
  reversed_outline_is_no_farther(other, one, p)
  reversed_crossings(p, one.corners, one.corners.size)

  // It goes around p as often, in the other direction.
  prove other.corners == one.corners or other.turns(p) == -one.turns(p)
}

proof fn reversed_strip_is_no_farther(one: Strip, other: Strip, p: Point) {
  require other.course == one.course.reversed(), other.buffer == one.buffer
  claim other.margin(p) >= one.margin(p)
  claim other.depth(p) >= one.depth(p) or one.margin(p) < 0

  distance = one.buffer - one.margin(p)
  reversed_path_is_as_near(p, one.course, distance)
  margin_is_exact(other, p, distance)

  // It has the same spots, and so covers the same circles.
  prove every spot: Point {
    if one.has(spot) { other.has(spot) }
  }

  prove if one.margin(p) >= 0 {
    one.has_circle(p, one.depth(p)) and other.has_circle(p, one.depth(p))
  }
}

pub proof fn reversal_keeps_strip_depth(one: Strip, other: Strip, p: Point) {
  require other.course == one.course.reversed(), other.buffer == one.buffer
  claim other.depth(p) == one.depth(p)

  reversed_strip_is_no_farther(one, other, p)
  reversed_strip_is_no_farther(other, one, p)
}
