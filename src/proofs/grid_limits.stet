// Why no outline goes around a point on the limits of the grid. All of its corners lie to one side,
// so what an edge adds to the turns depends only on its ends, and around the outline that cancels.
part of geometry

pub spec fn is_on_limit(p: Point) -> Bool { max(p.x.abs(), p.y.abs()) == max_coordinate_cm }

// An edge's crossing is this of its end, less this of its start.
spec fn level(corner: Point, p: Point) -> Int {
  if p.x == -max_coordinate_cm {
    return if corner.y > p.y { 1 } else { 0 }
  }

  if p.y == -max_coordinate_cm and corner.y == p.y and corner.x > p.x { -1 } else { 0 }
}

spec fn surplus(edge: Edge, p: Point) -> Int {
  opaque

  crossing(p, edge.from, edge.to) - (level(edge.to, p) - level(edge.from, p))
}

proof fn passing_edge_has_no_surplus(edge: Edge, p: Point) {
  require is_on_limit(p)
  claim surplus(edge.back(), p) == -surplus(edge, p)
  claim surplus(edge, p) == 0 or is_near_edge(p, edge.from, edge.to, 0)

  (a, b) = (edge.from, edge.to)
  near_both_ways(p, b, a, 0)
  if leftward(p, a, b) == 0 {
    if a.y <= p.y < b.y { edge_meets_first_leg(p, p, 0, a, b) }
    if b.y <= p.y < a.y { edge_meets_first_leg(p, p, 0, b, a) }
    if a.x <= p.x < b.x { edge_meets_second_leg(p, p, p, 0, a, b) }
    if b.x <= p.x < a.x { edge_meets_second_leg(p, p, p, 0, b, a) }
  }
}

proof fn path_surplus(path: [Point], count: Int, p: Point) {
  require 1 <= count <= path.size
  claim path_edges(path, count).sum(edge => surplus(edge, p))
    == crossings(p, path, count) - (level(path[count - 1], p) - level(path[0], p))
  decreases count

  if count > 1 { path_surplus(path, count - 1, p) }
}

proof fn only_a_border_reaches_the_limit(outline: Outline, p: Point) {
  require is_on_limit(p)
  claim outline.has(p) == outline.is_near(p, 0)

  if not outline.is_near(p, 0) {
    edges = ring_edges(outline.corners)
    prove every edge: Edge {
      surplus(edge.back(), p) == -surplus(edge, p)
        and (surplus(edge, p) == 0 or not is_border(edges, edge))
    } by {
      passing_edge_has_no_surplus(edge, p)
    }

    retraced_edges_cancel(edges, edge => surplus(edge, p))
    path_surplus(outline.corners, outline.corners.size, p)
  }
}

// An outline holds no circle that reaches the limits of the grid.
pub proof fn limit_is_never_deep(outline: Outline, center: Point, radius: Length, p: Point) {
  require is_on_limit(p), is_within(p, center, radius)
  claim outline.depth(center) <= radius

  only_a_border_reaches_the_limit(outline, p)
  outline_depth_settles_circle(outline, center, radius, p)
  prove every edge: Edge {
    if is_near_edge(p, edge.from, edge.to, 0) { is_near_edge(center, edge.from, edge.to, radius) }
  } by {
    edge_near_after_step(p, center, radius, edge.from, edge.to, 0)
  }
}
