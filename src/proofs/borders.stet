// Why crossing a retraced edge takes nobody into an outline, or out of it.
part of geometry

proof fn path_edges_join_points(path: [Point], count: Int) {
  require 1 <= count <= path.size
  claim path_edges(path, count).size == count - 1
  claim every i in 0..count - 1 {
    path_edges(path, count)[i] == Edge { from: path[i], to: path[i + 1] }
  }

  decreases count

  if count > 1 { path_edges_join_points(path, count - 1) }
}

proof fn ring_edges_leave_corners(corners: [Point]) {
  spec edges = ring_edges(corners)
  claim edges.size == corners.size
  claim every i, edge in edges {
    edge.from == corners[i] and edge.to == corners[if i + 1 < corners.size { i + 1 } else { 0 }]
  }

  if corners.size > 0 { path_edges_join_points(corners, corners.size) }
}

// What the walk of circles.stet changes for an edge by stepping over it.
spec fn drift(edge: Edge, center: Point, spot: Point) -> Int {
  opaque

  crossing(spot, edge.from, edge.to)
    - crossing(center, edge.from, edge.to)
    - (swept(edge.to, center, spot) - swept(edge.from, center, spot))
}

proof fn path_drift(path: [Point], count: Int, center: Point, spot: Point) {
  require 1 <= count <= path.size
  claim path_edges(path, count).sum(edge => drift(edge, center, spot))
    == crossings(spot, path, count)
      - crossings(center, path, count)
      - (swept(path[count - 1], center, spot) - swept(path[0], center, spot))
  decreases count

  if count > 1 { path_drift(path, count - 1, center, spot) }
}

proof fn ring_drift(outline: Outline, center: Point, spot: Point) {
  claim ring_edges(outline.corners).sum(edge => drift(edge, center, spot))
    == outline.turns(spot) - outline.turns(center)

  path_drift(outline.corners, outline.corners.size, center, spot)
}

// Takes away one edge at a time, or else an edge and its way back.
proof fn retraced_edges_cancel(edges: [Edge], gain: fn(Edge) -> Int) {
  require every edge: Edge { gain(edge.back()) == -gain(edge) }
  require every edge: Edge {
    if is_border(edges, edge) { gain(edge) == 0 }
  }

  claim edges.sum(gain) == 0
  decreases edges.size

  if edges.last() is some(last) {
    rest = edges[..edges.size - 1]
    prove gain(last.back()) == -gain(last)
    if gain(last) == 0 {
      retraced_edges_cancel(rest, gain)
    } else {
      // It isn't on the border, so it has a way back.
      prove not is_border(edges, last) and rest.count_of(last.back()) > 0
      if rest.find(last.back()) is some(at) {
        sum_without(rest, at, gain)
        prove every edge: Edge { is_border(rest.without(at), edge) == is_border(edges, edge) }
        retraced_edges_cancel(rest.without(at), gain)
      }
    }
  }
}
