// Why one spot of a tile can speak for all of it, and two for all of a row between them.
part of geometry

proof fn probe_is_nearest(tile: Tile, center: Point, radius: Int) {
  spec probe = tile.nearest_to(center)
  claim every spot: Point {
    if tile.has(spot) and is_within(spot, center, radius) { is_within(probe, center, radius) }
  } by {
    // The probe is no farther east or west than the spot.
    between_is_shorter(probe.x - center.x, 1, spot.x - center.x)

    // Nor is it farther north or south.
    between_is_shorter(probe.y - center.y, 1, spot.y - center.y)
  }
}

proof fn corner_is_farthest(tile: Tile, center: Point, radius: Int) {
  spec corner = tile.farthest_from(center)
  claim every spot: Point {
    if tile.has(spot) and is_within(corner, center, radius) { is_within(spot, center, radius) }
  } by {
    squares_keep_order((spot.x - center.x).abs(), (corner.x - center.x).abs())
    squares_keep_order((spot.y - center.y).abs(), (corner.y - center.y).abs())
  }
}

proof fn straight_is_shorter(dx: Int, dy: Int, half_span: Int) {
  require dx.abs() + dy.abs() <= half_span
  claim square(dx) + square(dy) <= square(half_span)
}

// An edge that covers any of a tile is near the probe, and one that's very near covers it all.
proof fn probe_settles_tile(tile: Tile, probe: Point, half_span: Int, buffer: Int) {
  require max(probe.x - tile.low.x, tile.high.x - probe.x)
      + max(probe.y - tile.low.y, tile.high.y - probe.y)
    <= half_span
  claim every spot: Point, edge: Edge {
    if tile.has(spot) {
      if is_near_edge(spot, edge.from, edge.to, buffer) {
        is_near_edge(probe, edge.from, edge.to, buffer + half_span)
      } else {
        not is_near_edge(probe, edge.from, edge.to, buffer - half_span)
      }
    }
  } by {
    straight_is_shorter(spot.x - probe.x, spot.y - probe.y, half_span)
    edge_near_after_step(spot, probe, half_span, edge.from, edge.to, buffer)
    edge_near_after_step(probe, spot, half_span, edge.from, edge.to, buffer - half_span)
  }
}

// Blends two offsets, each of which is within `distance` once it's divided by its `whole`.
proof fn blend_is_shorter(
  x: Int,
  y: Int,
  w: Int,
  dx: Int,
  dy: Int,
  v: Int,
  m: Int,
  n: Int,
  distance: Int,
) {
  require w > 0, v > 0, m >= 0, n >= 0, distance >= 0
  require square(x) + square(y) <= square(w * distance)
  require square(dx) + square(dy) <= square(v * distance)
  claim square(m * v * x + n * w * dx) + square(m * v * y + n * w * dy)
    <= square((m + n) * w * v * distance)

  scaled_step(x, y, w * distance, m * v)
  scaled_step(dx, dy, v * distance, n * w)
  triangle_inequality(
    m * v * x,
    m * v * y,
    m * v * (w * distance),
    n * w * dx,
    n * w * dy,
    n * w * (v * distance),
  )
}

// The point of the edge that's near the spot is as far between the other two as the spot is.
proof fn near_between(
  edge: Edge,
  west: Point,
  one: Share,
  east: Point,
  other: Share,
  spot: Point,
  distance: Int,
) {
  require west.y == spot.y, east.y == spot.y, west.x < spot.x < east.x
  require is_near_at(west, edge.from, edge.to, one, distance)
  require is_near_at(east, edge.from, edge.to, other, distance)
  claim is_near_edge(spot, edge.from, edge.to, distance)

  (a, b) = (edge.from, edge.to)
  (m, n) = (east.x - spot.x, spot.x - west.x)
  (t, w, u, v) = (one.part, one.whole, other.part, other.whole)
  (x, y) = (w * (west.x - a.x) - t * (b.x - a.x), w * (west.y - a.y) - t * (b.y - a.y))
  (dx, dy) = (v * (east.x - a.x) - u * (b.x - a.x), v * (east.y - a.y) - u * (b.y - a.y))
  share = Share { part: m * v * t + n * w * u, whole: (m + n) * w * v }
  blend_is_shorter(x, y, w, dx, dy, v, m, n, distance)

  // The spot's offset from that point is the blend, in each direction.
  prove share.whole * (spot.x - a.x) - share.part * (b.x - a.x) == m * v * x + n * w * dx
  prove share.whole * (spot.y - a.y) - share.part * (b.y - a.y) == m * v * y + n * w * dy
  prove 0 <= share.part <= share.whole and share.whole > 0
}

// The ground near one edge is convex.
proof fn edge_covers_between(edge: Edge, west: Point, east: Point, distance: Int) {
  require west.y == east.y
  require is_near_edge(west, edge.from, edge.to, distance)
  require is_near_edge(east, edge.from, edge.to, distance)
  claim every spot: Point {
    if spot.y == west.y and west.x <= spot.x <= east.x {
      is_near_edge(spot, edge.from, edge.to, distance)
    }
  }

  prove every spot: Point, one: Share, other: Share {
    if spot.y == west.y
        and west.x < spot.x < east.x
        and is_near_at(west, edge.from, edge.to, one, distance)
        and is_near_at(east, edge.from, edge.to, other, distance) {
      is_near_edge(spot, edge.from, edge.to, distance)
    }
  } by {
    near_between(edge, west, one, east, other, spot, distance)
  }
}
