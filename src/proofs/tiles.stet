// Why one spot of a tile can speak for all of it.
part of geometry

proof fn probe_is_nearest(tile: Tile, center: Point, radius: Int) {
  spec probe = tile.nearest_to(center)
  claim every spot: Point {
    if tile.has(spot) and is_within(spot, center, radius) { is_within(probe, center, radius) }
  } by {
    // The probe is no farther east or west than the spot.
    between_is_shorter(probe.x - center.x, 1, spot.x - center.x)

    // Nor is it farther north or south.
    between_is_shorter(probe.y - center.y, 1, spot.y - center.y)
  }
}

proof fn straight_is_shorter(dx: Int, dy: Int, reach: Int) {
  require dx.abs() + dy.abs() <= reach
  claim square(dx) + square(dy) <= square(reach)
}

// An edge that covers any of a tile is near the probe, and one that's very near covers it all.
proof fn probe_settles_tile(tile: Tile, probe: Point, reach: Int, buffer: Int) {
  require max(probe.x - tile.low.x, tile.high.x - probe.x)
      + max(probe.y - tile.low.y, tile.high.y - probe.y)
    <= reach
  claim every spot: Point, edge: Edge {
    if tile.has(spot) {
      if is_near_edge(spot, edge.from, edge.to, buffer) {
        is_near_edge(probe, edge.from, edge.to, buffer + reach)
      } else {
        not is_near_edge(probe, edge.from, edge.to, buffer - reach)
      }
    }
  } by {
    straight_is_shorter(spot.x - probe.x, spot.y - probe.y, reach)
    edge_near_after_step(spot, probe, reach, edge.from, edge.to, buffer)
    edge_near_after_step(probe, spot, reach, edge.from, edge.to, buffer - reach)
  }
}
