// Why one spot of a tile can speak for all of it.
part of geometry

proof fn probe_is_nearest(tile: Tile, center: Point, radius: Int) {
  spec probe = tile.nearest_to(center)
  claim every spot: Point {
    if tile.has(spot) and is_within(spot, center, radius) { is_within(probe, center, radius) }
  } by {
    // The probe is no farther east or west than the spot.
    between_is_shorter(probe.x - center.x, 1, spot.x - center.x)

    // Nor is it farther north or south.
    between_is_shorter(probe.y - center.y, 1, spot.y - center.y)
  }
}

// An edge that covers any of a tile is near the probe, and one that's very near covers it all.
proof fn probe_settles_tile(tile: Tile, probe: Point, buffer: Int) {
  require tile.has(probe)
  claim every spot: Point, edge: Edge {
    if tile.has(spot) {
      if is_near_edge(spot, edge.from, edge.to, buffer) {
        is_near_edge(probe, edge.from, edge.to, buffer + tile.span())
      } else {
        not is_near_edge(probe, edge.from, edge.to, buffer - tile.span())
      }
    }
  } by {
    edge_near_after_step(spot, probe, tile.span(), edge.from, edge.to, buffer)
    edge_near_after_step(probe, spot, tile.span(), edge.from, edge.to, buffer - tile.span())
  }
}
