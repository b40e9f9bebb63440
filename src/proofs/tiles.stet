// Why one spot of a tile can speak for all of it.
part of geometry

proof fn probe_is_nearest(tile: Tile, center: Point, radius: Int) {
  spec probe = tile.nearest_to(center)
  claim every spot: Point {
    if tile.has(spot) and is_within(spot, center, radius) { is_within(probe, center, radius) }
  } by {
    between_is_shorter(probe.x - center.x, 1, spot.x - center.x)
    between_is_shorter(probe.y - center.y, 1, spot.y - center.y)
  }
}

proof fn tile_is_within_span(tile: Tile, spot: Point, probe: Point) {
  require tile.has(spot), tile.has(probe)
  claim is_within(spot, probe, tile.span()) and is_within(probe, spot, tile.span())
}

// An edge that covers any of a tile is near the probe, and one that's very near covers it all.
proof fn probe_settles_tile(tile: Tile, probe: Point, buffer: Int) {
  require tile.has(probe)
  claim every spot: Point, edge: Edge {
    if tile.has(spot) {
      if is_near_edge(spot, edge.from, edge.to, buffer) {
        is_near_edge(probe, edge.from, edge.to, buffer + tile.span())
      } else {
        not is_near_edge(probe, edge.from, edge.to, buffer - tile.span())
      }
    }
  } by {
    tile_is_within_span(tile, spot, probe)
    edge_near_after_step(spot, probe, tile.span(), edge.from, edge.to, buffer)
    edge_near_after_step(probe, spot, tile.span(), edge.from, edge.to, buffer - tile.span())
  }
}
