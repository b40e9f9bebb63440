// Why a piece has the same spots in its tile as the shape that it was cut from.
part of geometry

// No outline has more corners than this.
const max_turns = 1 << 56

spec fn total_drift(edges: [Edge], start: Point, end: Point) -> Int {
  edges.sum(edge => drift(edge, start, end))
}

// The turns at a spot of the tile come out the same if the walk goes by way of another spot.
spec fn is_steady(turns: Int, edges: [Edge], tile: Tile) -> Bool {
  (every spot: Point {
    if tile.has(spot) {
      (turns + total_drift(edges, tile.low, spot)).abs() <= max_turns
    }
  })
    and every via: Point, spot: Point {
      if tile.has(via) and tile.has(spot) {
        total_drift(edges, via, spot)
          == total_drift(edges, tile.low, spot) - total_drift(edges, tile.low, via)
      }
    }
}

spec fn is_on_line_between(p: Point, a: Point, b: Point) -> Bool {
  leftward(p, a, b) == 0 and straddles(a.x - p.x, b.x - p.x) and straddles(a.y - p.y, b.y - p.y)
}

proof fn no_length_is_no_step(dx: Int, dy: Int) {
  require square(dx) + square(dy) <= 0
  claim dx == 0 and dy == 0
}

proof fn share_is_between(p: Point, a: Point, b: Point, share: Share) {
  require is_near_at(p, a, b, share, 0)
  claim is_on_line_between(p, a, b)

  (t, w) = (share.part, share.whole)
  no_length_is_no_step(w * (p.x - a.x) - t * (b.x - a.x), w * (p.y - a.y) - t * (b.y - a.y))
}

proof fn product_is_between(factor: Int, low: Int, n: Int, high: Int) {
  require low <= n <= high
  claim if factor > 0 {
    factor * low <= factor * n <= factor * high
  } else {
    factor * high <= factor * n <= factor * low
  }
}

proof fn edge_stays_in_its_box(p: Point, a: Point, b: Point) {
  claim if is_near_edge(p, a, b, 0) { is_on_line_between(p, a, b) }

  prove every share: Share {
    if is_near_at(p, a, b, share, 0) { is_on_line_between(p, a, b) }
  } by {
    share_is_between(p, a, b, share)
  }
}

proof fn missing_edge_is_to_one_side(edge: Edge, tile: Tile, p: Point, q: Point) {
  require edge.misses(tile), tile.has(p), tile.has(q)

  spec (a, b) = (edge.from, edge.to)
  claim max(a.x, b.x) < tile.low.x
    or min(a.x, b.x) > tile.high.x
    or max(a.y, b.y) < tile.low.y
    or min(a.y, b.y) > tile.high.y
    or not straddles(leftward(p, a, b), leftward(q, a, b))

  Tile { low, high } = tile
  product_is_between(b.x - a.x, low.y - a.y, p.y - a.y, high.y - a.y)
  product_is_between(b.y - a.y, low.x - a.x, p.x - a.x, high.x - a.x)
  product_is_between(b.x - a.x, low.y - a.y, q.y - a.y, high.y - a.y)
  product_is_between(b.y - a.y, low.x - a.x, q.x - a.x, high.x - a.x)
}

proof fn missing_edge_adds_nothing(edge: Edge, tile: Tile, start: Point, end: Point) {
  require edge.misses(tile), tile.has(start), tile.has(end)
  claim drift(edge, start, end) == 0
  claim not is_near_edge(end, edge.from, edge.to, 0)

  (a, b) = if edge.from.x <= edge.to.x { (edge.from, edge.to) } else { (edge.to, edge.from) }
  turn = Point { x: end.x, y: start.y }
  missing_edge_is_to_one_side(edge, tile, start, turn)
  missing_edge_is_to_one_side(edge, tile, turn, end)
  prove crossing(turn, a, b) == crossing(start, a, b)
  prove if a.x <= end.x < b.x { not straddles(leftward(turn, a, b), leftward(end, a, b)) }
  crossing_by_quarter(turn, a, b)
  crossing_by_quarter(end, a, b)
  edge_stays_in_its_box(end, edge.from, edge.to)
}

proof fn missing_edges_add_nothing(edges: [Edge], tile: Tile) {
  spec nearby = edges.filter(edge => not edge.misses(tile))
  claim every start: Point, end: Point {
    if tile.has(start) and tile.has(end) {
      total_drift(nearby, start, end) == total_drift(edges, start, end)
    }
  } by {
    prove every edge in edges {
      if edge.misses(tile) { drift(edge, start, end) == 0 }
    } by {
      missing_edge_adds_nothing(edge, tile, start, end)
    }
  }

  claim every spot: Point, edge: Edge {
    if tile.has(spot) and edge.misses(tile) { not is_near_edge(spot, edge.from, edge.to, 0) }
  } by {
    missing_edge_adds_nothing(edge, tile, spot, spot)
  }
}

proof fn sum_in_two_parts(edges: [Edge], is_first: fn(Edge) -> Bool, f: fn(Edge) -> Int) {
  claim edges.sum(f)
    == edges.filter(is_first).sum(f) + edges.filter(edge => not is_first(edge)).sum(f)
}

proof fn retraced_edges_add_nothing(edges: [Edge], start: Point, end: Point) {
  claim total_drift(edges.filter(edge => not is_retraced(edges, edge)), start, end)
    == total_drift(edges, start, end)

  retraced_edges_cancel(
    edges.filter(edge => is_retraced(edges, edge)),
    edge => drift(edge, start, end),
  )
  sum_in_two_parts(edges, edge => is_retraced(edges, edge), edge => drift(edge, start, end))
}

proof fn crossings_are_few(p: Point, path: [Point], count: Int) {
  require count >= 1
  claim crossings(p, path, count).abs() < count
}

spec fn counts_in(tile: Tile, ring: [Edge], edge: Edge) -> Bool {
  not edge.misses(tile) and not is_retraced(ring, edge)
}

proof fn filter_twice(edges: [Edge], first: fn(Edge) -> Bool, second: fn(Edge) -> Bool) {
  claim edges.filter(first).filter(second) == edges.filter(edge => second(edge) and first(edge))
}

proof fn border_settles_tile(outline: Outline, tile: Tile, kept: [Edge]) {
  spec ring = ring_edges(outline.corners)
  spec traced = ring.filter(edge => not is_retraced(ring, edge))

  require kept == ring.filter(edge => counts_in(tile, ring, edge))

  claim every start: Point, end: Point {
    if tile.has(start) and tile.has(end) {
      total_drift(kept, start, end) == outline.turns(end) - outline.turns(start)
    }
  } by {
    ring_drift(outline, start, end)
    retraced_edges_add_nothing(ring, start, end)
  }

  claim every spot: Point { outline.turns(spot).abs() <= max_turns } by {
    crossings_are_few(spot, outline.corners, outline.corners.size)
  }

  claim every spot: Point {
    if tile.has(spot) { is_near_any(spot, kept, 0) == outline.is_near(spot, 0) }
  } by {
    prove every edge in kept {
      if is_near_edge(spot, edge.from, edge.to, 0) { outline.is_near(spot, 0) }
    } by {
      near_both_ways(spot, edge.from, edge.to, 0)
    }

    prove every edge: Edge {
      if is_border(ring, edge) and is_near_edge(spot, edge.from, edge.to, 0) { kept.has(edge) }
    }
  }

  filter_twice(ring, edge => not is_retraced(ring, edge), edge => not edge.misses(tile))
  prove kept == traced.filter(edge => not edge.misses(tile))
  missing_edges_add_nothing(traced, tile)
}
