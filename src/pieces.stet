// Cuts an outline or a strip down to one tile. A piece has the same spots there as the whole shape,
// but keeps only the edges that reach the tile, so the smaller the tile, the cheaper it is to ask.
part of geometry

// An outline's piece knows how often the outline goes around the tile's southwest corner, and a
// strip's knows its buffer. Once one edge of a strip covers the tile, its piece is simply full.
type Fill = turns(Int) | buffer(Length) | full

pub type Piece { pub readonly tile: Tile, edges: List<Edge>, fill: Fill }
  claim if @fill is :turns(turns) { is_steady(turns, @edges, @tile) }

// This means nothing for a spot outside the piece's tile.
pub spec fn Piece.covers(self, spot: Point) -> Bool {
  opaque

  match @fill {
    :turns(turns) =>
      turns + total_drift(@edges, @tile.low, spot) != 0 or is_near_any(spot, @edges, 0)
    :buffer(buffer) => is_near_any(spot, @edges, buffer)
    :full => true
  }
}

// Whether the edge passes wholly to one side of the tile.
fn Edge.misses(self, tile: Tile) -> Bool {
  Tile { low, high } = tile
  if max(@from.x, @to.x) < low.x or min(@from.x, @to.x) > high.x { return true }
  if max(@from.y, @to.y) < low.y or min(@from.y, @to.y) > high.y { return true }

  // These are the tile's corners that lie farthest to the edge's left, and to its right.
  (left_x, right_x) = if @to.y > @from.y { (low.x, high.x) } else { (high.x, low.x) }
  (left_y, right_y) = if @to.x > @from.x { (high.y, low.y) } else { (low.y, high.y) }
  leftward(Point { x: left_x, y: left_y }, @from, @to) < 0
    or leftward(Point { x: right_x, y: right_y }, @from, @to) > 0
}

// What the edge adds to the turns around someone who walks east or west from `start`, and then
// north or south to `end`. It's 0 unless the walk meets the edge.
fn Edge.turns_gained(self, start: Point, end: Point) -> Int {
  claim result == drift(self, start, end)

  crossing(end, @from, @to)
    - crossing(start, @from, @to)
    - (passing(@to, start, end) - passing(@from, start, end))
}

// 1 if that walk goes south past a corner to its east, -1 if north, and otherwise 0.
fn passing(corner: Point, start: Point, end: Point) -> Int {
  if corner.x <= end.x { return 0 }
  if end.y < corner.y <= start.y { 1 } else if start.y < corner.y <= end.y { -1 } else { 0 }
}

fn turns_after_walk(turns: Int, edges: [Edge], start: Point, end: Point) -> Int {
  proved require (turns + total_drift(edges, start, end)).abs() <= max_turns
  claim result == turns + total_drift(edges, start, end)

  var gained = 0
  for edge in edges { gained += edge.turns_gained(start, end) }

  turns + gained
}

pub fn Piece.has(self, spot: Point) -> Bool {
  proved require @tile.has(spot)
  claim result == @covers(spot)

  match @fill {
    :turns(turns) => turns_after_walk(turns, @edges, @tile.low, spot) != 0
      or @edges.any(edge => edge.is_near(spot, 0))
    :buffer(buffer) => @edges.any(edge => edge.is_near(spot, buffer))
    :full => true
  }
}

// With no edges, a piece has all of its tile's spots or none.
pub fn Piece.is_full(self) -> Bool {
  claim if result {
    every spot: Point { @covers(spot) }
  }

  @edges.is_empty() and @has(@tile.low)
}

pub fn Piece.is_blank(self) -> Bool {
  claim if result {
    every spot: Point { not @covers(spot) }
  }

  @edges.is_empty() and not @has(@tile.low)
}

// The edges that reach the tile, without the retraced lines. Unlike `border`, it keeps an edge that
// runs against the border, since the turns would be miscounted without it.
fn Outline.edges_in(self, tile: Tile) -> List<Edge> {
  claim is_steady(@turns(tile.low), result, tile)
  claim every spot: Point {
    if tile.has(spot) {
      @turns(tile.low) + total_drift(result, tile.low, spot) == @turns(spot)
        and is_near_any(spot, result, 0) == @is_near(spot, 0)
    }
  }

  spec ring = ring_edges(@corners)
  proof ring_edges_leave_corners(@corners)
  var edges = List<Edge>()
  for i, tracing in @tracings {
    // The edges kept so far are just those that reach the tile and aren't retraced.
    invariant edges == ring[..i].filter(edge => counts_in(tile, ring, edge))

    edge = edge_from(@corners, i)
    if not edge.misses(tile) and tracing is not :retraced { edges.push(edge) }
  }

  proof border_settles_tile(self, tile, edges)
  edges
}

pub fn Outline.piece(self, tile: Tile) -> Piece {
  claim result.tile == tile
  claim every spot: Point {
    if tile.has(spot) { result.covers(spot) == @has(spot) }
  }

  Piece { tile, edges: @edges_in(tile), fill: :turns(@winding(tile.low)) }
}

fn strip_piece(edges: [Edge], buffer: Length, tile: Tile) -> Piece {
  claim result.tile == tile
  claim every spot: Point {
    if tile.has(spot) { result.covers(spot) == is_near_any(spot, edges, buffer) }
  }

  match take tile.sift(edges, buffer) {
    :covered => Piece { tile, edges: [], fill: :full }
    :nearby(nearby) => Piece { tile, edges: nearby, fill: :buffer(buffer) }
  }
}

pub fn Strip.piece(self, tile: Tile) -> Piece {
  claim result.tile == tile
  claim every spot: Point {
    if tile.has(spot) { result.covers(spot) == @has(spot) }
  }

  strip_piece(@edges(), @buffer, tile)
}

pub fn Piece.cut_to(self, tile: Tile) -> Piece {
  proved require @tile.holds(tile)
  claim result.tile == tile
  claim every spot: Point {
    if tile.has(spot) { result.covers(spot) == @covers(spot) }
  }

  proof missing_edges_add_nothing(@edges, tile)

  match @fill {
    :turns(turns) => Piece {
      tile,
      edges: @edges.filter(edge => not edge.misses(tile)),
      fill: :turns(turns_after_walk(turns, @edges, @tile.low, tile.low)),
    }
    :buffer(buffer) => strip_piece(@edges, buffer, tile)
    :full => Piece { tile, edges: [], fill: :full }
  }
}
