// Checks that an outline is drawn so that there's no doubt which ground it encloses.
//
// Its lines divide the ground into regions. Someone who looks at the drawing takes each line
// between two regions to have the inside on just one side. The winding count says the same if the
// outline runs along each such line once, and always has the inside on the same hand.

import ./geometry { Edge, Point, leftward, max_coordinate }

fn west(edge: Edge) -> Int { min(edge.from.x, edge.to.x) }

fn east(edge: Edge) -> Int { max(edge.from.x, edge.to.x) }

// Orders points from west to east and then from south to north, and so along any straight line.
fn rank(p: Point) -> Int { p.x * (2 * max_coordinate + 1) + p.y }

fn is_rising(edge: Edge) -> Bool { rank(edge.from) < rank(edge.to) }

// Whether the ends of `other` are on opposite sides of the line of `edge`, with neither on it.
fn splits(edge: Edge, other: Edge) -> Bool {
  leftward(other.from, edge.from, edge.to).sign() * leftward(other.to, edge.from, edge.to).sign()
    < 0
}

// A corner that's repeated at once makes no edge.
fn edges_of(corners: [Point]) -> List<Edge> {
  var edges = geometry.edges_around(corners)
  edges.retain(edge => edge.from != edge.to)
  edges
}

// Whether two edges cross between their ends.
fn crosses_itself(corners: [Point]) -> Bool {
  var edges = edges_of(corners)
  edges.sort_by_int(west)
  for i, edge in edges {
    for other in edges[i + 1..] {
      if west(other) >= east(edge) { break }
      if splits(edge, other) and splits(other, edge) { return true }
    }
  }

  false
}

// Cuts the edge at each corner that's on it, and visits the pieces, which run the way that it does.
// `corners` is in order of rank, with no repeats.
fn each_piece(edge: Edge, corners: [Point], visit: fn(Edge)) {
  rising = if is_rising(edge) { edge } else { edge.back() }
  var from = rising.from
  for to in corners[corners.partition_point(corner => rank(corner) <= rank(from))..] {
    if leftward(to, edge.from, edge.to) != 0 { continue }
    visit(if is_rising(edge) { Edge { from, to } } else { Edge { from: to, to: from } })
    if to == rising.to { return }
    from = to
  }
}

// Orders the pieces that leave one corner counterclockwise.
fn turns_before(one: Edge, other: Edge) -> Bool {
  if is_rising(one) != is_rising(other) { return is_rising(one) }
  leftward(other.to, one.from, one.to) > 0
}

// Numbers the region to the left of each piece, by walking around that region. `pieces` has each
// piece in both directions. They're all joined up, so a region has only one border.
fn regions_to_left(pieces: [Edge]) -> Map<Edge, Int> {
  var next = Map<Edge, Edge>()
  for _, fan in pieces.group_by(piece => piece.from) {
    var around = copy fan
    around.sort_with(turns_before)
    for i, piece in around { next[around[(i + 1) % around.size].back()] = piece }
  }

  var regions = Map<Edge, Int>()
  for region, start in pieces {
    var piece = start
    while not regions.has(piece) {
      regions[piece] = region
      piece = next.get(piece) else panic("each piece is listed in both directions")
    }
  }

  regions
}

// `laps` says how many more times the outline runs along each piece than back along it.
fn borders_agree(laps: Map<Edge, Int>) -> Bool {
  regions = regions_to_left(laps.keys())
  var directions = Map<Int, Int>()  // 1 if the outline keeps the region on its left, or else -1
  for piece, count in laps {
    region = regions.get(piece) else panic("each piece has a region")

    // A way in to a hole, or across to an island, has the same region on both sides.
    if regions.get(piece.back()) == region { continue }
    if count is not (1 | -1) or directions.get_or_insert(region, count) != count { return false }
  }

  not directions.is_empty()
}

// Whether the outline encloses some ground, and leaves no doubt which. It may touch itself.
pub fn is_unambiguous(outline: [Point]) -> Bool {
  if crosses_itself(outline) { return false }
  edges = edges_of(outline)
  var corners = edges.map(edge => edge.from)
  corners.sort_by_int(rank)
  corners.dedup()

  // Most outlines never touch themselves, and those need no more work.
  var is_cut = false
  for edge in edges {
    each_piece(edge, corners, piece => if piece != edge { is_cut = true })
  }

  if corners.size == edges.size and not is_cut { return corners.size >= 3 }

  var laps = Map<Edge, Int>()
  for edge in edges {
    each_piece(edge, corners, piece => {
      laps.get_or_insert(piece, 0) += 1
      laps.get_or_insert(piece.back(), 0) -= 1
    })
  }

  borders_agree(laps)
}
