// Checks that an outline is drawn so that there's no doubt which ground it encloses.
//
// Its lines divide the ground into regions. Someone who looks at the drawing takes each line
// between two regions to have the inside on just one side. The winding count says the same if the
// outline runs along each such line once, and always has the inside on the same hand.
//
// Two slips make a clear drawing of the wrong ground, so they're looked for as well: closed rings
// that are listed in turn, and a way back through different points.

import ./geometry { Edge, Outline, Point, leftward, max_coordinate }
import ./rings

pub type Fault = ambiguous | rings_in_turn | overlap

pub fn Fault.message(self) -> Text {
  match self {
    :ambiguous =>
      "must go once around some ground without crossing itself, and the other way around any hole"
    :rings_in_turn => "lists three or more closed rings in turn, so come back out of each hole or"
      + " island the same way before going to the next"
    :overlap => "has two edges that run along each other, so list the same points both ways"
  }
}

fn west(edge: Edge) -> Int { min(edge.from.x, edge.to.x) }

fn east(edge: Edge) -> Int { max(edge.from.x, edge.to.x) }

// Orders points from west to east and then from south to north, and so along any straight line.
fn rank(p: Point) -> Int { p.x * (2 * max_coordinate + 1) + p.y }

fn is_rising(edge: Edge) -> Bool { rank(edge.from) < rank(edge.to) }

fn made_rising(edge: Edge) -> Edge {
  if is_rising(edge) { edge } else { edge.back() }
}

// Whether the ends of `other` are on opposite sides of the line of `edge`, with neither on it.
fn splits(edge: Edge, other: Edge) -> Bool {
  leftward(other.from, edge.from, edge.to).sign() * leftward(other.to, edge.from, edge.to).sign()
    < 0
}

// A corner that's repeated at once makes no edge.
fn edges_of(corners: [Point]) -> List<Edge> {
  var edges = geometry.edges_around(corners)
  edges.retain(edge => edge.from != edge.to)
  edges
}

// Whether two edges cross between their ends. It leaves them sorted from west to east.
fn crosses_itself(edit edges: List<Edge>) -> Bool {
  edges.sort_by_int(west)
  for i, edge in edges {
    for other in edges[i + 1..] {
      if west(other) >= east(edge) { break }
      if splits(edge, other) and splits(other, edge) { return true }
    }
  }

  false
}

// Cuts the edge at each corner that's on it, and visits the pieces, which run the way that it does.
// `corners` is in order of rank, with no repeats.
fn each_piece(edge: Edge, corners: [Point], visit: fn(Edge)) {
  rising = made_rising(edge)
  var from = rising.from
  for to in corners[corners.partition_point(corner => rank(corner) <= rank(from))..] {
    if leftward(to, edge.from, edge.to) != 0 { continue }
    visit(if is_rising(edge) { Edge { from, to } } else { Edge { from: to, to: from } })
    if to == rising.to { return }
    from = to
  }
}

// Orders the pieces that leave one corner counterclockwise.
fn turns_before(one: Edge, other: Edge) -> Bool {
  if is_rising(one) != is_rising(other) { return is_rising(one) }
  leftward(other.to, one.from, one.to) > 0
}

// Numbers the region to the left of each piece, by walking around that region. `pieces` has each
// piece in both directions. They're all joined up, so a region has only one border.
fn regions_to_left(pieces: [Edge]) -> Map<Edge, Int> {
  var next = Map<Edge, Edge>()
  next.reserve(pieces.size)
  for _, fan in pieces.group_by(piece => piece.from) {
    var around = copy fan
    around.sort_with(turns_before)
    for i, piece in around { next[around[(i + 1) % around.size].back()] = piece }
  }

  var regions = Map<Edge, Int>()
  regions.reserve(pieces.size)
  for region, start in pieces {
    var piece = start
    while not regions.has(piece) {
      regions[piece] = region
      piece = next.get(piece) else panic("each piece is listed in both directions")
    }
  }

  regions
}

// `laps` says how many more times the outline runs along each piece than back along it.
fn borders_agree(laps: Map<Edge, Int>) -> Bool {
  regions = regions_to_left(laps.keys())
  var directions = Map<Int, Int>()  // 1 if the outline keeps the region on its left, or else -1
  for piece, count in laps {
    region = regions.get(piece) else panic("each piece has a region")

    // A way in to a hole, or across to an island, has the same region on both sides.
    if regions.get(piece.back()) == region { continue }
    if count is not (1 | -1) or directions.get_or_insert(region, count) != count { return false }
  }

  not directions.is_empty()
}

fn is_cut(edge: Edge, corners: [Point]) -> Bool {
  var is_whole = true
  each_piece(edge, corners, piece => is_whole = piece == edge)
  not is_whole
}

// Whether two different edges run along each other, and so share a piece. All of them are rising.
fn has_overlap(edges: [Edge], corners: [Point]) -> Bool {
  var owners = Map<Edge, Edge>(), is_shared = false
  for edge in edges {
    each_piece(edge, corners, piece => {
      if owners.get_or_insert(piece, edge) != edge { is_shared = true }
    })
  }

  is_shared
}

// There's none if the outline encloses some ground, leaves no doubt which, and has neither slip. It
// may touch itself.
pub fn fault_in(outline: Outline) -> Fault? {
  var edges = edges_of(outline.corners)
  var corners = edges.map(edge => edge.from)
  corners.sort_by_int(rank)
  corners.dedup()

  // Each closed ring repeats a corner.
  repeats = edges.size - corners.size
  if repeats >= 3 and rings.are_in_turn(edges.map(edge => edge.from)) { return :rings_in_turn }
  if corners.size < 3 or crosses_itself(edit edges) { return :ambiguous }

  // Most outlines never touch themselves, and those need no more work.
  if repeats == 0 and not edges.any(edge => is_cut(edge, corners)) { return none }

  // Only an edge that's cut, or is a piece of one, can run along another.
  var laps = Map<Edge, Int>(), suspects = Set<Edge>()
  for edge in edges {
    each_piece(edge, corners, piece => {
      if piece != edge { suspects.extend([made_rising(edge), made_rising(piece)]) }
      laps.get_or_insert(piece, 0) += 1
      laps.get_or_insert(piece.back(), 0) -= 1
    })
  }

  if not borders_agree(laps) { return :ambiguous }
  border = outline.border().map(made_rising).filter(edge => suspects.has(edge))
  if has_overlap(border, corners) { :overlap } else { none }
}
