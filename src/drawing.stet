// Checks that an outline is drawn so that there's no doubt which ground it encloses. Two slips make
// a clear drawing of the wrong ground, so they're looked for as well: closed rings that are listed
// in turn, and a way back through different points.

part regions

import ./geometry { Edge, Outline, Point, leftward }
import ./limits { max_coordinate_cm }
import ./rings

pub type Fault = ambiguous | rings_in_turn | overlap

pub fn Fault.message(self) -> Text {
  match self {
    :ambiguous =>
      "must go once around some ground without crossing itself, and the other way around any hole"
    :rings_in_turn => "lists three or more closed rings in turn, so come back out of each hole or"
      + " island the same way before going to the next"
    :overlap => "has two edges that run along each other, so list the same points both ways"
  }
}

// There's none if the outline encloses some ground, leaves no doubt which, and has neither slip. It
// may touch itself. NOTES.md gives the order of the faults.
pub fn fault_in(outline: Outline) -> Fault? {
  drawing = Drawing(outline)
  if drawing.has_rings_in_turn() { return :rings_in_turn }
  if drawing.corners.size < 3 or drawing.crosses_itself() { return :ambiguous }

  cut = drawing.cut_edges()
  if not drawing.has_clear_inside(cut) { return :ambiguous }
  if drawing.has_overlap(outline, cut) { :overlap } else { none }
}

// `edges` is in the outline's order, and `corners` has each of their ends once, in order of rank.
data Drawing { edges: List<Edge>, corners: List<Point> }

fn Drawing.new(outline: Outline) -> Drawing {
  // A corner that's repeated at once makes no edge.
  var edges = geometry.edges_around(outline.corners)
  edges.retain(edge => edge.from != edge.to)

  var corners = edges.map(edge => edge.from)
  corners.sort_by_int(rank)
  corners.dedup()
  Drawing { edges, corners }
}

// Orders points from west to east and then from south to north, and so along any straight line.
fn rank(p: Point) -> Int { p.x * (2 * max_coordinate_cm + 1) + p.y }

fn is_rising(edge: Edge) -> Bool { rank(edge.from) < rank(edge.to) }

fn made_rising(edge: Edge) -> Edge {
  if is_rising(edge) { edge } else { edge.back() }
}

// How often the outline comes back to a corner that it has already left.
fn Drawing.repeats(self) -> Int { @edges.size - @corners.size }

fn Drawing.has_rings_in_turn(self) -> Bool {
  // It takes three rings, and each repeats a corner. Most outlines need no search.
  @repeats() >= 3 and rings.are_in_turn(@edges.map(edge => edge.from))
}

fn west(edge: Edge) -> Int { min(edge.from.x, edge.to.x) }

fn east(edge: Edge) -> Int { max(edge.from.x, edge.to.x) }

// Whether the ends of `other` are on opposite sides of the line of `edge`, with neither on it.
fn splits(edge: Edge, other: Edge) -> Bool {
  leftward(other.from, edge.from, edge.to).sign() * leftward(other.to, edge.from, edge.to).sign()
    < 0
}

// Whether two edges cross between their ends.
fn Drawing.crosses_itself(self) -> Bool {
  var west_to_east = copy @edges
  west_to_east.sort_by_int(west)
  for i, edge in west_to_east {
    for other in west_to_east[i + 1..] {
      if west(other) >= east(edge) { break }
      if splits(edge, other) and splits(other, edge) { return true }
    }
  }

  false
}

fn Drawing.corners_after(self, p: Point) -> [Point] {
  @corners[@corners.partition_point(corner => rank(corner) <= rank(p))..]
}

fn is_in_line(p: Point, edge: Edge) -> Bool { leftward(p, edge.from, edge.to) == 0 }

// An edge is cut if it meets another corner before its own end.
fn Drawing.is_cut(self, edge: Edge) -> Bool {
  rising = made_rising(edge)
  @corners_after(rising.from).first_where(corner => is_in_line(corner, edge)) != rising.to
}

fn Drawing.cut_edges(self) -> Set<Edge> { Set.of(@edges.filter(edge => @is_cut(edge))) }

// Cuts the edge at each corner that's on it. The pieces run the way that it does.
fn Drawing.pieces_of(self, edge: Edge) -> List<Edge> {
  rising = made_rising(edge)
  var pieces = List<Edge>(), from = rising.from
  for to in @corners_after(rising.from) {
    if not is_in_line(to, edge) { continue }
    pieces.push(if is_rising(edge) { Edge { from, to } } else { Edge { from: to, to: from } })
    if to == rising.to { break }
    from = to
  }

  pieces
}

// Whether two different edges of the border run along each other. Then one of them is cut, and one
// of its pieces is either the other edge or a piece of that.
fn Drawing.has_overlap(self, outline: Outline, cut: Set<Edge>) -> Bool {
  if cut.is_empty() { return false }

  // Direction doesn't matter here, so every edge and piece is taken as rising.
  var taken = Set.of(outline.border().map(made_rising))
  for edge in Set.of(cut.map(made_rising)) {
    if not taken.has(edge) { continue }  // It's traced out and back, so it may run along another.
    for piece in @pieces_of(edge) {
      if not taken.add(piece) { return true }
    }
  }

  false
}
