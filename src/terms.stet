// Divides a period into terms, in which no permit near the stump begins or ends, and looks around
// from the stump once for each.

import time { DayNumber }
import ./forest { Forest, Period }
import ./geometry { Length, Piece, Point, Tile }
import ./ground { Ground, View }

// The view is the same on each day of the period.
pub data Term { period: Period, view: View }

data PermitPiece { period: Period, piece: Piece }

// In the order in which they begin.
fn permits_in(forest: Forest, tile: Tile, period: Period) -> List<PermitPiece> {
  var found = List<PermitPiece>()
  for permit in forest.permits {
    if not permit.period.overlaps(period) { continue }
    piece = permit.outline.piece(tile)
    if not piece.is_blank() { found.push(PermitPiece { period: permit.period, piece }) }
  }

  found.sort_by_int(permit => permit.period.first)
  found
}

fn protected_in(forest: Forest, tile: Tile) -> List<Piece> {
  patches = forest.patches.map(patch => patch.outline.piece(tile))
  strips = forest.streams.map(stream => stream.strip.piece(tile))
  (patches + strips).filter(piece => not piece.is_blank())
}

// Goes forward through the days. The first `begun` of the permits have begun, and those of them
// that haven't ended are `in_force`.
type Calendar { permits: List<PermitPiece>, begun: Size = 0, in_force: List<PermitPiece> = [] }

fn Calendar.turn_to(edit self, day: Int) {
  while @permits.get(@begun) is some(permit) and permit.period.first <= day {
    @in_force.push(permit)
    @begun += 1
  }

  @in_force.retain(permit => permit.period.last >= day)
}

// The last day before a permit begins or is gone, or else `limit`.
fn Calendar.end_of_term(self, limit: DayNumber) -> Int {
  var last: Int = limit
  if @permits.get(@begun) is some(next) { last = min(last, next.period.first - 1) }
  for permit in @in_force { last = min(last, permit.period.last) }

  last
}

pub fn survey(forest: Forest, center: Point, reach: Length, period: Period) -> List<Term> {
  tile = Tile.around(center, reach)
  protected = protected_in(forest, tile)
  var calendar = Calendar { permits: permits_in(forest, tile, period) }

  // A renewal often has the same outline, and then the search needn't be made again.
  var views = Map<List<Piece>, View>()
  var terms = List<Term>(), first: Int = period.first
  while first <= period.last {
    calendar.turn_to(first)
    last = calendar.end_of_term(period.last)
    permits = Set.of(calendar.in_force.map(permit => permit.piece)).keys()
    view = views.get(permits)
      else Ground { tile, permits, protected: copy protected }.view(center, reach)
    views[permits] = view
    terms.push(Term { period: Period { first, last }, view })
    first = last + 1
  }

  terms
}
