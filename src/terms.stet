// Divides a period into terms, in which no permit near the stump begins or ends, and looks around
// from the stump once for each.

import time { DayNumber }
import ./forest { Forest, Period }
import ./geometry { Length, Piece, Point, Tile }
import ./ground { Ground, Spot, View, any_covers }
import ./verdict

// The view is the same on each day of the period.
pub data Term { period: Period, view: View }

// What the map says of one spot on one day. No permit reaches a spot that's off the grid.
pub spec fn allows(forest: Forest, spot: Spot, day: Int) -> Bool {
  spot.is_on_grid() and verdict.is_allowed(forest, spot.nearest_on_grid(), day)
}

pub spec fn Term.is_right(self, forest: Forest, center: Point, reach: Length) -> Bool {
  every day in @period.first..=@period.last {
    @view.is_right(center, reach, spot => allows(forest, spot, day))
  }
}

// The terms follow each other, from the period's first day to just before `end`.
pub spec fn are_in_order(terms: [Term], first: Int, end: Int) -> Bool {
  (if terms.is_empty() {
    first == end
  } else {
    terms[0].period.first == first and terms[terms.size - 1].period.last + 1 == end
  })
    and (every i in 1..terms.size { terms[i].period.first == terms[i - 1].period.last + 1 })
    and (every term in terms { first <= term.period.first and term.period.last < end })
    and every day in first..end {
      any term in terms { term.period.has(day) }
    }
}

data PermitPiece { period: Period, piece: Piece }

spec fn is_permitted(permits: [PermitPiece], p: Point, day: Int) -> Bool {
  any permit in permits { permit.period.has(day) and permit.piece.covers(p) }
}

spec fn begin_in_order(permits: [PermitPiece]) -> Bool {
  every j in 0..permits.size {
    every i in 0..j { permits[i].period.first <= permits[j].period.first }
  }
}

fn permits_in(forest: Forest, tile: Tile, period: Period) -> List<PermitPiece> {
  claim every permit in result { permit.piece.tile == tile }
  claim begin_in_order(result)
  claim every p: Point, day: Int {
    if tile.has(p) and period.has(day) {
      is_permitted(result, p, day)
        == any permit in forest.permits { permit.period.has(day) and permit.outline.has(p) }
    }
  }

  var found = List<PermitPiece>()
  for permit in forest.permits {
    if not permit.period.overlaps(period) { continue }
    piece = permit.outline.piece(tile)
    if not piece.is_blank() { found.push(PermitPiece { period: permit.period, piece }) }
  }

  found.sort_by_int(permit => permit.period.first)
  found
}

fn protected_in(forest: Forest, tile: Tile) -> List<Piece> {
  claim every piece in result { piece.tile == tile }
  claim every p: Point {
    if tile.has(p) {
      any_covers(result, p)
        == ((any patch in forest.patches { patch.outline.has(p) })
          or (any stream in forest.streams { stream.strip.has(p) }))
    }
  }

  patches = forest.patches.map(patch => patch.outline.piece(tile))
  strips = forest.streams.map(stream => stream.strip.piece(tile))
  (patches + strips).filter(piece => not piece.is_blank())
}

// Goes forward through the days. The first `begun` of the permits have begun, and those of them
// that haven't ended are `in_force`.
type Calendar { permits: List<PermitPiece>, begun: Size = 0, in_force: List<PermitPiece> = [] }

spec fn Calendar.is_ready_for(self, day: Int) -> Bool {
  begin_in_order(@permits)
    and @begun <= @permits.size
    and (every permit in @in_force { @permits.has(permit) and permit.period.first <= day })
    and every i in 0..@begun { @permits[i].period.last < day or @in_force.has(@permits[i]) }
}

spec fn Calendar.shows(self, day: Int) -> Bool {
  (every permit in @in_force { @permits.has(permit) and permit.period.has(day) })
    and every permit in @permits {
      if permit.period.has(day) { @in_force.has(permit) }
    }
}

spec fn Calendar.is_at(self, day: Int) -> Bool {
  @is_ready_for(day)
    and (every permit in @in_force { day <= permit.period.last })
    and (@begun == @permits.size or day < @permits[@begun].period.first)
}

fn Calendar.turn_to(edit self, day: Int) {
  proved require @is_ready_for(day)
  claim @is_at(day) and @permits == old @permits

  while @permits.get(@begun) is some(permit) and permit.period.first <= day {
    @in_force.push(permit)
    @begun += 1
  }

  @in_force.retain(permit => permit.period.last >= day)
}

// It runs until a permit begins or is gone, or else to `limit`.
fn Calendar.term_from(self, first: DayNumber, limit: DayNumber) -> Period {
  proved require @is_at(first) and first <= limit
  claim result.first == first and result.last <= limit
  claim every day in first..=result.last { @shows(day) }

  var last: Int = limit
  if @permits.get(@begun) is some(next) { last = min(last, next.period.first - 1) }
  for permit in @in_force { last = min(last, permit.period.last) }

  Period { first, last }
}

fn distinct_pieces(permits: [PermitPiece]) -> List<Piece> {
  claim every permit in permits { result.has(permit.piece) }
  claim every piece in result {
    any permit in permits { permit.piece == piece }
  }

  Set.of(permits.map(permit => permit.piece)).keys()
}

pub fn survey(forest: Forest, center: Point, reach: Length, period: Period) -> List<Term> {
  claim are_in_order(result, period.first, period.last + 1)
  claim every term in result { term.is_right(forest, center, reach) }

  proof ground.circle_is_in_tile(center, reach)

  tile = Tile.around(center, reach)
  protected = protected_in(forest, tile)
  var calendar = Calendar { permits: permits_in(forest, tile, period) }

  // A renewal often has the same outline, and then the search needn't be made again.
  var views = Map<List<Piece>, View>()
  var terms = List<Term>(), first: Int = period.first
  while first <= period.last {
    // The terms so far cover the days before `first`.
    invariant are_in_order(terms, period.first, first)

    // Each has the right view.
    invariant every term in terms { term.is_right(forest, center, reach) }

    // A saved view is right for any term that has the same pieces.
    invariant every pieces, seen in views {
      seen.is_right(
        center,
        reach,
        spot => Ground { tile, permits: pieces, protected }.allows_spot(spot),
      )
    }

    calendar.turn_to(first)
    days = calendar.term_from(first, period.last)
    permits = distinct_pieces(calendar.in_force)
    view = views.get(permits)
      else Ground { tile, permits, protected: copy protected }.view(center, reach)
    views[permits] = view
    prove every p: Point, day: Int {
      if days.has(day) {
        any_covers(permits, p) == is_permitted(calendar.permits, p, day)
      }
    }

    // On each day of the term, that ground allows just what the map does.
    spec land = Ground { tile, permits, protected }
    prove every spot: Spot, day: Int {
      if days.has(day) and spot.is_within(center, reach) {
        land.allows_spot(spot) == allows(forest, spot, day)
      }
    }

    prove Term { period: days, view }.is_right(forest, center, reach)
    terms.push(Term { period: days, view })
    first = days.last + 1
  }

  terms
}
