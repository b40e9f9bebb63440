import ./forest { Permit, all_time }
import ./geometry { Coordinate }
import ./shapes { box, origin }

// A box around the easting of 0, unless `west` is past that.
fn permit(first: DayNumber, last: DayNumber, east: Coordinate, west: Coordinate = -99) -> Permit {
  shapes.permit("permit", first, last, box(west, -99, east, 99))
}

// Each term's days, whether the center is allowed, and the easting of the nearest unlike spot.
fn terms_of(permits: List<Permit>, period: Period) -> List<(Int, Int, Bool, Int?)> {
  survey(Forest { permits }, origin, 50, period).map(term => {
    (term.period.first, term.period.last, term.view.is_allowed, term.view.nearest_unlike?.x)
  })
}

test "a term ends whenever a permit begins or ends, in whatever order they're listed" {
  permits: List<Permit> = [permit(8, 20, 10), permit(3, 4, 30), permit(-5, 5, 10)]
  expect terms_of(permits, Period { first: 1, last: 9 })
    == [(1, 2, true, 11), (3, 4, true, 31), (5, 5, true, 11), (6, 7, false, none), (8, 9, true, 11)]
}

test "a permit that's out of reach makes no term" {
  expect terms_of([permit(3, 4, 99, west: 51)], Period { first: 1, last: 9 })
    == [(1, 9, false, none)]
}

test "terms run to both ends of the calendar" {
  Period { first, last } = all_time
  expect terms_of([permit(last, last, 10), permit(first, first, 20)], all_time)
    == [(first, first, true, 21), (first + 1, last - 1, false, none), (last, last, true, 11)]
}
