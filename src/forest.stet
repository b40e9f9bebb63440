// What the map says about a forest.

import time { DayNumber }
import ./geometry { Outline, Point, Strip }
import ./proofs/promised

// Both of its end days belong to a period.
pub data Period { first: DayNumber, last: DayNumber } where first <= last

// From 0000-01-01 to 9999-12-31, which is every day that a DayNumber can be.
pub const all_time = Period { first: -719_528, last: 2_932_896 }

pub spec fn Period.has(self, day: Int) -> Bool { @first <= day <= @last }

pub fn Period.overlaps(self, other: Period) -> Bool {
  claim result == any day in @first..=@last { other.has(day) }

  prove if @first <= other.last and other.first <= @last { other.has(max(@first, other.first)) }
  @first <= other.last and other.first <= @last
}

pub data Permit { name: Text, period: Period, outline: Outline }

// Cutting is barred in a patch, and in a stream's strip, on every day and whatever the permits say.
pub data Patch { name: Text, outline: Outline }
pub data Stream { name: Text, strip: Strip }

pub data Forest {
  permits: List<Permit> = [],
  patches: List<Patch> = [],
  streams: List<Stream> = [],
}

// It's a point of some outline or course.
pub spec fn Forest.lists(self, p: Point) -> Bool {
  (any permit in @permits { permit.outline.corners.has(p) })
    or (any patch in @patches { patch.outline.corners.has(p) })
    or (any stream in @streams { stream.strip.course.has(p) })
}

// No point is over 2,000 km east or north of another.
pub spec fn Forest.is_in_one_region(self) -> Bool {
  every one: Point, other: Point {
    if @lists(one) and @lists(other) {
      one.x - other.x <= promised.max_map_span_cm and one.y - other.y <= promised.max_map_span_cm
    }
  }
}
