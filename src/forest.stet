// What the map says about a forest.

import time { DayNumber }
import ./geometry { Outline, Strip }

// Both of its end days belong to a period.
pub data Period { first: DayNumber, last: DayNumber } where first <= last

// From 0000-01-01 to 9999-12-31, which is every day that a DayNumber can be.
pub const all_time = Period { first: -719_528, last: 2_932_896 }

pub spec fn Period.has(self, day: Int) -> Bool { @first <= day <= @last }

pub fn Period.overlaps(self, other: Period) -> Bool {
  claim result == any day in @first..=@last { other.has(day) }

  prove if @first <= other.last and other.first <= @last { other.has(max(@first, other.first)) }
  @first <= other.last and other.first <= @last
}

pub data Permit { name: Text, period: Period, outline: Outline }

// Cutting is barred in a patch, and in a stream's strip, on every day and whatever the permits say.
pub data Patch { name: Text, outline: Outline }
pub data Stream { name: Text, strip: Strip }

pub data Forest {
  permits: List<Permit> = [],
  patches: List<Patch> = [],
  streams: List<Stream> = [],
}
