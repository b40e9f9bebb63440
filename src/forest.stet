// What the map says about a forest.

import time { DayNumber }
import ./geometry { Outline }

// Both of its end days belong to a period.
pub data Period { first: DayNumber, last: DayNumber } where first <= last

pub fn Period.has(self, day: Int) -> Bool { @first <= day <= @last }

pub fn Period.overlaps(self, other: Period) -> Bool {
  @first <= other.last and other.first <= @last
}

pub data Permit { name: Text, period: Period, outline: Outline }

pub data Forest { permits: List<Permit> }
