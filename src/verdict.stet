// Decides whether a stump was cut where and when that was allowed.

import time { DayNumber }
import ./geometry { Length, Point }

// Both of its end days belong to a period.
pub data Period { first: DayNumber, last: DayNumber } where first <= last

// The tree stood within `radius` of `center`, and was cut on some day of `period`.
pub data Stump { center: Point, radius: Length, period: Period }
