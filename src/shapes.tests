// Points, shapes and features for the other tests to build on. Lengths are in centimeters.
import time { DayNumber }
import ./forest { Period, Permit, Stream }
import ./geometry { Coordinate, Length, Outline, Point, Strip }

pub type Pairs = List<(Int, Int)>

// For generated shapes, which are small so that their points often meet or line up.
pub type Small = Int where -20 <= it <= 20
pub type SmallPairs = List<(Small, Small)> where 3 <= it.size <= 8

pub const origin = Point { x: 0, y: 0 }

pub fn points(pairs: [(Int, Int)]) -> List<Point> { pairs.map(((x, y)) => Point { x, y }) }

pub fn small_points(pairs: [(Small, Small)]) -> List<Point> {
  pairs.map(((x, y)) => Point { x, y })
}

// Reads pairs such as "0,0 9,0 0,9".
pub fn pairs_in(drawn: Str) -> Pairs {
  drawn.words().map(word => {
    numbers = word.split(',').filter_map(number => number.to_int())
    (numbers[0], numbers[1])
  })
}

pub fn polygon(pairs: [(Int, Int)]) -> Outline { Outline(points(pairs)) }

pub fn box(west: Coordinate, south: Coordinate, east: Coordinate, north: Coordinate) -> Outline {
  polygon([(west, south), (east, south), (east, north), (west, north)])
}

pub fn permit(name: Str, first: DayNumber, last: DayNumber, take outline: Outline) -> Permit {
  Permit { name, period: Period { first, last }, outline }
}

pub fn stream(name: Str, course: [(Int, Int)], buffer: Length) -> Stream {
  Stream { name, strip: Strip { course: points(course), buffer } }
}
