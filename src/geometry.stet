// Flat geometry in whole centimeters.

// 10,000 km, which is as far as a UTM northing goes.
pub const max_coordinate = 1_000_000_000

pub type Coordinate = Int where -max_coordinate <= it <= max_coordinate
pub type Length = Int where 0 <= it <= max_coordinate

pub data Point { x: Coordinate, y: Coordinate }
