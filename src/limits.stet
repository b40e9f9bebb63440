// The limits that the code enforces. The claims state them again in proofs/promised.stet, so that a
// slip in one place can't change both. The messages of refusals also spell some of them out.
// A length is written as meters and then centimeters, so 100_00 is 100.00 m.
//
// Two of them are easy to confuse:
// - *Off the grid* is past `max_coordinate_cm`, whatever the map. No request and no map can give
//   such a position, but a circle can reach one.
// - *Off the map* is farther than `off_map_distance_cm` from every feature. Such a position is on
//   the grid and can be asked about, but it's never called permitted or prohibited.

// 10,000 km each way from 0, which is as far as a UTM northing goes. It also keeps a squared
// distance in an Int.
pub const max_coordinate_cm = 10_000_000_00

// 10,000 km, for a stream's buffer and for the radius in a `check`.
pub const max_length_cm = 10_000_000_00

// 100 m, for the radius in an `assess`. That looks no farther from the stump.
pub const max_assess_radius_cm = 100_00

// 100 km. The map says nothing about a position that's farther than this from all its features.
pub const off_map_distance_cm = 100_000_00

// 2,000 km, for a map's eastings and for its northings. A swapped or stray point is usually farther
// than this from the rest of the map.
pub const max_map_span_cm = 2_000_000_00

pub const max_request_bytes = 512
pub const max_tag_bytes = 64

// A feature's name ends a reply, and has to fit in a datagram with it.
pub const max_name_bytes = 200

// Of the runs of days in the reply to an `assess`.
pub const max_runs_shown = 10
