// The limits that README.md promises, for the claims alone. The code has its own in limits.stet.
// Neither file may use the other, or one slip would change both the code and its check.

pub const max_coordinate_cm = 10_000_000_00    // 10,000 km
pub const max_check_radius_cm = 10_000_000_00  // 10,000 km
pub const max_assess_radius_cm = 100_00        // 100 m
pub const off_map_distance_cm = 100_000_00     // 100 km
pub const max_map_span_cm = 2_000_000_00       // 2,000 km
pub const max_request_bytes = 512
pub const max_tag_bytes = 64
pub const max_runs_shown = 10
