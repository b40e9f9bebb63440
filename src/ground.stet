// Finds how far a spot's standing reaches on one day, with all the features taken together. The
// ground is cut into tiles until each is all allowed or all barred, if need be down to single
// spots.

import ./geometry { Coordinate, Length, Piece, Point, Tile, max_coordinate }

type Ordinate = Int where -max_coordinate - 1 <= it <= max_coordinate + 1

// Unlike a Point, it may be just past the limits of the grid, where no permit can reach. The spots
// farther out are never the nearest of their kind.
pub data Spot { x: Ordinate, y: Ordinate }

pub fn Spot.at(p: Point) -> Spot { Spot { x: p.x, y: p.y } }

pub fn Spot.nearest_on_grid(self) -> Point {
  limit = max_coordinate
  Point { x: @x.clamp(-limit, limit), y: @y.clamp(-limit, limit) }
}

pub fn Spot.is_on_grid(self) -> Bool { max(@x.abs(), @y.abs()) <= max_coordinate }

pub fn Spot.squared_distance(self, center: Point) -> Int {
  (@x - center.x) * (@x - center.x) + (@y - center.y) * (@y - center.y)
}

pub fn Spot.is_within(self, center: Point, radius: Length) -> Bool {
  @squared_distance(center) <= radius * radius
}

// A tie goes to the smaller easting, and then the smaller northing.
pub fn Spot.is_nearer(self, center: Point, rival: Spot?) -> Bool {
  other = rival else return true
  (@squared_distance(center), @x, @y) < (other.squared_distance(center), other.x, other.y)
}

// The permits that are in force, and the patches and strips, all cut to `tile`.
pub data Ground { tile: Tile, permits: List<Piece>, protected: List<Piece> }

// Whether the center is allowed, and the nearest spot within reach of which the opposite is true.
pub data View { is_allowed: Bool, nearest_unlike: Spot? }

fn Ground.allows(self, p: Point) -> Bool {
  @permits.any(permit => permit.has(p)) and not @protected.any(area => area.has(p))
}

// If so, the tile is all allowed or all barred.
fn Ground.is_plain(self) -> Bool {
  @tile.span() == 0
    or @permits.is_empty()
    or @protected.any(area => area.is_full())
    or (@protected.is_empty() and @permits.any(permit => permit.is_full()))
}

fn cut_all(pieces: [Piece], tile: Tile) -> List<Piece> {
  var parts = pieces.map(piece => piece.cut_to(tile))
  parts.retain(piece => not piece.is_blank())
  parts
}

fn Ground.cut_to(self, tile: Tile) -> Ground {
  Ground { tile, permits: cut_all(@permits, tile), protected: cut_all(@protected, tile) }
}

// It looks for spots within `reach` of the center that are barred if it's allowed, or the reverse.
data Search { center: Point, reach: Length, is_allowed: Bool }

// Returns the nearest such spot of the tile, unless `best` is nearer.
fn Search.nearest_in(self, ground: Ground, tile: Tile, best: Spot?) -> Spot? {
  probe = tile.nearest_to(@center)
  spot = Spot.at(probe)
  if not spot.is_within(@center, @reach) or not spot.is_nearer(@center, best) { return best }

  local = ground.cut_to(tile)
  if local.allows(probe) != @is_allowed { return spot }
  if local.is_plain() { return best }

  // What's found in the nearer half often rules out the other.
  (one, other) = tile.halves()
  (near, far) = if one.nearest_to(@center) == probe { (one, other) } else { (other, one) }

  // allow(deep-input): each side of a tile can be halved at most 31 times.
  @nearest_in(local, far, @nearest_in(local, near, best))
}

fn nearest_off_grid(center: Point, reach: Length) -> Spot? {
  Point { x, y } = center
  past = max_coordinate + 1
  var best: Spot? = none
  for spot in [
    Spot { x: -past, y },
    Spot { x, y: -past },
    Spot { x, y: past },
    Spot { x: past, y },
  ] {
    if spot.is_within(center, reach) and spot.is_nearer(center, best) { best = spot }
  }

  best
}

// The ground's tile has to hold the circle of this reach.
pub fn Ground.view(self, center: Point, reach: Length) -> View {
  is_allowed = @allows(center)
  off_grid = if is_allowed { nearest_off_grid(center, reach) } else { none }
  search = Search { center, reach, is_allowed }
  View { is_allowed, nearest_unlike: search.nearest_in(self, @tile, off_grid) }
}
