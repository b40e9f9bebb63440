// Finds how far a spot's standing reaches on one day, with all the features taken together. The
// ground is cut into tiles until each is all allowed or all barred, if need be down to single
// spots.

part proofs/nearness

import ./geometry { Coordinate, Length, Piece, Point, Tile }
import ./limits { max_assess_radius_cm, max_coordinate_cm }

type Ordinate = Int
  where -max_coordinate_cm - max_assess_radius_cm <= it <= max_coordinate_cm + max_assess_radius_cm

// Unlike a Point, it may be off the grid (limits.stet), where a circle can reach and no permit can.
pub data Spot { x: Ordinate, y: Ordinate }

pub fn Spot.at(p: Point) -> Spot { Spot { x: p.x, y: p.y } }

pub fn Spot.nearest_on_grid(self) -> Point {
  limit = max_coordinate_cm
  Point { x: @x.clamp(-limit, limit), y: @y.clamp(-limit, limit) }
}

pub fn Spot.is_on_grid(self) -> Bool { max(@x.abs(), @y.abs()) <= max_coordinate_cm }

pub fn Spot.squared_distance(self, center: Point) -> Int {
  (@x - center.x) * (@x - center.x) + (@y - center.y) * (@y - center.y)
}

pub fn Spot.is_within(self, center: Point, radius: Length) -> Bool {
  @squared_distance(center) <= radius * radius
}

// A tie goes to the smaller easting, and then the smaller northing.
pub fn Spot.is_nearer(self, center: Point, rival: Spot?) -> Bool {
  other = rival else return true
  (@squared_distance(center), @x, @y) < (other.squared_distance(center), other.x, other.y)
}

// The permits that are in force, and the patches and strips, all cut to `tile`.
pub data Ground { tile: Tile, permits: List<Piece>, protected: List<Piece> }

spec fn are_cut_to(pieces: [Piece], tile: Tile) -> Bool {
  every piece in pieces { piece.tile == tile }
}

pub spec fn Ground.is_cut(self) -> Bool {
  are_cut_to(@permits, @tile) and are_cut_to(@protected, @tile)
}

pub spec fn any_covers(pieces: [Piece], p: Point) -> Bool {
  any piece in pieces { piece.covers(p) }
}

pub spec fn Ground.is_open(self, p: Point) -> Bool {
  any_covers(@permits, p) and not any_covers(@protected, p)
}

pub spec fn Ground.allows_spot(self, spot: Spot) -> Bool {
  spot.is_on_grid() and @is_open(spot.nearest_on_grid())
}

// Whether the center is allowed, and the nearest spot within reach of which the opposite is true.
pub data View { is_allowed: Bool, nearest_unlike: Spot? }

pub spec fn View.is_right(
  self,
  center: Point,
  reach: Length,
  is_allowed: fn(Spot) -> Bool,
) -> Bool {
  @is_allowed == is_allowed(Spot.at(center))
    and (if @nearest_unlike is some(spot) {
      spot.is_within(center, reach) and is_allowed(spot) != @is_allowed
    })
    and every spot: Spot {
      if spot.is_within(center, reach) and spot.is_nearer(center, @nearest_unlike) {
        is_allowed(spot) == @is_allowed
      }
    }
}

fn Ground.allows(self, p: Point) -> Bool {
  proved require @is_cut() and @tile.has(p)
  claim result == @is_open(p)

  @permits.any(permit => permit.has(p)) and not @protected.any(area => area.has(p))
}

// If so, the tile is all allowed or all barred.
fn Ground.is_plain(self) -> Bool {
  claim every p: Point {
    if result and @tile.has(p) { @is_open(p) == @is_open(@tile.low) }
  }

  @tile.span() == 0
    or @permits.is_empty()
    or @protected.any(area => area.is_full())
    or (@protected.is_empty() and @permits.any(permit => permit.is_full()))
}

fn cut_all(pieces: [Piece], tile: Tile) -> List<Piece> {
  proved require every piece in pieces { piece.tile.holds(tile) }
  claim are_cut_to(result, tile)
  claim every p: Point {
    if tile.has(p) { any_covers(result, p) == any_covers(pieces, p) }
  }

  var parts = pieces.map(piece => piece.cut_to(tile))
  parts.retain(piece => not piece.is_blank())
  parts
}

fn Ground.cut_to(self, tile: Tile) -> Ground {
  proved require @is_cut() and @tile.holds(tile)
  claim result.is_cut() and result.tile == tile
  claim every p: Point {
    if tile.has(p) { result.is_open(p) == @is_open(p) }
  }

  Ground { tile, permits: cut_all(@permits, tile), protected: cut_all(@protected, tile) }
}

// It looks for spots within `reach` of the center that are barred if it's allowed, or the reverse.
data Search { center: Point, reach: Length, is_allowed: Bool }

spec fn Search.wants(self, ground: Ground, tile: Tile, p: Point) -> Bool {
  tile.has(p) and Spot.at(p).is_within(@center, @reach) and ground.is_open(p) != @is_allowed
}

// Returns the nearest such spot of the tile, unless `best` is nearer.
fn Search.nearest_in(self, ground: Ground, tile: Tile, best: Spot?) -> Spot? {
  proved require ground.is_cut() and ground.tile.holds(tile)
  claim result == best
    or (result is some(found)
      and found.is_on_grid()
      and @wants(ground, tile, found.nearest_on_grid())
      and found.is_nearer(@center, best))
  claim every p: Point {
    if @wants(ground, tile, p) { not Spot.at(p).is_nearer(@center, result) }
  }

  decreases tile.span()

  probe = tile.nearest_to(@center)
  spot = Spot.at(probe)
  proof probe_has_no_rival(tile, @center)
  if not spot.is_within(@center, @reach) or not spot.is_nearer(@center, best) { return best }

  local = ground.cut_to(tile)
  if local.allows(probe) != @is_allowed { return spot }
  if local.is_plain() { return best }

  // What's found in the nearer half often rules out the other.
  (one, other) = tile.halves()
  (near, far) = if one.nearest_to(@center) == probe { (one, other) } else { (other, one) }

  // allow(deep-input): each side of a tile can be halved at most 31 times.
  @nearest_in(local, far, @nearest_in(local, near, best))
}

fn nearest_off_grid(center: Point, reach: Length) -> Spot? {
  claim if result is some(found) { not found.is_on_grid() and found.is_within(center, reach) }
  claim every other: Spot {
    if other.is_within(center, reach) and other.is_nearer(center, result) { other.is_on_grid() }
  } by {
    straight_out_is_nearest(center, other)
  }

  Point { x, y } = center
  past = max_coordinate_cm + 1
  var best: Spot? = none
  for spot in [
    Spot { x: -past, y },
    Spot { x, y: -past },
    Spot { x, y: past },
    Spot { x: past, y },
  ] {
    if spot.is_within(center, reach) and spot.is_nearer(center, best) { best = spot }
  }

  best
}

pub fn Ground.view(self, center: Point, reach: Length) -> View {
  proved require @is_cut() and @tile == Tile.around(center, reach)
  claim result.is_right(center, reach, spot => @allows_spot(spot))

  proof circle_is_in_tile(center, reach)

  is_allowed = @allows(center)
  off_grid = if is_allowed { nearest_off_grid(center, reach) } else { none }
  search = Search { center, reach, is_allowed }
  View { is_allowed, nearest_unlike: search.nearest_in(self, @tile, off_grid) }
}
