// Which spot of a tile, or of the ground off the grid, is the nearest to a center.
part of ground

spec fn is_between(n: Int, one: Int, other: Int) -> Bool { one <= n <= other or other <= n <= one }

pub proof fn spot_on_the_way_is_nearer(center: Point, spot: Spot, far: Spot) {
  claim if spot != far
      and is_between(spot.x, center.x, far.x)
      and is_between(spot.y, center.y, far.y) {
    spot.squared_distance(center) < far.squared_distance(center)
  }
}

proof fn probe_has_no_rival(tile: Tile, center: Point) {
  spec probe = tile.nearest_to(center)
  claim every p: Point {
    if tile.has(p) and p != probe {
      Spot.at(probe).squared_distance(center) < Spot.at(p).squared_distance(center)
    }
  }
}

proof fn straight_out_is_nearest(center: Point, spot: Spot) {
  spec past = max_coordinate_cm + 1
  spec exit = if spot.x.abs() >= past {
    Spot { x: spot.x.clamp(-past, past), y: center.y }
  } else {
    Spot { x: center.x, y: spot.y.clamp(-past, past) }
  }

  claim exit == spot or exit.squared_distance(center) < spot.squared_distance(center)

  spot_on_the_way_is_nearer(center, exit, spot)
}

pub proof fn circle_is_in_tile(center: Point, reach: Length) {
  claim every spot: Spot {
    if spot.is_on_grid() and spot.is_within(center, reach) {
      Tile.around(center, reach).has(spot.nearest_on_grid())
    }
  }
}
