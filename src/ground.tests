import ./geometry { Outline }

type Pairs = List<(Coordinate, Coordinate)>

fn view_from(center: Point, permits: [Pairs], patches: [Pairs] = []) -> View {
  tile = Tile.around(center, 50)
  Ground { tile, permits: pieces(permits, tile), protected: pieces(patches, tile) }.view(center, 50)
}

fn pieces(outlines: [Pairs], tile: Tile) -> List<Piece> {
  outlines.map(pairs => Outline(pairs.map(((x, y)) => Point { x, y })).piece(tile))
}

fn box(west: Coordinate, south: Coordinate, east: Coordinate, north: Coordinate) -> Pairs {
  [(west, south), (east, south), (east, north), (west, north)]
}

const origin = Point { x: 0, y: 0 }
const all_allowed = View { is_allowed: true, nearest_unlike: none }

test "permits join unless the gap between them holds a spot" {
  west = box(-99, -99, 10, 99)
  expect view_from(origin, [west, box(each(5, 10, 11), -99, 99, 99)]) == all_allowed
  expect view_from(origin, [west, box(12, -99, 99, 99)]).nearest_unlike == Spot { x: 11, y: 0 }
}

test "permits join along a slanted line, but not around a single spot" {
  above: Pairs = [(-300, -200), (300, 200), (-300, 200)]
  expect view_from(origin, [above, [(-300, -200), (300, 200), (300, -200)]]) == all_allowed
  notched: Pairs = [(-300, -200), (30, 20), (32, 20), (32, 21), (33, 22), (300, 200), (300, -200)]
  expect view_from(origin, [above, notched]) == all_allowed
  deeper: Pairs = [(-300, -200), (30, 20), (33, 20), (33, 22), (300, 200), (300, -200)]
  expect view_from(origin, [above, deeper]).nearest_unlike == Spot { x: 32, y: 21 }
}

test "a patch and unpermitted ground join" {
  expect view_from(origin, [box(5, -99, 99, 99)], [box(5, -99, 20, 99)])
    == View { is_allowed: false, nearest_unlike: Spot { x: 21, y: 0 } }
}

test "a tie goes to the west, and then to the south" {
  expect view_from(origin, [box(-9, -9, 9, 9)]).nearest_unlike == Spot { x: -10, y: 0 }
  expect view_from(origin, [box(-99, -9, 9, 9)]).nearest_unlike == Spot { x: 0, y: -10 }
}

test "the search includes the edge of its reach" {
  expect view_from(origin, [box(-99, -99, 49, 99)]).nearest_unlike == Spot { x: 50, y: 0 }
  expect view_from(origin, [box(-50, -50, 50, 50)]) == all_allowed
}

test "the ground past the limits of the grid is barred" {
  far = max_coordinate
  (x, y) = each((-1, 0), (1, 0), (0, -1), (0, 1))
  center = Point { x: x * (far - 7), y: y * (far - 7) }
  expect view_from(center, [box(-far, -far, far, far)]).nearest_unlike
    == Spot { x: x * (far + 1), y: y * (far + 1) }
  expect view_from(center, []) == View { is_allowed: false, nearest_unlike: none }
}
