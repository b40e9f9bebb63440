import ./geometry { Outline }
import ./shapes { box, origin, polygon }

fn view_from(center: Point, permits: [Outline], patches: [Outline] = []) -> View {
  tile = Tile.around(center, 50)
  Ground { tile, permits: pieces(permits, tile), protected: pieces(patches, tile) }.view(center, 50)
}

fn pieces(outlines: [Outline], tile: Tile) -> List<Piece> {
  outlines.map(outline => outline.piece(tile))
}

const all_allowed = View { is_allowed: true, nearest_unlike: none }

test "permits join unless the gap between them holds a spot" {
  west = box(-99, -99, 10, 99)
  expect view_from(origin, [west, box(each(5, 10, 11), -99, 99, 99)]) == all_allowed
  expect view_from(origin, [west, box(12, -99, 99, 99)]).nearest_unlike == Spot { x: 11, y: 0 }
}

test "permits join along a slanted line, but not around a single spot" {
  above = polygon([(-300, -200), (300, 200), (-300, 200)])
  below = polygon([(-300, -200), (300, 200), (300, -200)])
  expect view_from(origin, [above, below]) == all_allowed
  notched = polygon([(-300, -200), (30, 20), (32, 20), (32, 21), (33, 22), (300, 200), (300, -200)])
  expect view_from(origin, [above, notched]) == all_allowed
  deeper = polygon([(-300, -200), (30, 20), (33, 20), (33, 22), (300, 200), (300, -200)])
  expect view_from(origin, [above, deeper]).nearest_unlike == Spot { x: 32, y: 21 }
}

test "a patch and unpermitted ground join" {
  expect view_from(origin, [box(5, -99, 99, 99)], [box(5, -99, 20, 99)])
    == View { is_allowed: false, nearest_unlike: Spot { x: 21, y: 0 } }
}

test "a tie goes to the west, and then to the south" {
  expect view_from(origin, [box(-9, -9, 9, 9)]).nearest_unlike == Spot { x: -10, y: 0 }
  expect view_from(origin, [box(-99, -9, 9, 9)]).nearest_unlike == Spot { x: 0, y: -10 }
}

test "the search includes the edge of its reach" {
  expect view_from(origin, [box(-99, -99, 49, 99)]).nearest_unlike == Spot { x: 50, y: 0 }
  expect view_from(origin, [box(-50, -50, 50, 50)]) == all_allowed
}

test "the ground past the limits of the grid is barred" {
  far = max_coordinate_cm
  (x, y) = each((-1, 0), (1, 0), (0, -1), (0, 1))
  center = Point { x: x * (far - 7), y: y * (far - 7) }
  expect view_from(center, [box(-far, -far, far, far)]).nearest_unlike
    == Spot { x: x * (far + 1), y: y * (far + 1) }
  expect view_from(center, []) == View { is_allowed: false, nearest_unlike: none }
}
