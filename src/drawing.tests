import ./geometry { Coordinate, Outline }

type Small = Int where -20 <= it <= 20
type Corners = List<(Small, Small)> where 3 <= it.size <= 8

fn points(pairs: [(Coordinate, Coordinate)]) -> List<Point> {
  pairs.map(((x, y)) => Point { x, y })
}

test "an outline may touch itself, but not cross" {
  expect crosses_itself(points([(0, 0), (9, 0), (0, 9), (9, 9)]))

  around_hole = [(0, 0), (90, 0), (90, 90), (0, 90), (0, 0), (30, 30), (30, 60), (60, 30), (30, 30)]
  outline = Outline { corners: around_hole.map(((x, y)) => Point { x, y }) }
  expect not crosses_itself(outline.corners)
  expect outline.depth(Point { x: 35, y: 35 }) == -5
}

test "the sweep finds a crossing if trying every pair of edges does" (pairs: Corners) {
  corners = pairs.map(((x, y)) => Point { x, y })
  edges = List.filled_by(corners.size, i => Edge {
    from: corners[i],
    to: corners[(i + 1) % corners.size],
  })

  expect crosses_itself(corners) == edges.any(a => edges.any(b => a.splits(b) and b.splits(a)))
  expect crosses_itself(corners) == crosses_itself(corners.reversed())
}
