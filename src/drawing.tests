import ./shapes { SmallPairs, pairs_in, points, polygon, small_points }

fn has_crossing(corners: [Point]) -> Bool { Drawing(Outline(corners)).crosses_itself() }

test "an outline may touch itself, but not cross" {
  expect has_crossing(points([(0, 0), (9, 0), (0, 9), (9, 9)]))

  around_hole = [(0, 0), (90, 0), (90, 90), (0, 90), (0, 0), (30, 30), (30, 60), (60, 30), (30, 30)]
  outline = polygon(around_hole)
  expect not has_crossing(outline.corners)
  expect outline.depth(Point { x: 35, y: 35 }) == -5
}

test "the sweep finds a crossing if trying every pair of edges does" (pairs: SmallPairs) {
  corners = small_points(pairs)
  edges = List.filled_by(corners.size, i => Edge {
    from: corners[i],
    to: corners[(i + 1) % corners.size],
  })

  expect has_crossing(corners) == edges.any(a => edges.any(b => splits(a, b) and splits(b, a)))
  expect has_crossing(corners) == has_crossing(corners.reversed())
}

// Takes points such as "0,0 9,0 0,9", and expects the same result when they're reversed.
fn fault_of(drawn: Str) -> Fault? {
  corners = points(pairs_in(drawn))
  expect fault_in(Outline(corners.reversed())) == fault_in(Outline(corners))
  fault_in(Outline(corners))
}

fn accepts(drawn: Str) -> Bool { fault_of(drawn) is none }

test "an outline may repeat a point, and have holes, islands and spurs" {
  expect accepts("0,0 9,0 9,0 9,9 0,0")
  expect accepts("0,0 9,0 9,9 0,9 0,0 4,4 4,6 6,6 6,4 4,4")  // a hole
  expect accepts("0,0 9,0 9,9 0,9 0,5 3,6 3,4 0,5")          // a hole at the edge
  expect accepts("0,0 9,0 9,9 5,0 0,9")                      // a corner on another edge
  expect accepts("0,0 2,0 2,2 5,5 9,5 9,9 5,5 2,2")          // an island
  expect accepts("0,0 7,0 9,0 7,0 7,7")                      // a spur
}

test "two edges may not run along each other" {
  expect fault_of("0,0 9,0 7,0 7,7") == :overlap
  expect fault_of("0,0 9,0 9,9 0,9 0,0 2,2 4,4 4,6 6,6 6,4 4,4") == :overlap  // the way to a hole
  expect fault_of("0,0 6,0 3,0 9,0 9,9") == :overlap                          // to and fro
  expect fault_of("0,0 4,0 4,4 4,2 4,1 4,6 0,6") == :overlap                  // north and south
}

test "a line that's traced out and back may run along an edge, or along another such line" {
  expect accepts("0,0 5,0 0,0 9,0 9,9")
  expect accepts("0,0 9,0 0,0 9,0 9,9")
  expect accepts("0,0 -5,0 0,0 -9,0 0,0 9,0 9,9")
}

test "a hole has to run the other way, and an island the same way" {
  expect not accepts("0,0 9,0 9,9 0,9 0,0 4,4 6,4 6,6 4,6 4,4")
  expect not accepts("0,0 9,0 9,9 0,9 0,5 3,4 3,6 0,5")
  expect not accepts("0,0 2,0 2,2 5,5 9,9 9,5 5,5 2,2")
}

test "an outline may not cross itself at a corner" {
  expect not accepts("0,0 4,4 8,8 8,0 4,4 0,8")
  expect not accepts("0,0 8,8 8,0 4,4 0,8")
}

test "no ground may be traced twice, in either direction" {
  expect not accepts("0,0 9,0 9,9 0,0 9,0 9,9")
  expect not accepts("0,0 9,0 9,9 0,0 9,9 9,0")
  expect not accepts("0,0 9,0 9,9 0,0 9,9 9,4 9,0 5,0")  // back through other points
  expect not accepts("5,5 9,5 9,9 5,5 0,5 0,0 5,5 0,0 0,5")  // beside ground that's traced once
  expect not accepts("0,0 9,0 9,9 0,0 5,1 8,1 8,4 5,1 8,4 8,1 5,1")  // inside such ground
}

test "an outline has to enclose something" {
  expect not accepts(each("1,1 1,1 1,1", "0,0 9,0 0,0", "0,0 4,4 9,9", "0,0 9,0 9,9 9,0"))
}

test "rings may begin at one corner, if the outline comes back there from each of the others" {
  (block, corner_hole) = ("0,0 90,0 90,90 0,90 0,0", "0,0 40,50 50,40 0,0")
  expect accepts("{block} 60,10 70,20 70,10 60,10 {corner_hole} 10,60 10,70 20,70 10,60")
}
