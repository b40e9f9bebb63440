import time { DayNumber }
import ./forest { Patch }
import ./geometry { Coordinate, Outline }
import ./shapes { box, permit, stream }

// "renewal" follows "first" at once, on less ground. "late" follows it after a day's gap.
fn sample_forest() -> Forest {
  Forest {
    permits: [
      permit("first", 10, 19, box(0, 0, 1000, 1000)),
      permit("renewal", 20, 29, box(0, 0, 600, 1000)),
      permit("late", 31, 39, box(0, 0, 1000, 1000)),
      permit("neighbor", 0, 99, box(1000, 0, 2000, 1000)),
    ],
    patches: [Patch { name: "nest", outline: box(1200, 200, 1400, 400) }],
    streams: [stream("creek", [(1800, -500), (1800, 1500)], 50)],
  }
}

fn described(answer: Answer) -> Text {
  feature = answer.feature.map(reading => " {reading.name} {reading.depth}") else ""
  "{answer.reason.verdict.name} {answer.reason.name}{feature}"
}

fn at(x: Coordinate, y: Coordinate, radius: Length, first: DayNumber, last: DayNumber) -> Text {
  stump = Stump { center: Point { x, y }, radius, period: Period { first, last } }
  described(judge(sample_forest(), stump))
}

fn in_forest(forest: Forest, x: Coordinate, first: DayNumber, last: DayNumber) -> Text {
  stump = Stump { center: Point { x, y: 500 }, radius: 5, period: Period { first, last } }
  described(judge(forest, stump))
}

test "the whole circle has to be inside, without touching the edge" {
  expect at(100, 500, 99, 10, 19) == "permitted clear first 100"
  expect at(100, 500, 100, 10, 19) == "uncertain near_edge first 100"
  expect at(0, 500, 0, 10, 19) == "uncertain near_edge first 0"
  expect at(-100, 500, 100, 10, 19) == "uncertain near_edge first -100"
  expect at(-100, 500, 99, 10, 19) == "prohibited no_permit first -100"
}

test "a circle across two adjoining permits is uncertain" {
  expect at(990, 500, 50, 10, 19) == "uncertain near_edge first 10"
}

test "every day of the period needs a permit" {
  expect at(100, 500, 5, 9, 19) == "uncertain partial_dates first 100"
  expect at(100, 500, 5, 39, 40) == "uncertain partial_dates late 100"
  expect at(100, 500, 5, 29, 31) == "uncertain partial_dates renewal 100"
  expect at(100, 500, 5, 30, 30) == "prohibited wrong_dates first 100"
  expect at(100, 500, 5, -719_528, 2_932_896) == "uncertain partial_dates first 100"
  expect at(100, 500, 5, 2_932_896, 2_932_896) == "prohibited wrong_dates first 100"
}

test "a renewal carries a permit on, where it covers the ground" {
  expect at(550, 500, 49, 10, 29) == "permitted clear renewal 50"
  expect at(550, 500, 50, 10, 29) == "uncertain near_edge renewal 50"
  expect at(700, 500, 50, 10, 29) == "uncertain partial_dates first 300"
}

test "outside every permit, the nearest that was in force is named, if any was" {
  expect at(-100, 500, 5, 50, 50) == "prohibited no_permit neighbor -1100"
  expect at(-100, 500, 5, 100, 100) == "prohibited no_permit first -100"
}

test "a patch overrides the permit around it" {
  expect at(1300, 300, 99, 10, 19) == "prohibited protected nest 100"
  expect at(1300, 300, 100, 10, 19) == "uncertain near_edge nest 100"
  expect at(1300, 500, 100, 10, 19) == "uncertain near_edge nest -100"
  expect at(1300, 500, 99, 10, 19) == "permitted clear nest -100"
  expect at(1050, 300, 5, 10, 19) == "permitted clear neighbor 50"
}

test "a stream's strip overrides the permit around it" {
  expect at(1810, 700, 39, 10, 19) == "prohibited protected creek 40"
  expect at(1810, 700, 40, 10, 19) == "uncertain near_edge creek 40"
  expect at(1700, 700, 50, 10, 19) == "uncertain near_edge creek -50"
  expect at(1700, 700, 49, 10, 19) == "permitted clear creek -50"
}

test "a protected area's edge casts no doubt where there's no permit anyway" {
  expect at(1850, 1200, 20, 10, 19) == "prohibited no_permit neighbor -200"
  expect at(1400, 300, 20, 100, 100) == "prohibited wrong_dates neighbor 300"
  expect at(1800, 1200, 20, 10, 19) == "prohibited protected creek 50"
}

test "an empty map permits nothing" (stump: Stump) {
  expect described(judge(Forest {}, stump)) == "prohibited no_permit"
}

test "a permit is named before its renewal, whichever the map lists first" {
  ground = box(0, 0, 1000, 1000)
  var forest = Forest {
    permits: [permit("first", 10, 21, ground), permit("renewal", 20, 29, ground)],
  }

  if each(false, true) { forest.permits.reverse() }

  expect in_forest(forest, -100, 10, 29) == "prohibited no_permit first -100"
  expect in_forest(forest, -100, 40, 40) == "prohibited no_permit first -100"
  expect in_forest(forest, 100, 40, 40) == "prohibited wrong_dates first 100"
  expect in_forest(forest, 100, 10, 30) == "uncertain partial_dates first 100"
  expect in_forest(forest, 2, 20, 29) == "uncertain near_edge first 2"
  expect in_forest(forest, 100, 20, 29) == "permitted clear first 100"
  expect in_forest(forest, 100, 22, 29) == "permitted clear renewal 100"
}

test "of permits that begin on the same day, the map's first is named" {
  ground = box(0, 0, 1000, 1000)
  forest = Forest { permits: [permit("b", 10, 29, ground), permit("a", 10, 19, ground)] }
  expect in_forest(forest, 100, 10, 19) == "permitted clear b 100"
  expect in_forest(forest, 100, 40, 40) == "prohibited wrong_dates b 100"
}

// The stream runs east, and comes back `gap` farther north. It's all well inside a permit.
fn in_meander(gap: Coordinate, x: Coordinate, y: Coordinate, radius: Length) -> Text {
  forest = Forest {
    permits: [permit("around", 10, 19, box(-90_000, -90_000, 90_000, 90_000))],
    streams: [stream("creek", [(0, 0), (30_000, 0), (30_000, gap), (0, gap)], 3000)],
  }

  period = Period { first: 10, last: 19 }
  described(judge(forest, Stump { center: Point { x, y }, radius, period }))
}

test "inside a bend, a stump is measured from the edge of the whole strip" {
  expect in_meander(5800, 15_000, 2900, 1000) == "prohibited protected creek 5900"
  expect in_meander(5800, 15_000, 2900, 5900) == "uncertain near_edge creek 5900"
  expect in_meander(6000, 15_000, 3000, 1000) == "prohibited protected creek 6000"
  expect in_meander(30_000, 29_000, 1000, 2500) == "prohibited protected creek 2829"

  // Here a sliver between the two sides is allowed.
  expect in_meander(6002, 15_000, 2900, 1000) == "uncertain near_edge creek 100"
}

// Goes around one ring, across to the other and around it the other way, and back.
fn with_hole(outer: Outline, hole: Outline) -> Outline {
  Outline(outer.corners + [outer.corners[0], hole.corners[0]] + hole.corners.reversed())
}

test "the way in to a hole isn't an edge" {
  holed = with_hole(box(0, 0, 4000, 4000), box(1800, 1800, 2200, 2200))
  expect in_forest(Forest { permits: [permit("holed", 10, 19, holed)] }, 500, 10, 19)
    == "permitted clear holed 500"

  forest = Forest { ..sample_forest(), patches: [Patch { name: "holed", outline: holed }] }
  expect in_forest(forest, 500, 10, 19) == "prohibited protected holed 500"
}

test "the way out to an island isn't an edge" {
  (west, east) = (box(0, 500, 100, 600).corners, box(2000, 500, 2100, 600).corners)
  both = Outline(west + [west[0]] + east + [east[0]])
  expect in_forest(Forest { permits: [permit("both", 10, 19, both)] }, 1000, 10, 19)
    == "prohibited no_permit both -900"
}
