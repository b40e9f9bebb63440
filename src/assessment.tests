import time { DayNumber }
import ./forest { Patch, Stream }
import ./geometry { Coordinate, Outline }
import ./shapes { box, origin }

// The ground between two eastings, farther north and south than an assessment looks.
fn between(west: Coordinate, east: Coordinate) -> Outline { box(west, -20_000, east, 20_000) }

fn permit(name: Str, first: DayNumber, last: DayNumber, east: Coordinate) -> Permit {
  shapes.permit(name, first, last, between(-20_000, east))
}

fn stream(name: Str, x: Coordinate, buffer: Length) -> Stream {
  shapes.stream(name, [(x, -999), (x, 999)], buffer)
}

fn stump(radius: Length) -> Stump {
  Stump { center: origin, radius, period: Period { first: 1, last: 9 } }
}

fn run(first: DayNumber, last: DayNumber, verdict: Verdict) -> Run {
  Run { period: Period { first, last }, verdict }
}

test "terms with the same verdict make one run, and the nearest spot of any term sets the limit" {
  forest = Forest { permits: [permit("a", 0, 2, 90), permit("b", 3, 5, 50), permit("c", 6, 9, 49)] }
  expect assess(forest, stump(50)) == Assessment {
    verdict: :uncertain,
    runs: [run(1, 5, :permitted), run(6, 9, :uncertain)],
    position: :allowed,
    settles: 49,

    // Both b and c have an edge within a centimeter of it, and b begins first.
    limit: Limit { spot: Spot { x: 50, y: 0 }, feature: Feature { kind: :permit, name: "b" } },
  }
}

test "no radius settles a mixed position" {
  expect assess(Forest { permits: [permit("a", 2, 8, 90)] }, stump(0)) == Assessment {
    verdict: :uncertain,
    runs: [run(1, 1, :prohibited), run(2, 8, :permitted), run(9, 9, :prohibited)],
    position: :mixed,
  }
}

test "a spot at the largest radius is a limit, and one past it isn't" {
  east = each(9_999, 10_000)
  forest = Forest { permits: [permit("a", 1, 9, east)] }
  assessment = assess(forest, stump(max_assess_radius_cm))
  expect assessment.settles == east
  expect (assessment.limit is none) == (east == 10_000)
  expect assessment.verdict == if east == 10_000 { Verdict.permitted } else { Verdict.uncertain }
}

fn named(forest: Forest) -> Text { assess(forest, stump(0)).limit?.feature.name else "nothing" }

test "a patch is named, then a stream, then the permit in force that begins first" {
  // The nearest barred spot is at 51.
  var forest = Forest { permits: [permit("late", 1, 9, 50), permit("expired", -9, 0, 50)] }
  expect named(forest) == "late"
  forest.permits += [permit("early", 0, 1, 52), permit("as early", 0, 9, 50)]
  forest.streams.push(stream("too far", 63, 10))
  expect named(forest) == "early"
  forest.streams += [stream("creek", 62, 10), stream("nearer creek", 61, 10)]
  forest.patches.push(Patch { name: "too far", outline: between(53, 99) })
  expect named(forest) == "creek"
  forest.patches.push(Patch { name: "nest", outline: between(52, 99) })
  forest.patches.push(Patch { name: "nearer nest", outline: between(51, 99) })
  expect named(forest) == "nest"
}
