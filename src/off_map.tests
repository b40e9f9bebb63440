// Whole replies about stumps that are around 100 km or more from the map in blocks.tests (rule 9).
import ./blocks { blocks, reply }
import ./forest { Forest }
import ./shapes { box }

test "exactly 100 km is on the map, and a centimeter more is off it" {
  expect reply("check b 200 100400 0 2026-05-01 2026-05-31")
    == "prohibited b reason=no_permit feature=permit side=outside distance=100000.00 name=West\n"
  expect reply("check c 200 100400.01 0 2026-05-01 2026-05-31")
    == "uncertain c reason=off_map feature=permit side=outside distance=100000.01 name=West\n"
  expect reply("assess b 200 100400 0 2026-05-01 2026-05-31")
    == "prohibited b days=2026-05-01..2026-05-31:prohibited position=barred settles=100.00\n"
  expect reply("assess c 200 100400.01 {each(0, 100)} 2026-05-01 2026-05-31")
    == "error c reason=off_map message=the position is over 100 km from everything on the map,"
      + " so check the grid and the order of the coordinates\n"
}

test "any other fault is reported before off_map" {
  (fields, reason) = each(
    ("100.01 2026-05-01 2026-05-31", "bad_radius"),
    ("100 2026-05-01 soon", "bad_date"),
    ("100 2026-05-31 2026-05-01", "backward_period"),
    ("100 2026-05-01", "bad_fields"),
  )

  expect reply("assess i 400 -200000 {fields}").starts_with("error i reason={reason} message=")
}

test "a permit that has ended is still on the map" {
  expect reply("check d 600 100400 0 2026-08-01 2026-08-31")
    == "prohibited d reason=no_permit feature=permit side=outside distance=100000.20 name=West\n"
  expect reply("check e 600 200400 10 2026-08-01 2026-08-31")
    == "uncertain e reason=off_map feature=permit side=outside distance=200000.00 name=East\n"
}

test "the 100 km are measured from a strip's edge" {
  expect reply("check f 100930 100 0 2026-05-01 2026-05-31")
    == "prohibited f reason=no_permit feature=permit side=outside distance=100130.00 name=East\n"
  expect reply("check g 200930 100 10 2026-05-01 2026-05-31")
    == "uncertain g reason=off_map feature=stream side=outside distance=200000.00 name=Alder\n"
}

test "off the map, a tie goes to the permit that begins first" {
  var forest = blocks()
  if each(false, true) { forest.permits.reverse() }
  expect reply("check h 400 -200000 10 2026-05-01 2026-05-31", forest)
    == "uncertain h reason=off_map feature=permit side=outside distance=200000.00 name=West\n"
}

test "off the map, a tie goes to a patch, and then to a stream" {
  var forest = blocks()
  forest.patches[0].outline = box(100_00, 0, 160_00, 190_00)
  forest.streams[0].strip.buffer = 100_00
  request = "check h 130 -200000 10 2026-05-01 2026-05-31"
  expect reply(request, forest)
    == "uncertain h reason=off_map feature=patch side=outside distance=200000.00 name=Nest\n"
  forest.patches.clear()
  if each(false, true) { forest.permits.clear() }
  expect reply(request, forest)
    == "uncertain h reason=off_map feature=stream side=outside distance=200000.00 name=Alder\n"
}

test "nothing is off a map with no features" {
  expect reply("check k 5412300 512050 8 2026-05-01 2026-05-31", Forest {})
    == "prohibited k reason=no_permit\n"
  expect reply("assess k 5412300 512050 8 2026-05-01 2026-05-31", Forest {})
    == "prohibited k days=2026-05-01..2026-05-31:prohibited position=barred settles=100.00\n"
}

// Rule 4. From a radius of 100 km, the circle itself is no longer off the map.
test "a larger radius doesn't turn off_map into an accusation" {
  (radius, year, reason) = each(
    ("99999.99", 2026, "off_map"),
    ("100000", 2026, "off_map"),
    ("199999.99", 2026, "off_map"),
    ("200000", 2026, "near_edge"),
    ("200000", 2027, "off_map"),
  )

  expect reply("check m 200 200400 {radius} {year}-05-01 {year}-05-31")
    == "uncertain m reason={reason} feature=permit side=outside distance=200000.00 name=West\n"
}
