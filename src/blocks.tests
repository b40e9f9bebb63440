// Whole replies, on a map of two adjoining blocks with a nest and a stream.
import time { Date }
import ./forest { Forest, Patch, Permit }
import ./geometry { Coordinate, Outline, Point }
import ./limits
import ./maps { map_of, permit_entry }
import ./protocol
import ./shapes { box, stream }

fn permit(name: Str, outline: Outline, first_day: Str, last_day: Str) -> Permit {
  days = [first_day, last_day].map(day => (Date.parse(day) else panic("a date")).day_number())
  shapes.permit(name, days[0], days[1], outline)
}

pub fn blocks(east_begins: Coordinate = 400_00) -> Forest {
  Forest {
    permits: [
      permit("West", box(0, 0, 400_00, 400_00), "2026-01-01", "2026-12-31"),
      permit("East", box(east_begins, 0, 800_00, 400_00), "2026-03-01", "2026-06-30"),
    ],
    patches: [Patch { name: "Nest", outline: box(100_00, 130_00, 160_00, 190_00) }],
    streams: [stream("Alder", [(-100_00, 100_00), (900_00, 100_00)], 30_00)],
  }
}

pub fn reply(request: Str, forest: Forest = blocks()) -> Text {
  protocol.reply_to(forest, request) else "no reply"
}

test "two permits join, but not for check" {
  expect reply("assess a 400 250 {each(15, 100)} 2026-05-01 2026-05-31")
    == "permitted a days=2026-05-01..2026-05-31:permitted position=allowed settles=100.00\n"
  expect reply("check a 400 250 15 2026-05-01 2026-05-31")
    == "uncertain a reason=near_edge feature=permit side=edge distance=0.00 name=West\n"
}

test "a permit includes its edge" {
  (radius, verdict) = each(("40", "permitted"), ("40.01", "uncertain"))
  expect reply("assess b 395 360 {radius} 2026-05-01 2026-05-31")
    == "{verdict} b days=2026-05-01..2026-05-31:{verdict} position=allowed"
      + " settles=40.00 spot=395.00,400.01 feature=permit name=West\n"
}

test "a strip includes its edge" {
  expect reply("assess c 600 140 10 2026-05-01 2026-05-31")
    == "uncertain c days=2026-05-01..2026-05-31:uncertain position=allowed"
      + " settles=9.99 spot=600.00,130.00 feature=stream name=Alder\n"
}

test "a patch and a strip join, and two spots tie" {
  expect reply("assess d 130 130 10 2026-05-01 2026-05-31")
    == "prohibited d days=2026-05-01..2026-05-31:prohibited position=barred"
      + " settles=30.01 spot=99.99,130.01 feature=patch name=Nest\n"
}

test "a strip and unpermitted ground join" {
  expect reply("assess d2 -5 125 6 2026-05-01 2026-05-31")
    == "prohibited d2 days=2026-05-01..2026-05-31:prohibited position=barred"
      + " settles=7.07 spot=0.00,130.01 feature=stream name=Alder\n"
}

test "permits join only while both are in force" {
  expect reply("assess e 390 250 15 2026-02-20 2026-07-10")
    == "uncertain e days=2026-02-20..2026-02-28:uncertain,2026-03-01..2026-06-30:permitted,"
      + "2026-07-01..2026-07-10:uncertain position=allowed"
      + " settles=10.00 spot=400.01,250.00 feature=permit name=West\n"
}

test "only the date is in doubt" {
  expect reply("assess f 600 250 15 2026-06-20 2026-07-01")
    == "uncertain f days=2026-06-20..2026-06-30:permitted,2026-07-01..2026-07-01:prohibited"
      + " position=mixed\n"
}

test "a gap isn't joined" {
  expect reply("assess g 390 250 15 2026-05-01 2026-05-31", blocks(east_begins: 400_02))
    == "uncertain g days=2026-05-01..2026-05-31:uncertain position=allowed"
      + " settles=10.00 spot=400.01,250.00 feature=permit name=West\n"
}

test "a rounded corner opens a crack between two permits, unless both have it" {
  b = permit_entry("0,0 300,0 300,101 200,67.33", "B")
  without_corner = permit_entry("0,0 300,101 0,101", "A")
  expect maps.assess(map_of("{without_corner}, {b}"), "200 65 8")
    == "uncertain t days=2026-06-01..2026-07-31:uncertain position=allowed"
      + " settles=2.21 spot=199.31,67.10 feature=permit name=A\n"

  with_corner = permit_entry("0,0 200,67.33 300,101 0,101", "A")
  expect maps.assess(map_of("{with_corner}, {b}"), "200 65 8")
    == "permitted t days=2026-06-01..2026-07-31:permitted position=allowed"
      + " settles=36.00 spot=200.00,101.01 feature=permit name=A\n"
}

test "a radius over 100 m is refused" {
  expect reply("assess h 400 250 100.01 2026-05-01 2026-05-31")
    == "error h reason=bad_radius"
      + " message=the radius must be 0 to 100 meters, with at most 2 decimals\n"
}

test "only ten runs are shown, and the rest of the reply covers the whole period" {
  // East is in force on every other day, and West's renewal on the 25th is smaller.
  var forest = Forest {}
  forest.permits.push(permit("West", box(-50_00, 0, 20_00, 400_00), "2026-05-01", "2026-05-24"))
  forest.permits.push(permit("Renewal", box(0, 0, 99_00, 400_00), "2026-05-25", "2026-05-31"))
  for day in 10..=24 by 2 {
    date = "2026-05-{day}"
    forest.permits.push(permit("East", box(20_00, 0, 99_00, 400_00), date, date))
  }

  runs = List.filled_by(10, i => {
    "2026-05-1{i}..2026-05-1{i}:{if i % 2 == 0 { "permitted" } else { "uncertain" }}"
  })

  (last_day, rest) = each(
    (19, " position=allowed settles=15.00 spot=20.01,250.00 feature=permit name=West"),
    (20, ",more position=allowed settles=15.00 spot=20.01,250.00 feature=permit name=West"),
    (25, ",more position=allowed settles=5.00 spot=-0.01,250.00 feature=permit name=Renewal"),
  )

  expect reply("assess i 5 250 20 2026-05-10 2026-05-{last_day}", forest)
    == "uncertain i days={runs.join(",")}{rest}\n"
}

test "a circle that reaches past the limits of the grid isn't permitted" {
  far = limits.max_coordinate_cm
  corner = box(far - 400_00, far - 400_00, far, far)
  forest = Forest { permits: [permit("Corner", corner, "2026-01-01", "2026-12-31")] }
  (radius, verdict) = each(("5", "permitted"), ("5.01", "uncertain"))
  expect reply("assess j 9999990 9999995 {radius} 2026-05-01 2026-05-01", forest)
    == "{verdict} j days=2026-05-01..2026-05-01:{verdict} position=allowed"
      + " settles=5.00 spot=9999990.00,10000000.01 feature=permit name=Corner\n"
}

test "a patch's line that's traced out and back has no spots" {
  var forest = blocks()
  nest = forest.patches[0].outline.corners
  (bend, tip) = (Point { x: 100_00, y: 200_00 }, Point { x: 100_00, y: 300_00 })
  forest.patches[0].outline = Outline(nest + [bend, tip, bend, nest[3]])
  expect reply("assess k 105 250 15 2026-05-01 2026-05-31", forest).starts_with("permitted k ")
}
