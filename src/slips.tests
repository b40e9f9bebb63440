// Slips that people make in writing a map, from the map's text to the refusal or the reply.
import ./map_file
import ./protocol

// In meters.
type Corners = List<(Int, Int)>

// Takes points such as "0,0 9,0 0,9".
fn corners(drawn: Str) -> Corners {
  drawn.words().map(word => {
    numbers = word.split(',').filter_map(number => number.to_int())
    (numbers[0], numbers[1])
  })
}

fn json_points(points: [(Int, Int)]) -> Text {
  "[{points.map(((x, y)) => "[{x}, {y}]").join(", ")}]"
}

fn map_of(permits: Str = "", patches: Str = "", streams: Str = "") -> Text {
  "\{\"permits\": [{permits}], \"patches\": [{patches}], \"streams\": [{streams}]}"
}

fn permit(outline: [(Int, Int)], name: Str = "P") -> Text {
  days = `"first_day": "2026-01-01", "last_day": "2026-12-31"`
  "\{\"name\": \"{name}\", {days}, \"outline\": {json_points(outline)}}"
}

fn patch(outline: [(Int, Int)], name: Str = "N") -> Text {
  "\{\"name\": \"{name}\", \"outline\": {json_points(outline)}}"
}

fn complaint(map: Str) -> Text {
  _ = map_file.parse(map) catch e { return "{e}" }
  "accepted"
}

fn check(map: Str, circle: Str) -> Text {
  protocol.reply_to(map_file.parse(map), "check t {circle} 2026-06-01 2026-07-31") else "no reply"
}

// Tries it as a map's second permit and second patch, in both directions and from each point.
fn expect_refused(outline: [(Int, Int)], advice: Str) {
  good = corners("0,0 9,0 0,9")
  for start in 0..outline.size {
    turned = outline[start..] + outline[..start]
    for listed in [turned, turned.reversed(), turned + [turned[0]]] {
      for (place, map) in [
        ("permits[1].outline", map_of(permits: "{permit(good)}, {permit(listed)}")),
        ("patches[1].outline", map_of(patches: "{patch(good)}, {patch(listed)}")),
      ] {
        expect complaint(map).contains(place) and complaint(map).contains(advice)
      }
    }
  }
}

const block = "0,0 400,0 400,400 0,400 0,0"
const first_hole = "100,300 100,320 120,320 100,300"
const second_hole = "300,100 320,120 320,100 300,100"

test "three rings that are listed in turn are refused" {
  drawn = each(
    "{block} {first_hole} {second_hole}",
    "0,0 -50,0 0,-50 0,0 900,0 900,-50 950,0 900,0 0,900 0,950 -50,900 0,900",
  )

  advice = "come back out of each hole or island the same way before going to the next"
  expect_refused(corners(drawn), advice)
}

test "two rings load, and so do more if the outline comes back out of each" {
  drawn = each("{block} {first_hole}", "{block} {first_hole} 0,0 {second_hole}")
  expect check(map_of(permit(corners(drawn))), "150 150 8")
    == "permitted t reason=clear feature=permit side=inside distance=150.00 name=P\n"
}
