// Slips that people make in writing a map, from the map's text to the refusal or the reply.
import random { Rng }
import ./maps { check, complaint, edited, map_of, patch_entry, permit_entry, sample, stream_entry }
import ./shapes { Pairs, pairs_in }

// Tries it as a map's second permit and second patch, in both directions and from each point.
fn expect_refused(drawn: Str, advice: Str) {
  (good, outline) = ("0,0 9,0 0,9", drawn.words().list())
  for start in 0..outline.size {
    turned = outline[start..] + outline[..start]
    for order in [turned, turned.reversed(), turned + [turned[0]]] {
      listed = order.join(" ")
      for (place, map) in [
        ("permits[1].outline", map_of(permits: "{permit_entry(good)}, {permit_entry(listed)}")),
        ("patches[1].outline", map_of(patches: "{patch_entry(good)}, {patch_entry(listed)}")),
      ] {
        expect complaint(map).contains(place) and complaint(map).contains(advice)
      }
    }
  }
}

const block = "0,0 400,0 400,400 0,400 0,0"
const first_hole = "100,300 100,320 120,320 100,300"
const second_hole = "300,100 320,120 320,100 300,100"

test "three rings that are listed in turn are refused" {
  drawn = each(
    "{block} {first_hole} {second_hole}",
    "0,0 -50,0 0,-50 0,0 900,0 900,-50 950,0 900,0 0,900 0,950 -50,900 0,900",
  )

  advice = "come back out of each hole or island the same way before going to the next"
  expect_refused(drawn, advice)
}

test "two rings load, and so do more if the outline comes back out of each" {
  drawn = each("{block} {first_hole}", "{block} {first_hole} 0,0 {second_hole}")
  expect check(map_of(permit_entry(drawn)), "150 150 8")
    == "permitted t reason=clear feature=permit side=inside distance=150.00 name=P\n"
}

fn text_of(points: [(Int, Int)]) -> Text { points.map(((x, y)) => "{x},{y}").join(" ") }

// Small triangles in a row from west to east. Their first points can all be seen from 0,0.
fn random_row(edit rng: Rng, count: Int) -> List<Pairs> {
  List.filled_by(count, i => {
    (x, y) = (100 * (i + 1), 2000 + rng.below(100))
    [(x, y), (x + 5, y + 20), (x - 5, y + 20)]
  })
}

fn is_permitted(map: Str, spot: (Int, Int)) -> Bool {
  check(map, "{spot.0} {spot.1} 0").starts_with("permitted")
}

// What someone means by some rings is the same however they're listed: a ring inside another is a
// hole, and any other is a block. Each ring is read here from a map of its own.
test "a map that loads permits just the ground that its rings enclose" (seed: Int) {
  var rng = random.new(seed)
  row = random_row(edit rng, 1 + rng.below(5))
  rings = if rng.below(2) == 0 {
    [pairs_in("0,0 700,0 700,2200 0,2200")] + row.map(hole => hole[..1] + hole[1..].reversed())
  } else {
    [pairs_in("0,0 -50,0 0,-50")] + row
  }

  comes_back = rng.below(2) == 0
  var outline = rings[0] + [(0, 0)]
  for ring in rings[1..] {
    outline += ring + [ring[0]]
    if comes_back { outline.push((0, 0)) }
  }

  (start, doubled) = (rng.below(outline.size), rng.below(outline.size))
  outline = outline[start..] + outline[..start]
  outline.insert(doubled, outline[doubled])
  if rng.below(2) == 0 { outline.reverse() }

  map = map_of(permit_entry(text_of(outline)))
  if complaint(map) != "accepted" {
    expect rings.size > 2 and not comes_back
    return
  }

  between = List.filled_by(20, _ => (1 + rng.below(699), 1 + rng.below(1999)))
  for spot in row.map(ring => (ring[0].0, ring[0].1 + 15)) + between {
    enclosing = rings.count(ring => is_permitted(map_of(permit_entry(text_of(ring))), spot))
    expect is_permitted(map, spot) == (enclosing == 1)
  }
}

const grid_advice = "check the grid and the order of the coordinates"

test "a patch with swapped coordinates is refused by name" {
  refusal = complaint(
    edited(
      sample,
      "[[512250, 5412250], [512330, 5412250], [512330, 5412330], [512250, 5412330]]",
      "[[5412250, 512250], [5412250, 512330], [5412330, 512330], [5412330, 512250]]",
    )
  )

  expect refusal.contains("Goshawk nest") and refusal.contains(grid_advice)
}

test "a stream with a stray point is refused by name" {
  refusal = complaint(edited(sample, "[512500, 5411950]", "[512500, 5411950], [0, 0]"))
  expect refusal.contains("Alder Creek") and refusal.contains(grid_advice)
}

fn block_and_stream(course: Str) -> Text {
  map_of(permit_entry("0,0 400,0 400,400 0,400"), streams: stream_entry(course, 30))
}

test "a map may span 2,000 km, not counting buffers" {
  course = each("2000000,0 2000000,100", "0,-1999600 100,-1999600")
  expect check(block_and_stream(course), "150 150 8")
    == "permitted t reason=clear feature=permit side=inside distance=150.00 name=P\n"
}

test "a map may not span a centimeter more" {
  course = each("2000000.01,0 2000000,100", "0,-1999600.01 100,-1999600")
  expect complaint(block_and_stream(course)).contains(grid_advice)
}

type Kind = permits | patches | streams

fn entry(kind: Kind, name: Str, points: Str) -> Text {
  match kind {
    :permits => permit_entry(points, name)
    :patches => patch_entry(points, name)
    :streams => stream_entry(points, 0, name)
  }
}

// Only one point of each is far out, and neither is 2,000 km from the features in the middle.
test "the refusal names the feature at each extreme, whatever its kind" {
  (low, high, axis) = (each(Kind.all), each(Kind.all), each(Axis.all))
  (lowest, highest) = match axis {
    :easting => ("0,0 -1000000,5 0,9", "0,0 1000001,5 0,9")
    :northing => ("0,0 5,-1000000 9,0", "0,0 5,1000001 9,0")
  }

  lists = Kind.all.map(kind => {
    var entries: List<Text> = [entry(kind, "Middle", "0,0 9,0 0,9")]
    if kind == low { entries.push(entry(kind, "Low", lowest)) }
    if kind == high { entries.push(entry(kind, "Höjd 2", highest)) }
    entries.join(", ")
  })

  expect complaint(map_of(lists[0], lists[1], lists[2]))
    == "the {axis.name}s span over 2,000 km, from \"Low\" in {low.name}[1]"
      + " to \"Höjd 2\" in {high.name}[{if low == high { 2 } else { 1 }}], so {grid_advice}"
}

test "a way back through different points is refused" {
  drawn =
    each("0,0 100,0 150,0 200,0 300,0 300,100 200,100 200,0 100,0 100,100 0,100", "0,0 9,0 7,0 7,7")

  expect_refused(drawn, "list the same points both ways")
}

test "a way back through the same points is no edge" {
  drawn = "0,0 100,0 150,0 200,0 300,0 300,100 200,100 200,0 150,0 100,0 100,100 0,100"
  expect check(map_of(permit_entry(drawn)), "150 3 5")
    == "prohibited t reason=no_permit feature=permit side=outside distance=50.00 name=P\n"
}
