// Compares whole replies with a model that's written from README.md and NOTES.md. The code gets a
// map file's text and a datagram's, and the model shares none of its types or its geometry.
import random { Rng }
import ./map_file
import ./protocol

// In centimeters from the stump.
data Spot { x: Int, y: Int }

// A fan of triangles around a hub. Most have slanted edges and notches.
data Shape { hub: Spot, rim: List<Spot> }
data Permit { shape: Shape, first: Int, last: Int }
data Stream { course: List<Spot>, buffer: Int }

// A day is a position in `calendar`. `origin` is where the stump is on the map's grid.
data World {
  permits: List<Permit>,
  patches: List<Shape>,
  streams: List<Stream>,
  origin: Spot,
  radius: Int,
  first: Int,
  last: Int,
}

const calendar = "2028-02-26 2028-02-27 2028-02-28 2028-02-29 2028-03-01 2028-03-02 2028-03-03"
const day_count = 7

fn area(a: Spot, b: Spot, c: Spot) -> Int {
  (a.x * (b.y - c.y) + b.x * (c.y - a.y) + c.x * (a.y - b.y)).abs()
}

fn Shape.has(self, p: Spot) -> Bool {
  for i, a in @rim {
    b = @rim[(i + 1) % @rim.size]
    if area(p, a, b) + area(@hub, p, b) + area(@hub, a, p) == area(@hub, a, b) { return true }
  }

  false
}

// Rounded up to a centimeter.
fn distance_to_line(p: Spot, line: [Spot]) -> Int {
  var least = F64.infinity()
  for i in 1..line.size {
    (a, b) = (line[i - 1], line[i])
    (x, y, dx, dy) = (F64(p.x - a.x), F64(p.y - a.y), F64(b.x - a.x), F64(b.y - a.y))
    share = if a == b { 0.0 } else { ((x * dx + y * dy) / (dx * dx + dy * dy)).clamp(0.0, 1.0) }
    least = min(least, (x - share * dx).hypot(y - share * dy))
  }

  (least - 1e-9).ceil().to_int() else panic("a line has an edge")
}

const stump = Spot { x: 0, y: 0 }

fn Shape.depth(self, p: Spot = stump) -> Int {
  distance = distance_to_line(p, @rim + [@rim[0]])
  if @has(p) { distance } else { -distance }
}

fn Stream.has(self, p: Spot) -> Bool { distance_to_line(p, @course) <= @buffer }

fn spots_within(radius: Int) -> List<Spot> {
  var spots = List<Spot>()
  for x in -radius..=radius {
    for y in -radius..=radius {
      if x * x + y * y <= radius * radius { spots.push(Spot { x, y }) }
    }
  }

  spots
}

fn Stream.depth(self, p: Spot = stump) -> Int {
  if not @has(p) { return @buffer - distance_to_line(p, @course) }
  var radius = 0
  while spots_within(radius + 1).all(step => @has(Spot { x: p.x + step.x, y: p.y + step.y })) {
    radius += 1
  }

  radius
}

fn World.allows(self, p: Spot, day: Int) -> Bool {
  @permits.any(permit => permit.first <= day <= permit.last and permit.shape.has(p))
    and not @patches.any(patch => patch.has(p))
    and not @streams.any(stream => stream.has(p))
}

// `begins` is a permit's first day, and `number` is the feature's place in its list.
data Feature { kind: Text, number: Int, depth: Int, begins: Int = 0 }

// The permits in force on any of these days, in the order in which they'd be named.
fn World.ranked_permits(self, first: Int, last: Int) -> List<Feature> {
  var found = List<Feature>()
  for number, permit in @permits {
    if max(first, permit.first) > min(last, permit.last) { continue }
    found.push(Feature {
      kind: "permit",
      number,
      depth: permit.shape.depth(),
      begins: permit.first,
    })
  }

  found.sorted_by(permit => (-permit.depth, permit.begins, permit.number))
}

fn World.ranked_areas(self) -> List<Feature> {
  var found = List<Feature>()
  for number, patch in @patches {
    found.push(Feature { kind: "patch", number, depth: patch.depth() })
  }

  for number, stream in @streams {
    found.push(Feature { kind: "stream", number, depth: stream.depth() })
  }

  found.sorted_by(area => (-area.depth, area.kind == "stream", area.number))
}

fn meters(centimeters: Int) -> Text {
  sign = if centimeters < 0 { "-" } else { "" }
  "{sign}{centimeters.abs() / 100}.{(centimeters.abs() % 100).zero_pad(2)}"
}

fn line(verdict: Str, reason: Str, feature: Feature?) -> Text {
  start = "{verdict} s1 reason={reason}"
  Feature { kind, number, depth, .. } = feature else return "{start}\n"
  side = ["outside", "edge", "inside"][depth.sign() + 1]
  "{start} feature={kind} side={side} distance={meters(depth.abs())} name={kind} {number}\n"
}

const off_map_distance_cm = 100_000_00  // 100 km

// Of all the features, whatever their dates. The sort is stable, so an area wins a tie.
fn World.nearest_feature(self) -> Feature? {
  (@ranked_areas() + @ranked_permits(0, day_count)).sorted_by(feature => -feature.depth).first()
}

// Rule 9: it goes by the position, whatever the radius.
fn World.is_off_map(self) -> Bool {
  @nearest_feature() is some(nearest) and -nearest.depth > off_map_distance_cm
}

fn World.expected_reply(self) -> Text {
  reply = @reply_on_map()
  if reply.starts_with("uncertain") or not @is_off_map() { return reply }
  line("uncertain", "off_map", @nearest_feature())
}

fn World.reply_on_map(self) -> Text {
  areas = @ranked_areas()
  if areas.any(area => area.depth > @radius) { return line("prohibited", "protected", areas[0]) }

  in_force = @ranked_permits(@first, @last)
  all = @ranked_permits(0, day_count)
  if not all.any(permit => permit.depth >= -@radius) {
    return line("prohibited", "no_permit", (in_force + all).first())
  }

  if not in_force.any(permit => permit.depth >= -@radius) {
    return line("prohibited", "wrong_dates", all[0])
  }

  if areas.any(area => area.depth >= -@radius) { return line("uncertain", "near_edge", areas[0]) }

  var each_days_best = List<Feature>()
  for day in @first..=@last {
    reached = @ranked_permits(day, day).filter(permit => permit.depth >= -@radius)
    if reached.is_empty() { return line("uncertain", "partial_dates", in_force[0]) }
    each_days_best.push(reached[0])
  }

  weakest = each_days_best.sorted_by(permit => (permit.depth, permit.begins, permit.number))[0]
  if weakest.depth <= @radius { return line("uncertain", "near_edge", weakest) }
  line("permitted", "clear", (areas + [weakest]).sorted_by(feature => feature.depth.abs())[0])
}

fn date(day: Int) -> Text { calendar.words().list()[day] }

fn World.verdict(self, radius: Int, first: Int, last: Int) -> Text {
  var outcomes = Set<Bool>()
  for spot in spots_within(radius) {
    for day in first..=last { outcomes.add(@allows(spot, day)) }
  }

  if outcomes.size == 2 {
    "uncertain"
  } else if outcomes.has(true) {
    "permitted"
  } else {
    "prohibited"
  }
}

fn World.standing(self, p: Spot) -> Text {
  var days = 0
  for day in @first..=@last {
    if @allows(p, day) { days += 1 }
  }

  if days == 0 { "barred" } else if days == @last - @first + 1 { "allowed" } else { "mixed" }
}

// The calendar is too short for more than ten.
fn World.runs(self) -> Text {
  var runs = List<Text>(), start = @first
  for day in @first..=@last {
    verdict = @verdict(@radius, day, day)
    if day < @last and @verdict(@radius, day + 1, day + 1) == verdict { continue }
    runs.push("{date(start)}..{date(day)}:{verdict}")
    start = day + 1
  }

  runs.join(",")
}

// No permit reaches this far, so the outermost of these are barred, like all that lie beyond. In a
// distant world, they all are.
const nearest_first: List<Spot> = spots_within(75).sorted_by(p => (p.x * p.x + p.y * p.y, p.x, p.y))

fn World.feature_at(self, p: Spot) -> Feature {
  var found = List<Feature>()
  for number, patch in @patches {
    found.push(Feature { kind: "patch", number, depth: patch.depth(p), begins: -2 })
  }

  for number, stream in @streams {
    found.push(Feature { kind: "stream", number, depth: stream.depth(p), begins: -1 })
  }

  for permit in @ranked_permits(@first, @last) {
    found.push(Feature { ..permit, depth: @permits[permit.number].shape.depth(p) })
  }

  found.retain(feature => feature.depth.abs() <= 1)
  found.sorted_by(feature => (feature.begins, feature.number))[0]
}

fn World.expected_assessment(self) -> Text {
  if @is_off_map() {
    return "error s1 reason=off_map message=the position is over 100 km from everything on the map,"
      + " so check the grid and the order of the coordinates\n"
  }

  position = @standing(stump)
  start = "{@verdict(@radius, @first, @last)} s1 days={@runs()} position={position}"
  if position == "mixed" { return "{start}\n" }
  spot =
    nearest_first.first_where(p => @standing(p) != position) else return "{start} settles=100.00\n"

  var settles = 0
  while not spots_within(settles + 1).has(spot) { settles += 1 }
  expect @verdict(settles, @first, @last) != "uncertain"
  expect @verdict(settles + 1, @first, @last) == "uncertain"

  Feature { kind, number, .. } = @feature_at(spot)
  place = "{meters(@origin.x + spot.x)},{meters(@origin.y + spot.y)}"
  "{start} settles={meters(settles)} spot={place} feature={kind} name={kind} {number}\n"
}

fn World.json_points(self, spots: [Spot]) -> Text {
  pairs = spots.map(spot => "[{meters(@origin.x + spot.x)}, {meters(@origin.y + spot.y)}]")
  "[{pairs.join(", ")}]"
}

fn json_entries(kind: Str, fields: [Text]) -> Text {
  entries = List.filled_by(fields.size, i => "\{\"name\": \"{kind} {i}\", {fields[i]}}")
  "[{entries.join(", ")}]"
}

fn World.map_text(self) -> Text {
  permits = @permits.map(permit => {
    days = "\"first_day\": \"{date(permit.first)}\", \"last_day\": \"{date(permit.last)}\""
    "{days}, \"outline\": {@json_points(permit.shape.rim)}"
  })

  patches = @patches.map(patch => "\"outline\": {@json_points(patch.rim)}")
  streams = @streams.map(stream => {
    "\"buffer\": {meters(stream.buffer)}, \"course\": {@json_points(stream.course)}"
  })

  """
    \{"permits": {json_entries("permit", permits)},
     "patches": {json_entries("patch", patches)},
     "streams": {json_entries("stream", streams)}}
    """
}

fn World.request(self, command: Str) -> Text {
  circle = "{meters(@origin.x)} {meters(@origin.y)} {meters(@radius)}"
  "{command} s1 {circle} {date(@first)} {date(@last)}"
}

fn World.reply(self, command: Str) -> Text {
  protocol.reply_to(map_file.parse(@map_text()), @request(command)) else "no reply"
}

fn random_spot(edit rng: Rng, reach: Int) -> Spot {
  Spot { x: rng.below(2 * reach + 1) - reach, y: rng.below(2 * reach + 1) - reach }
}

fn random_shape(edit rng: Rng, reach: Int, size: Int) -> Shape {
  hub = random_spot(edit rng, reach)
  var rim = List<Spot>()
  for (x, y) in [(1, 0), (1, 1), (0, 1), (-1, 1), (-1, 0), (-1, -1), (0, -1), (1, -1)] {
    length = size + rng.below(2 * size)
    if x * y == 0 or rng.below(3) > 0 {
      rim.push(Spot { x: hub.x + x * length, y: hub.y + y * length })
    }
  }

  if rng.below(2) == 0 { rim.reverse() }
  Shape { hub, rim }
}

fn random_days(edit rng: Rng) -> (Int, Int) {
  (one, other) = (rng.below(day_count), rng.below(day_count))
  (min(one, other), max(one, other))
}

// Features are small and often share a shape, so that ties are common.
fn random_world(seed: Int) -> World {
  var rng = random.new(seed)
  plots = List.filled_by(3, i => random_shape(edit rng, 6 + 12 * i, 7))
  permits = List.filled_by(rng.below(7), _ => {
    (first, last) = random_days(edit rng)
    Permit { shape: plots[rng.below(3)], first, last }
  })

  nests = List.filled_by(2, _ => random_shape(edit rng, 18, 3))
  patches = List.filled_by(rng.below(4), _ => nests[rng.below(2)])
  streams = List.filled_by(rng.below(3), _ => Stream {
    course: List.filled_by(2 + rng.below(3), _ => random_spot(edit rng, 40)),
    buffer: rng.below(6),
  })

  origin = random_spot(edit rng, if rng.below(2) == 0 { 100 } else { 999_999_900 })
  (first, last) = random_days(edit rng)
  World { permits, patches, streams, origin, radius: rng.below(6), first, last }
}

// Returns the reply, once it has been compared with the model's, and with every spot and day.
fn checked_reply(world: World) -> Text {
  reply = world.reply("check")
  expect reply == world.expected_reply()
  if reply.starts_with("uncertain") { return reply }
  for spot in spots_within(world.radius) {
    for day in world.first..=world.last {
      expect world.allows(spot, day) == reply.starts_with("permitted")
    }
  }

  reply
}

test "a reply is the model's" (seed: Int) { _ = checked_reply(random_world(seed)) }

test "a few thousand worlds give each reason with each feature that it can have" {
  var seen = Set<Text>()
  for seed in 0..3000 {
    reply = checked_reply(random_world(seed))
    seen.add(reply.cut_text(" side=").0.words().list()[2..].join(" ").trim_prefix("reason="))
  }

  expect seen.keys().sorted() == [
    "clear feature=patch",
    "clear feature=permit",
    "clear feature=stream",
    "near_edge feature=patch",
    "near_edge feature=permit",
    "near_edge feature=stream",
    "no_permit",
    "no_permit feature=permit",
    "partial_dates feature=permit",
    "protected feature=patch",
    "protected feature=stream",
    "wrong_dates feature=permit",
  ]
}

test "an assessment is the model's" (seed: Int) {
  world = random_world(seed)
  expect world.reply("assess") == world.expected_assessment()
}

test "a thousand worlds give each verdict with each position and feature that it can have" {
  var seen = Set<Text>()
  for seed in 0..1000 {
    world = random_world(seed)
    reply = world.reply("assess")
    expect reply == world.expected_assessment()
    words = reply.words().list()
    seen.add("{words[0]} {words[3]} {words.get(6) else "alone"}")
  }

  for feature in ["feature=patch", "feature=stream", "feature=permit"] {
    for start in [
      "permitted position=allowed",
      "uncertain position=allowed",
      "uncertain position=barred",
      "prohibited position=barred",
    ] {
      expect seen.has("{start} {feature}")
    }
  }

  expect seen.has("uncertain position=mixed alone") and seen.has("prohibited position=barred alone")
}

fn verdict_in(reply: Str) -> Text { reply.cut(' ').0 }

test "assess agrees with a certain check, and a larger radius adds only doubt" (seed: Int) {
  var world = random_world(seed)
  var previous: Text? = none
  for radius in 0..12 {
    world.radius = radius
    (checked, assessed) = (verdict_in(world.reply("check")), verdict_in(world.reply("assess")))
    expect checked == "uncertain" or checked == assessed
    if previous is some(smaller) { expect assessed == "uncertain" or assessed == smaller }
    previous = assessed
  }
}

fn Shape.triangles(self) -> List<Shape> {
  List.filled_by(@rim.size, i => Shape { ..self, rim: [@hub, @rim[i], @rim[(i + 1) % @rim.size]] })
}

test "cutting the features into pieces changes only the feature that an assessment names" (
  seed: Int,
) {
  world = random_world(seed)
  var cut = World { ..world, permits: [], patches: [], streams: [] }
  for permit in world.permits {
    for day in permit.first..=permit.last {
      cut.permits += permit.shape.triangles().map(shape => Permit { shape, first: day, last: day })
    }
  }

  for patch in world.patches { cut.patches += patch.triangles() }
  for stream in world.streams {
    for i in 1..stream.course.size {
      cut.streams.push(Stream { ..stream, course: [stream.course[i - 1], stream.course[i]] })
    }
  }

  expect cut.reply("assess").cut_text(" feature=").0
    == world.reply("assess").cut_text(" feature=").0
}

test "reversing the points changes nothing in an assessment" (seed: Int) {
  var turned = random_world(seed)
  for edit permit in turned.permits { permit.shape.rim.reverse() }
  for edit patch in turned.patches { patch.rim.reverse() }
  for edit stream in turned.streams { stream.course.reverse() }

  expect turned.reply("assess") == random_world(seed).reply("assess")
}

fn moved(spots: [Spot], step: Spot) -> List<Spot> {
  spots.map(spot => Spot { x: spot.x + step.x, y: spot.y + step.y })
}

fn Shape.moved(self, step: Spot) -> Shape {
  Shape { hub: Spot { x: @hub.x + step.x, y: @hub.y + step.y }, rim: moved(@rim, step) }
}

// The features are moved 100 km away, so that the nearest may be just on either side of that limit.
fn distant_world(seed: Int) -> World {
  var rng = random.new(seed), world = World { ..random_world(seed), origin: stump }
  (x, y) = [(1, 0), (0, 1), (-1, 0), (0, -1)][rng.below(4)]
  length = off_map_distance_cm + rng.below(60)
  step = Spot { x: x * length, y: y * length }
  for edit permit in world.permits { permit.shape = permit.shape.moved(step) }
  for edit patch in world.patches { patch = patch.moved(step) }
  for edit stream in world.streams { stream.course = moved(stream.course, step) }

  world
}

test "about 100 km from the features, both replies are the model's" {
  var seen = Set<Text>()
  for seed in 0..300 {
    world = distant_world(seed)
    reply = checked_reply(world)
    expect world.reply("assess") == world.expected_assessment()
    seen.add(reply.cut_text(" side=").0.words().list()[2..].join(" ").trim_prefix("reason="))
  }

  expect seen.keys().sorted() == [
    "no_permit",
    "no_permit feature=permit",
    "off_map feature=patch",
    "off_map feature=permit",
    "off_map feature=stream",
  ]
}

test "a distant stump stays uncertain as its circle grows to reach the features" (seed: Int) {
  var world = distant_world(seed), was_uncertain = false
  far = off_map_distance_cm
  for radius in [0, 1, 5, 30, 100, far, far + 30, 2 * far] {
    world.radius = radius
    reply = world.reply("check")
    expect reply == world.expected_reply()
    if was_uncertain { expect reply.starts_with("uncertain") }
    was_uncertain = reply.starts_with("uncertain")
  }
}
