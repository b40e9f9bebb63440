// Compares the verdicts with a model that tries every spot in the circle on every day. Its shapes
// are boxes and straight streams, so it needs none of the code's geometry.
import ./forest { Forest, Patch, Period, Permit }
import ./geometry { Length, Outline }
import ./shapes { box, origin }
import ./verdict { Stump, Verdict, judge }

type Place = Int where -12 <= it <= 12
type Reach = Int where 1 <= it <= 14
type Day = Int where 0 <= it <= 5
type Radius = Int where 0 <= it <= 5

data Plot { x: Place, y: Place, half_width: Reach, half_height: Reach }
data Days { one: Day, other: Day }
data Creek { x: Place, buffer: Radius }

data World { permits: List<(Plot, Days)>, patch: Plot?, creek: Creek? }

fn Plot.has(self, x: Int, y: Int) -> Bool {
  (x - @x).abs() <= @half_width and (y - @y).abs() <= @half_height
}

fn Days.has(self, day: Int) -> Bool { @one <= day <= @other or @other <= day <= @one }

fn World.allows(self, x: Int, y: Int, day: Int) -> Bool {
  if @patch is some(patch) and patch.has(x, y) { return false }
  if @creek is some(creek) and (x - creek.x).abs() <= creek.buffer { return false }
  @permits.any(((plot, days)) => plot.has(x, y) and days.has(day))
}

// What's true of the circle around the origin.
fn World.truth(self, radius: Int, days: Days) -> Verdict {
  var outcomes = List<Bool>()
  for x in -radius..=radius {
    for y in -radius..=radius {
      for day in 0..=5 {
        if x * x + y * y <= radius * radius and days.has(day) { outcomes.push(@allows(x, y, day)) }
      }
    }
  }

  if not outcomes.has(false) {
    :permitted
  } else if outcomes.has(true) {
    :uncertain
  } else {
    :prohibited
  }
}

fn Plot.outline(self) -> Outline {
  box(@x - @half_width, @y - @half_height, @x + @half_width, @y + @half_height)
}

fn Days.period(self) -> Period { Period { first: min(@one, @other), last: max(@one, @other) } }

fn World.forest(self) -> Forest {
  var forest = Forest {}
  for i, (plot, days) in @permits {
    forest.permits.push(Permit { name: "{i}", period: days.period(), outline: plot.outline() })
  }

  if @patch is some(plot) {
    forest.patches.push(Patch { name: "patch", outline: plot.outline() })
  }

  if @creek is some(creek) {
    forest.streams.push(shapes.stream("creek", [(creek.x, -99), (creek.x, 99)], creek.buffer))
  }

  forest
}

fn stump(radius: Length, days: Days) -> Stump {
  Stump { center: origin, radius, period: days.period() }
}

test "a certain verdict is true of every spot and day" (world: World, days: Days) {
  for radius in 0..=5 {
    match judge(world.forest(), stump(radius, days)).reason.verdict {
      :permitted => expect world.truth(radius, days) == :permitted
      :prohibited => expect world.truth(radius, days) == :prohibited
      :uncertain => {}
    }
  }
}

// With several features in the circle, it may be uncertain where the model isn't (README.md).
test "one plot's verdict is uncertain only if there's a doubt" (
  plot: Plot,
  terms: List<Days>,
  days: Days,
) {
  world = World { permits: terms.map(term => (plot, term)), patch: none, creek: none }
  for radius in 0..=5 {
    if judge(world.forest(), stump(radius, days)).reason.verdict is :uncertain {
      // The model's spots are a centimeter apart, so it needs a larger circle to get past an edge.
      expect world.truth(radius + 1, days) == :uncertain
    }
  }
}

test "a larger radius is never more certain" (world: World, days: Days) {
  for radius in 0..30 {
    smaller = judge(world.forest(), stump(radius, days)).reason.verdict
    larger = judge(world.forest(), stump(radius + 1, days)).reason.verdict
    expect larger == smaller or larger == :uncertain
  }
}

test "reversing the points changes nothing" (world: World, radius: Radius, days: Days) {
  var turned = world.forest()
  for edit permit in turned.permits { permit.outline = Outline(permit.outline.corners.reversed()) }
  for edit patch in turned.patches { patch.outline = Outline(patch.outline.corners.reversed()) }
  for edit stream in turned.streams { stream.strip.course.reverse() }

  expect judge(turned, stump(radius, days)) == judge(world.forest(), stump(radius, days))
}

test "a permitted stump's distance is the radius at which doubt begins" (world: World, days: Days) {
  answer = judge(world.forest(), stump(0, days))
  if answer.reason.verdict is :permitted and answer.feature is some(feature) {
    distance = feature.depth.abs()
    expect judge(world.forest(), stump(distance - 1, days)).reason.verdict == :permitted
    expect judge(world.forest(), stump(distance, days)).reason.verdict == :uncertain
  }
}
