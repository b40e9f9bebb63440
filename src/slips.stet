// Refuses a map that can be read, but may not describe the ground that was meant.

import system
import ./drawing { Fault }
import ./forest { Forest }
import ./geometry { Outline, Point }
import ./limits { max_coordinate_cm, max_map_span_cm }

// `place` is a path in the map's file, such as permits[3].outline.
pub data BadOutline { place: Text, fault: Fault }

pub BadOutline is Shown {
  fn text(self) -> LogLine { "{@place}: {system.unquoted_line(@fault.message())}" }
}

pub type Axis = easting | northing

fn Axis.of(self, p: Point) -> Int {
  match self {
    :easting => p.x
    :northing => p.y
  }
}

// `low` and `high` are features that have the smallest and the largest coordinate.
pub data TooSpreadOut { axis: Axis, low: LogLine, high: LogLine }

pub TooSpreadOut is Shown {
  fn text(self) -> LogLine {
    advice: LogLine = "check the grid and the order of the coordinates"
    "the {@axis.name}s span over 2,000 km, from {@low} to {@high}, so {advice}"
  }
}

// A feature of any kind, with its place in the map's file. A stream has no outline.
data Entry { list: Str, index: Int, name: Str, points: [Point], outline: read Outline? }

fn Entry.outlined(list: Str, index: Int, name: Str, outline: Outline) -> Entry {
  Entry { list, index, name, points: outline.corners, outline }
}

fn Entry.place(self) -> Text { "{@list}[{@index}]" }

fn entry_count(forest: Forest) -> Int {
  forest.permits.size + forest.patches.size + forest.streams.size
}

// They're numbered through the permits, then the patches, and then the streams. A list of them all
// would slow the loading of a map with many small features.
fn entry_at(forest: Forest, number: Int) -> Entry {
  require 0 <= number < entry_count(forest)

  var index = number
  if forest.permits.get(index) is some(permit) {
    return Entry.outlined("permits", index, permit.name, permit.outline)
  }

  index -= forest.permits.size
  if forest.patches.get(index) is some(patch) {
    return Entry.outlined("patches", index, patch.name, patch.outline)
  }

  index -= forest.patches.size
  stream = forest.streams[index]
  Entry { list: "streams", index, name: stream.name, points: stream.strip.course, outline: none }
}

// The smallest and the largest coordinates so far. Until there's a point, they're the wrong way
// around.
data Bounds {
  low: Point = Point { x: max_coordinate_cm, y: max_coordinate_cm },
  high: Point = Point { x: -max_coordinate_cm, y: -max_coordinate_cm },
}

spec fn Bounds.has(self, p: Point) -> Bool { @low.x <= p.x <= @high.x and @low.y <= p.y <= @high.y }

// Each side is where it began, or at one of the forest's points.
spec fn Bounds.is_tight(self, forest: Forest) -> Bool {
  (@low.x == max_coordinate_cm or any p: Point { forest.lists(p) and p.x == @low.x })
    and (@low.y == max_coordinate_cm or any p: Point { forest.lists(p) and p.y == @low.y })
    and (@high.x == -max_coordinate_cm or any p: Point { forest.lists(p) and p.x == @high.x })
    and (@high.y == -max_coordinate_cm or any p: Point { forest.lists(p) and p.y == @high.y })
}

fn Bounds.take_in(edit self, points: [Point]) {
  claim every p: Point {
    if points.has(p) or (old self).has(p) { @has(p) }
  }

  claim @low.x == old @low.x or any p in points { p.x == @low.x }
  claim @low.y == old @low.y or any p in points { p.y == @low.y }
  claim @high.x == old @high.x or any p in points { p.x == @high.x }
  claim @high.y == old @high.y or any p in points { p.y == @high.y }

  for p in points {
    @low = Point { x: min(@low.x, p.x), y: min(@low.y, p.y) }
    @high = Point { x: max(@high.x, p.x), y: max(@high.y, p.y) }
  }
}

fn bounds_of(forest: Forest) -> Bounds {
  claim result.is_tight(forest)
  claim every p: Point {
    if forest.lists(p) { result.has(p) }
  }

  var bounds = Bounds {}
  for i in 0..entry_count(forest) { bounds.take_in(entry_at(forest, i).points) }

  bounds
}

// Names a feature that has a point at this coordinate. It gives the place in the file as well,
// since a name needn't be unique.
fn name_at(forest: Forest, axis: Axis, coordinate: Int) -> LogLine {
  for i in 0..entry_count(forest) {
    entry = entry_at(forest, i)
    if entry.points.any(p => axis.of(p) == coordinate) {
      return "{entry.name} in {system.unquoted_line(entry.place())}"
    }
  }

  panic("each of a map's bounds comes from a point")
}

fn refuse_spread(forest: Forest) {
  claim succeeds == forest.is_in_one_region()

  bounds = bounds_of(forest)
  for axis in [Axis.easting, :northing] {
    (least, most) = (axis.of(bounds.low), axis.of(bounds.high))
    if most - least > max_map_span_cm {
      fail TooSpreadOut {
        axis,
        low: name_at(forest, axis, least),
        high: name_at(forest, axis, most),
      }
    }
  }
}

spec fn has_sound_outlines(forest: Forest) -> Bool {
  (every permit in forest.permits { drawing.fault_in(permit.outline) is none })
    and (every patch in forest.patches { drawing.fault_in(patch.outline) is none })
}

fn refuse_bad_outlines(forest: Forest) {
  claim succeeds == has_sound_outlines(forest)

  for i in 0..entry_count(forest) {
    entry = entry_at(forest, i)
    outline = entry.outline else continue
    fault = drawing.fault_in(outline) else continue
    fail BadOutline { place: "{entry.place()}.outline", fault }
  }
}

pub spec fn has_none(forest: Forest) -> Bool {
  has_sound_outlines(forest) and forest.is_in_one_region()
}

pub fn refuse_any(forest: Forest) {
  claim succeeds == has_none(forest)

  refuse_bad_outlines(forest)
  refuse_spread(forest)
}
