// Refuses a map that can be read, but may not describe the ground that was meant.

import system
import ./drawing { Fault }
import ./forest { Forest }
import ./geometry { Point }

// 2,000 km. A swapped or stray point is usually farther than this from the rest of the map.
const max_spread = 2_000_000_00

// `place` is a path in the map's file, such as permits[3].outline.
pub data BadOutline { place: Text, fault: Fault }

pub BadOutline is Shown {
  fn text(self) -> LogLine { "{@place}: {system.unquoted_line(@fault.message())}" }
}

pub type Axis = easting | northing

fn Axis.of(self, p: Point) -> Int {
  match self {
    :easting => p.x
    :northing => p.y
  }
}

// The features that have the smallest and the largest coordinate.
pub data TooSpreadOut { axis: Axis, low: LogLine, high: LogLine }

pub TooSpreadOut is Shown {
  fn text(self) -> LogLine {
    advice: LogLine = "check the grid and the order of the coordinates"
    "the {@axis.name}s span over 2,000 km, from {@low} to {@high}, so {advice}"
  }
}

data Feature { list: Str, index: Int, name: Str, points: [Point] } where points.size > 0

// It gives the place as well, since a name needn't be unique.
fn Feature.label(self) -> LogLine { "{@name} in {@list}[{@index}]" }

fn Feature.least(self, axis: Axis) -> Int {
  axis.of(@points.min_by(p => axis.of(p)) else panic("a feature has points"))
}

fn Feature.most(self, axis: Axis) -> Int {
  axis.of(@points.max_by(p => axis.of(p)) else panic("a feature has points"))
}

fn features_of(forest: Forest) -> List<Feature> {
  claim every p: Point {
    forest.lists(p) == any feature in result { feature.points.has(p) }
  }

  var features = List<Feature>()
  for index, permit in forest.permits {
    features.push(Feature {
      list: "permits",
      index,
      name: permit.name,
      points: permit.outline.corners,
    })
  }

  for index, patch in forest.patches {
    features.push(Feature {
      list: "patches",
      index,
      name: patch.name,
      points: patch.outline.corners,
    })
  }

  for index, stream in forest.streams {
    features.push(Feature {
      list: "streams",
      index,
      name: stream.name,
      points: stream.strip.course,
    })
  }

  features
}

fn refuse_spread(features: [Feature], axis: Axis) {
  claim succeeds == every one in features, other in features {
    every a in one.points, b in other.points { axis.of(a) - axis.of(b) <= max_spread }
  }

  low = features.min_by(feature => feature.least(axis)) else return
  high = features.max_by(feature => feature.most(axis)) else return
  if high.most(axis) - low.least(axis) > max_spread {
    fail TooSpreadOut { axis, low: low.label(), high: high.label() }
  }
}

spec fn has_sound_outlines(forest: Forest) -> Bool {
  (every permit in forest.permits { drawing.fault_in(permit.outline) is none })
    and (every patch in forest.patches { drawing.fault_in(patch.outline) is none })
}

fn refuse_bad_outlines(forest: Forest) {
  claim succeeds == has_sound_outlines(forest)

  for i, permit in forest.permits {
    fault = drawing.fault_in(permit.outline) else continue
    fail BadOutline { place: "permits[{i}].outline", fault }
  }

  for i, patch in forest.patches {
    fault = drawing.fault_in(patch.outline) else continue
    fail BadOutline { place: "patches[{i}].outline", fault }
  }
}

pub spec fn has_none(forest: Forest) -> Bool {
  has_sound_outlines(forest) and forest.is_in_one_region()
}

pub fn refuse_any(forest: Forest) {
  claim succeeds == has_none(forest)

  refuse_bad_outlines(forest)
  features = features_of(forest)
  refuse_spread(features, :easting)
  refuse_spread(features, :northing)
}
