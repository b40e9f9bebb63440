// Checks what "inside" means, above all where an outline touches itself. The model draws the
// outline in ink and floods the regions between its lines. The outermost is outside, and each line
// leads from outside to inside or back. So it counts no turns, and ignores the order of the points.
//
// Its lines run along a grid or its diagonals, where pixels are exact. The code also gets each
// drawing skewed and enlarged, so that it meets other slopes.
import random
import ./drawing { Fault }
import ./geometry { Outline, Point }

data Spot { x: Int, y: Int }

// Corners are this many pixels apart, which leaves a pixel in each triangle of the grid.
const pitch = 4

const directions: List<(Int, Int)> = [
  (1, 0),
  (1, 1),
  (0, 1),
  (-1, 1),
  (-1, 0),
  (-1, -1),
  (0, -1),
  (1, -1),
]

fn Spot.moved(self, direction: Int, count: Int) -> Spot {
  (x, y) = directions[direction.floor_mod(8)]
  Spot { x: @x + x * count, y: @y + y * count }
}

// Returns none if the way isn't along the grid or a diagonal.
fn Spot.direction_to(self, other: Spot) -> Int? {
  (x, y) = (other.x - @x, other.y - @y)
  if x != 0 and y != 0 and x.abs() != y.abs() { return none }
  directions.find((x.sign(), y.sign()))
}

// One step of the pen along the grid, by the pixel at its middle.
data Stroke { middle: Spot, direction: Int }

// `regions` has a number for each pixel, row by row. It's `ink` on a line.
data Picture { width: Int, regions: List<Int>, strokes: List<Stroke>, has_crossing: Bool }

const ink = -1
const blank = -2

// There's a margin of one pixel, so region 0 surrounds the drawing.
fn Picture.index(self, spot: Spot) -> Int { (spot.y + 1) * @width + spot.x + 1 }

fn Picture.spot(self, index: Int) -> Spot { Spot { x: index % @width - 1, y: index / @width - 1 } }

fn Picture.sides(self, stroke: Stroke) -> (Int, Int) {
  left = stroke.middle.moved(stroke.direction + 2, 1)
  right = stroke.middle.moved(stroke.direction - 2, 1)
  (@regions[@index(left)], @regions[@index(right)])
}

fn lines_between(corners: [Spot]) -> List<(Spot, Spot)> {
  List.filled_by(corners.size, i => (corners[i], corners[(i + 1) % corners.size]))
}

// Going back along a line erases it.
fn without_retraced(lines: [(Spot, Spot)]) -> List<(Spot, Spot)> {
  var kept = List<(Spot, Spot)>()
  for (from, to) in lines {
    if kept.find((to, from)) is some(at) { kept.remove(at) } else { kept.push((from, to)) }
  }

  kept
}

fn draw(lines: [(Spot, Spot)], size: Int) -> Picture {
  width = size * pitch + 3
  regions = List.filled(width * width, blank)
  var picture = Picture { width, regions, strokes: [], has_crossing: false }
  var slopes = Map<Spot, Int>()
  for (from, to) in lines {
    direction = from.direction_to(to) else continue
    length = max((to.x - from.x).abs(), (to.y - from.y).abs())
    for step in 0..length {
      pixel = from.moved(direction, step)
      picture.regions[picture.index(pixel)] = ink
      if step % pitch == pitch / 2 { picture.strokes.push(Stroke { middle: pixel, direction }) }
      if step > 0 and slopes.get_or_insert(pixel, direction % 4) != direction % 4 {
        picture.has_crossing = true
      }
    }
  }

  for index in 0..width * width { picture.flood(index) }
  picture
}

fn Picture.flood(edit self, start: Int) {
  var waiting: List<Int> = [start]
  while waiting.pop() is some(index) {
    if @regions.get(index) != blank { continue }
    @regions[index] = start

    // A step off the side comes back in the opposite margin, which is the same region.
    waiting.extend([index - 1, index + 1, index - @width, index + @width])
  }
}

// Whether each region is inside, going by the first way to it that's found.
fn Picture.shading(self) -> Map<Int, Bool> {
  var shading = Map.of_pairs([(0, false)]), known = 0
  while known < shading.size {
    known = shading.size
    for stroke in @strokes {
      (left, right) = @sides(stroke)
      if shading.get(left) == true { _ = shading.get_or_insert(right, false) }
      if shading.get(left) == false { _ = shading.get_or_insert(right, true) }
      if shading.get(right) == true { _ = shading.get_or_insert(left, false) }
      if shading.get(right) == false { _ = shading.get_or_insert(left, true) }
    }
  }

  shading
}

// For each pixel: 1 inside, -1 outside and 0 on a line.
fn Picture.signs(self) -> List<Int> {
  shading = @shading()
  @regions.map(region => if region == ink {
    0
  } else if shading.get(region) == true {
    1
  } else {
    -1
  })
}

// The rule in NOTES.md: each line between two regions has the inside on one side, and on balance is
// traced once, always with the inside on the same hand.
fn Picture.is_readable(self) -> Bool {
  if @has_crossing { return false }
  shading = @shading()
  var laps = Map<Spot, Int>()
  for stroke in @strokes {
    (left, right) = @sides(stroke)
    if left == right { continue }
    if shading.get(left) == shading.get(right) { return false }
    laps.get_or_insert(stroke.middle, 0) += if shading.get(left) == true { 1 } else { -1 }
  }

  not laps.is_empty()
    and (laps.all((_, count) => count == 1) or laps.all((_, count) => count == -1))
}

fn Picture.has_overlap(self) -> Bool {
  Set.of(@strokes.map(stroke => (stroke.middle, stroke.direction % 4))).size < @strokes.size
}

// An edge counts as part of its shape. One with the outside on both sides would permit or protect a
// bare line, and one with the inside on both would put the stumps near it in doubt.
fn Picture.has_inside_on_one_side(self) -> Bool {
  shading = @shading()
  @strokes.all(stroke => {
    (left, right) = @sides(stroke)
    shading.get(left) != shading.get(right)
  })
}

type View = upright | skewed

fn View.point(self, spot: Spot) -> Point {
  match self {
    :upright => Point { x: spot.x, y: spot.y }
    :skewed => Point {
      x: 17_000_003 * spot.x - 11_000_027 * spot.y,
      y: 900_000_000 - 5_000_011 * spot.x - 41_000_041 * spot.y,
    }
  }
}

// Tries every way to cut the points into closed rings, and returns the rings' first points.
fn ring_starts(points: [Spot]) -> List<Spot>? {
  if points.is_empty() { return [] }
  for last in 3..points.size {
    if points[last] != points[0] or Set.of(points[..last]).size != last { continue }
    if ring_starts(points[last + 1..]) is some(rest) { return [points[0]] + rest }
  }

  none
}

fn has_rings_in_turn(corners: [Spot]) -> Bool {
  var points = copy corners
  points.dedup()
  if points.first() == points.last() { _ = points.pop() }
  for start in 0..points.size {
    starts = ring_starts(points[start..] + points[..start]) else continue
    if starts.size >= 3 and not without_retraced(lines_between(starts)).is_empty() { return true }
  }

  false
}

// Expects the same result when the points are reversed, or begin at any other of them.
fn fault_any_way(corners: [Point]) -> Fault? {
  fault = drawing.fault_in(Outline(corners))
  for start in 0..corners.size {
    turned = corners[start..] + corners[..start]
    expect drawing.fault_in(Outline(turned)) == fault
    expect drawing.fault_in(Outline(turned.reversed())) == fault
  }

  fault
}

// Compares the code with the model, and returns whether the outline is accepted.
fn compare(corners: [Spot], size: Int) -> Bool {
  lines = lines_between(corners)
  picture = draw(lines, size)
  border = draw(without_retraced(lines), size)
  fault: Fault? = if has_rings_in_turn(corners) {
    :rings_in_turn
  } else if not picture.is_readable() {
    :ambiguous
  } else if border.has_overlap() {
    :overlap
  } else {
    none
  }

  for view in View.all {
    outline = Outline(corners.map(corner => view.point(corner)))
    expect drawing.fault_in(outline) == fault
    if fault is not none { continue }
    expect border.has_inside_on_one_side()
    under_ink = border.signs()
    for index, sign in picture.signs() {
      side = if sign == 0 { under_ink[index] } else { sign }
      expect outline.depth(view.point(picture.spot(index))).sign() == side
    }
  }

  fault is none
}

// Tries each way to go on from `corners`, and counts the outlines that are accepted.
fn compare_all(corners: [Spot], max_corners: Int) -> Int {
  last = corners[corners.size - 1]
  is_closed = corners.size >= 3 and last.direction_to(corners[0]) is not none
  var accepted = if is_closed and compare(corners, 2) { 1 } else { 0 }
  if corners.size == max_corners { return accepted }
  for cell in 0..9 {
    next = Spot { x: cell % 3 * pitch, y: cell / 3 * pitch }
    if last.direction_to(next) is none { continue }
    accepted += compare_all(corners + [next], max_corners)
  }

  accepted
}

test "every outline of up to six corners on nine points is read as it's drawn" {
  // The other starting points are turns of these.
  (x, y) = each((0, 0), (pitch, 0), (pitch, pitch))
  expect compare_all([Spot { x, y }], 6) > 100
}

// Returns a way from `start` and back to it: out along a line, around a triangle or a square, and
// home. It may skip the line or the ring, go around again in either direction, or stop on the way
// out or on both ways.
fn detour(edit rng: random.Rng, start: Spot) -> List<Spot> {
  way = rng.below(8)
  (stop, gate) = (start.moved(way, pitch), start.moved(way, rng.below(3) * pitch))
  (direction, side) = (rng.below(8), (1 + rng.below(2)) * pitch)
  turn = direction + if rng.below(2) == 0 { 2 } else { -2 }
  var ring: List<Spot> = [gate.moved(direction, side), gate.moved(turn, side)]
  if rng.below(2) == 0 { ring.insert(1, ring[0].moved(turn, side)) }
  match rng.below(10) {
    0 => [gate, start]
    1 => [gate] + ring + [gate] + ring + [gate, start]
    2 => [gate] + ring + [gate] + ring.reversed() + [gate, start]
    3 => [stop, gate] + ring + [gate, start]
    4 => [stop, gate] + ring + [gate, stop, start]
    else => [gate] + ring + [gate, start]
  }
}

// Adds detours to a square, and keeps each one that leaves the outline readable.
fn grow_outline(seed: Int) -> List<Spot> {
  var rng = random.new(seed)
  (low, high) = (rng.below(2) * pitch, (3 + rng.below(3)) * pitch)
  var corners: List<Spot> =
    [(low, low), (high, low), (high, high), (low, high)].map(((x, y)) => Spot { x, y })
  for _ in 0..40 {
    at = rng.below(corners.size)
    added = detour(edit rng, corners[at])
    if added.any(spot => min(spot.x, spot.y) < 0 or max(spot.x, spot.y) > 6 * pitch) { continue }
    candidate = corners[..at + 1] + added + corners[at + 1..]
    if compare(candidate, 6) { corners = candidate }
  }

  corners
}

test "outlines with holes, islands and spurs are read as they're drawn" (seed: Int) {
  _ = grow_outline(seed)
}

test "the grown outlines do touch themselves" {
  expect [1, 2, 3, 4, 5].sum(seed => grow_outline(seed).size) > 5 * 12
}

test "an outline is accepted or refused alike from any of its points, either way" (seed: Int) {
  var rng = random.new(seed)
  grown = grow_outline(seed)
  expect fault_any_way(grown.map(corner => View.upright.point(corner))) is none
  for at, start in grown {
    candidate = grown[..at + 1] + detour(edit rng, start) + grown[at + 1..]
    _ = fault_any_way(candidate.map(corner => View.upright.point(corner)))
  }
}

// There are only nine points, so rings often share them. Some rings are too short, repeat a point,
// or have a stray point after them.
test "rings in turn are found wherever the list begins" {
  var rng = random.new(1), found = 0
  for _ in 0..2000 {
    var corners = List<Spot>()
    for _ in 0..1 + rng.below(5) {
      ring = List.filled_by(2 + rng.below(4), _ => Spot { x: rng.below(3), y: rng.below(3) })
      corners += ring + [ring[0]]
      if rng.below(10) == 0 { corners.push(corners[0]) }
    }

    is_found = fault_any_way(corners.map(corner => View.upright.point(corner))) == :rings_in_turn
    expect is_found == has_rings_in_turn(corners)
    if is_found { found += 1 }
  }

  expect found > 20
}
