import random { Rng }
import ./maps { edited, map_of }
import ./shapes { permit, polygon, stream }

const sample = """
  \{"permits": [\{"name": "Björk 7", "first_day": "1970-01-02", "last_day": "1970-01-03",
                "outline": [[0, 0], [10.25, 0], [0, -1000000]]}],
   "patches": [\{"name": "nest", "outline": [[1, 1], [2, 1], [1, 2]]}],
   "streams": [\{"name": "creek", "buffer": 7.5, "course": [[3, 4], [5, 6]]}]}
  """

// Returns why the sample is refused after one edit.
fn complaint(before: Str, after: Str) -> Text { maps.complaint(edited(sample, before, after)) }

test "a map is read exactly" {
  outline = polygon([(0, 0), (1025, 0), (0, -100_000_000)])
  expect parse(sample).permits == [permit("Björk 7", 1, 2, outline)]
}

test "patches and streams are read exactly" {
  outline = polygon([(100, 100), (200, 100), (100, 200)])
  expect parse(sample).patches == [Patch { name: "nest", outline }]
  expect parse(sample).streams == [stream("creek", [(300, 400), (500, 600)], 750)]
}

test "a map may lie at the limits of the coordinates" {
  entry = `{"name": "creek", "buffer": 10000000, "course": [[1e7, -1e7], [8e6, -8e6]]}`
  far = geometry.max_coordinate
  expect parse(map_of(streams: entry)).streams
    == [stream("creek", [(far, -far), (800_000_000, -800_000_000)], far)]
}

test "a number may be spelled in any exact way, and is never rounded or guessed" {
  expect parse(sample.replace("7.5", each("7.500", "75e-1", `"7.5"`))) == parse(sample)

  doubtful = each("7.5000000000000000000001", "75e-3", "null", `7.5, "buffer": 0`)
  expect complaint("7.5", doubtful).contains("streams[0].buffer")
}

// Any JSON number, with few enough digits that many are within the limits.
fn random_number(edit rng: Rng) -> Text {
  var number = "{["", "", "-"][rng.below(3)]}{[0, rng.below(10), rng.below(9999)][rng.below(3)]}"
  if rng.below(2) == 0 {
    number += ".{rng.below(1000)}{"0".repeat(rng.below(3) * 15)}"
  }

  if rng.below(3) == 0 { return number }
  exponent = [rng.below(4), rng.below(9), 412_300][rng.below(3)]
  mark = ["e", "E", "e+", "e-", "E-"][rng.below(5)]
  "{number}{mark}{exponent.zero_pad(rng.below(6))}"
}

fn parsed_with(before: Str, after: Str) -> Forest? {
  parse(edited(sample, before, after)) catch _ { none }
}

test "a number in quotes is read just as it is without them, anywhere in a map" (seed: Int) {
  var rng = random.new(seed)
  for (before, place) in [
    ("10.25", "#"),
    ("-1000000", "#"),
    ("[2, 1]", "[#, 1]"),
    ("[1, 2]", "[1, #]"),
    ("7.5", "#"),
    ("[3, 4]", "[#, 4]"),
    ("[5, 6]", "[5, #]"),
  ] {
    number = random_number(edit rng)
    expect parsed_with(before, place.replace("#", "\"{number}\""))
      == parsed_with(before, place.replace("#", number))
  }
}

test "a digit in quotes may be escaped" { expect parsed_with("7.5", `"\u0037.5"`) == parse(sample) }

test "nothing but a number is read from quotes" {
  text = each(
    "",
    " 7",
    "7 ",
    "+7",
    "07",
    "-00",
    ".5",
    "-.0",
    "7.",
    "7.e1",
    "7e",
    "0x7",
    "7,5",
    "NaN",
    `\"7\"`,
  )
  expect complaint("7.5", "\"{text}\"").contains("streams[0].buffer")
}

test "a map that's cut short, or has more after it, is refused" {
  for size in 0..sample.size { expect parse(sample.bytes[..size]) fails json.Error { .. } }
  expect parse("{sample}\n{sample}") fails json.Error { .. }
}

test "no feature's name can break a reply's line" {
  name = each(`"Björk 7"`, `"nest"`, `"creek"`)
  expect complaint(name, each(`"a\nb"`, `"a\rb"`, `"a\u2028b"`, `""`)).contains(".name")
}

test "a bad stream is refused, with its place in the file" {
  expect complaint("7.5", "-0.01").contains("streams[0].buffer")
  expect complaint("[3, 4], ", "").contains("streams[0].course")
}

test "a map has to say so if it has no patches or no streams" {
  expect parse(`{"permits": [], "patches": [], "streams": []}`) == Forest {}
  expect parse(`{"permits": [], "patches": []}`) fails json.Error { path: "streams", .. }
  expect parse(`{"permits": [], "streams": []}`) fails json.Error { path: "patches", .. }
}

test "a bad permit is refused, with its place in the file" {
  expect complaint("1970-01-03", "1970-01-01").contains("last day before its first")
  expect complaint("1970-01-03", "1970-02-30").contains("permits[0].last_day")
  expect complaint("Björk 7", each(" ", `a\nb`, "n".repeat(201)[..])).contains("permits[0].name")
}

test "a bad outline is refused, with its place in the file" {
  expect complaint("10.25", each("10.255", "10000000.01", "1, 2")).contains("permits[0].outline[1]")
  expect complaint("[0, 0], ", "").contains("permits[0].outline")
  expect complaint("[1, 1], [2, 1], [1, 2]", "").contains("patches[0].outline")
  expect complaint("[1, 2]]", "[1, 2], [2, 2]]").contains("patches[0].outline")
  expect complaint("[1, 2]]", "[2, 2], [1, 2], [1, 1]]") == "accepted"
}

test "an unknown field is refused" {
  expect complaint(`"name"`, `"revoked": true, "name"`).contains("column 15 isn't allowed")
}

// Each of these was once accepted, and let a stump at 50 50 be called permitted.
test "an outline that leaves a doubt about its inside is refused" {
  square = "[0, 0], [100, 0], [100, 100], [0, 100], [0, 0]"
  triangle = "[0, 0], [10.25, 0], [0, -1000000]"
  hole_same_way = "{square}, [40, 40], [60, 40], [60, 60], [40, 60], [40, 40]"
  expect complaint(triangle, hole_same_way).contains("permits[0].outline")

  hole_other_way = "{square}, [40, 40], [40, 60], [60, 60], [60, 40], [40, 40]"
  expect complaint(triangle, hole_other_way) == "accepted"

  once_each_way = "{square}, [0, 100], [100, 100], [100, 0]"
  expect complaint("[1, 1], [2, 1], [1, 2]", once_each_way).contains("patches[0].outline")
}
