import ./maps { check, edited, map_of, sample, small_map }
import ./shapes { permit, polygon, stream }

// Returns why the small map is refused after one edit.
fn complaint(before: Str, after: Str) -> Text { maps.complaint(edited(small_map, before, after)) }

test "a map is read exactly" {
  outline = polygon([(0, 0), (1025, 0), (0, -100_000_000)])
  expect parse(small_map).permits == [permit("Björk 7", 1, 2, outline)]
}

test "patches and streams are read exactly" {
  outline = polygon([(100, 100), (200, 100), (100, 200)])
  expect parse(small_map).patches == [Patch { name: "nest", outline }]
  expect parse(small_map).streams == [stream("creek", [(300, 400), (500, 600)], 750)]
}

test "a map may lie at the limits of the coordinates" {
  entry = `{"name": "creek", "buffer": 10000000, "course": [[1e7, -1e7], [8e6, -8e6]]}`
  far = limits.max_coordinate_cm
  expect parse(map_of(streams: entry)).streams
    == [stream("creek", [(far, -far), (800_000_000, -800_000_000)], far)]
}

test "a map that's cut short, or has more after it, is refused" {
  for size in 0..small_map.size {
    expect parse(small_map.bytes[..size]) fails json.Error { .. }
  }

  expect parse("{small_map}\n{small_map}") fails json.Error { .. }
}

test "no feature's name can break a reply's line" {
  name = each(`"Björk 7"`, `"nest"`, `"creek"`)
  expect complaint(name, each(`"a\nb"`, `"a\rb"`, `"a\u2028b"`, `""`)).contains(".name")
}

test "a name may have 200 bytes, and no more" {
  name = "ö".repeat(100)
  expect check(edited(sample, "Goshawk nest", name), "512290 5412290 8")
    == "prohibited t reason=protected feature=patch side=inside distance=40.00 name={name}\n"
  expect maps.complaint(edited(sample, "Goshawk nest", "{name}x"))
    == `"patches[0].name": must be 1 to 200 bytes of printable text on one line`
}

test "a bad stream is refused, with its place in the file" {
  expect complaint("7.5", "-0.01").contains("streams[0].buffer")
  expect complaint("[3, 4], ", "").contains("streams[0].course")
}

test "a map has to say so if it has no patches or no streams" {
  expect parse(`{"permits": [], "patches": [], "streams": []}`) == Forest {}
  expect parse(`{"permits": [], "patches": []}`) fails json.Error { path: "streams", .. }
  expect parse(`{"permits": [], "streams": []}`) fails json.Error { path: "patches", .. }
}

test "a bad permit is refused, with its place in the file" {
  expect complaint("1970-01-03", "1970-01-01").contains("last day before its first")
  expect complaint("1970-01-03", "1970-02-30").contains("permits[0].last_day")
  expect complaint("Björk 7", each(" ", `a\nb`, "n".repeat(201)[..])).contains("permits[0].name")
}

test "a bad outline is refused, with its place in the file" {
  expect complaint("10.25", each("10.255", "10000000.01", "1, 2")).contains("permits[0].outline[1]")
  expect complaint("[0, 0], ", "").contains("permits[0].outline")
  expect complaint("[1, 1], [2, 1], [1, 2]", "").contains("patches[0].outline")
  expect complaint("[1, 2]]", "[1, 2], [2, 2]]").contains("patches[0].outline")
  expect complaint("[1, 2]]", "[2, 2], [1, 2], [1, 1]]") == "accepted"
}

test "an unknown field is refused" {
  expect complaint(`"name"`, `"revoked": true, "name"`).contains("column 15 isn't allowed")
}

// Each of these was once accepted, and let a stump at 50 50 be called permitted.
test "an outline that leaves a doubt about its inside is refused" {
  square = "[0, 0], [100, 0], [100, 100], [0, 100], [0, 0]"
  triangle = "[0, 0], [10.25, 0], [0, -1000000]"
  hole_same_way = "{square}, [40, 40], [60, 40], [60, 60], [40, 60], [40, 40]"
  expect complaint(triangle, hole_same_way).contains("permits[0].outline")

  hole_other_way = "{square}, [40, 40], [40, 60], [60, 60], [60, 40], [40, 40]"
  expect complaint(triangle, hole_other_way) == "accepted"

  once_each_way = "{square}, [0, 100], [100, 100], [100, 0]"
  expect complaint("[1, 1], [2, 1], [1, 2]", once_each_way).contains("patches[0].outline")
}
