// Maps for the tests that go from a map's text to a refusal or a reply. Lengths are in meters.
import ./map_file
import ./protocol

pub const sample: [u8] = embed "../sample/forest.json"

// It has one feature of each kind, and each of its numbers is easy to pick out and edit.
pub const small_map = """
  \{"permits": [\{"name": "Björk 7", "first_day": "1970-01-02", "last_day": "1970-01-03",
                "outline": [[0, 0], [10.25, 0], [0, -1000000]]}],
   "patches": [\{"name": "nest", "outline": [[1, 1], [2, 1], [1, 2]]}],
   "streams": [\{"name": "creek", "buffer": 7.5, "course": [[3, 4], [5, 6]]}]}
  """

pub fn edited(map: [u8], before: Str, after: Str) -> Text {
  text = map.utf8_lossy()
  expect text.contains(before)
  text.replace(before, after)
}

pub fn map_of(permits: Str = "", patches: Str = "", streams: Str = "") -> Text {
  "\{\"permits\": [{permits}], \"patches\": [{patches}], \"streams\": [{streams}]}"
}

// Turns points such as "0,0 9,0 0,9" into JSON.
fn json_points(drawn: Str) -> Text { "[{drawn.words().map(word => "[{word}]").join(", ")}]" }

// It covers 2026.
pub fn permit_entry(outline: Str, name: Str = "P") -> Text {
  days = `"first_day": "2026-01-01", "last_day": "2026-12-31"`
  "\{\"name\": \"{name}\", {days}, \"outline\": {json_points(outline)}}"
}

pub fn patch_entry(outline: Str, name: Str = "N") -> Text {
  "\{\"name\": \"{name}\", \"outline\": {json_points(outline)}}"
}

pub fn stream_entry(course: Str, buffer: Int, name: Str = "S") -> Text {
  "\{\"name\": \"{name}\", \"buffer\": {buffer}, \"course\": {json_points(course)}}"
}

// Returns why the map is refused.
pub fn complaint(map: [u8]) -> Text {
  _ = map_file.parse(map) catch e { return "{e}" }
  "accepted"
}

pub fn reply(map: [u8], request: Str) -> Text {
  protocol.reply_to(map_file.parse(map), request) else "no reply"
}

// `circle` is an easting, a northing and a radius.
pub fn check(map: [u8], circle: Str) -> Text {
  reply(map, "check t {circle} 2026-06-01 2026-07-31")
}

pub fn assess(map: [u8], circle: Str) -> Text {
  reply(map, "assess t {circle} 2026-06-01 2026-07-31")
}
