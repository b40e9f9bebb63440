import random { Rng }
import ./forest { Forest }
import ./map_file { parse }
import ./maps { check, complaint, edited, sample, small_map }

test "a number may be spelled in any exact way, and is never rounded or guessed" {
  expect parse(small_map.replace("7.5", each("7.500", "75e-1", `"7.5"`))) == parse(small_map)

  doubtful = each("7.5000000000000000000001", "75e-3", "null", `7.5, "buffer": 0`)
  expect complaint(edited(small_map, "7.5", doubtful)).contains("streams[0].buffer")
}

// Any JSON number, with few enough digits that many are within the limits.
fn random_number(edit rng: Rng) -> Text {
  var number = "{["", "", "-"][rng.below(3)]}{[0, rng.below(10), rng.below(9999)][rng.below(3)]}"
  if rng.below(2) == 0 {
    number += ".{rng.below(1000)}{"0".repeat(rng.below(3) * 15)}"
  }

  if rng.below(3) == 0 { return number }
  exponent = [rng.below(4), rng.below(9), 412_300][rng.below(3)]
  mark = ["e", "E", "e+", "e-", "E-"][rng.below(5)]
  "{number}{mark}{exponent.zero_pad(rng.below(6))}"
}

fn parsed_with(before: Str, after: Str) -> Forest? {
  parse(edited(small_map, before, after)) catch _ { none }
}

test "a number in quotes is read just as it is without them, anywhere in a map" (seed: Int) {
  var rng = random.new(seed)
  for (before, place) in [
    ("10.25", "#"),
    ("-1000000", "#"),
    ("[2, 1]", "[#, 1]"),
    ("[1, 2]", "[1, #]"),
    ("7.5", "#"),
    ("[3, 4]", "[#, 4]"),
    ("[5, 6]", "[5, #]"),
  ] {
    number = random_number(edit rng)
    expect parsed_with(before, place.replace("#", "\"{number}\""))
      == parsed_with(before, place.replace("#", number))
  }
}

test "a digit in quotes may be escaped" {
  expect parsed_with("7.5", `"\u0037.5"`) == parse(small_map)
}

test "nothing but a number is read from quotes" {
  text = each(
    "",
    " 7",
    "7 ",
    "+7",
    "07",
    "-00",
    ".5",
    "-.0",
    "7.",
    "7.e1",
    "7e",
    "0x7",
    "7,5",
    "NaN",
    `\"7\"`,
  )
  expect complaint(edited(small_map, "7.5", "\"{text}\"")).contains("streams[0].buffer")
}

test "a buffer in quotes may have an exponent" {
  expect check(edited(sample, `"buffer": 30`, `"buffer": "1.5e3"`), "512050 5412300 8")
    == "prohibited t reason=protected feature=stream side=inside distance=1300.00"
      + " name=Alder Creek\n"
}

test "a coordinate in quotes may have an exponent" {
  map = edited(sample, "[512250, 5412250]", `["5.1225e+5", "541225000e-2"]`)
  expect check(map, "512290 5412290 8")
    == "prohibited t reason=protected feature=patch side=inside distance=40.00 name=Goshawk nest\n"
}

test "a number in quotes has the same limits" {
  map = edited(sample, `"buffer": 30`, each(`"buffer": "1e-3"`, `"buffer": "1e8"`))
  expect complaint(map).contains("streams[0].buffer")
}
