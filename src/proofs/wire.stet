// README.md's protocol, as terms for the claims on `reply_to`. Its layout is written out again
// here, and its limits in promised.stet, so that a slip in the code's can't change both.
part of protocol

// std proves that `read` rounds nothing.
spec fn centimeters_in(word: [u8]) -> Int? { (try Meters.read(try word.utf8())).units }

spec fn day_in(word: [u8]) -> Int? { time.epoch_day(try time.parsed_date(word)) }

spec fn is_tag(word: [u8]) -> Bool {
  1 <= word.size <= promised.max_tag_bytes and every byte in word { 33 <= byte <= 126 }
}

spec fn command_in(words: [[u8]]) -> Command? {
  if words.size > 0 and words[0] == "check" { return :check }
  if words.size > 0 and words[0] == "assess" { :assess } else { none }
}

spec fn largest_radius(command: Command) -> Int {
  match command {
    :check => promised.max_check_radius_cm
    :assess => promised.max_assess_radius_cm
  }
}

// The words after the tag say exactly this stump, and nothing more.
spec fn spells(fields: [[u8]], stump: Stump) -> Bool {
  fields.size == 5
    and centimeters_in(fields[0]) == stump.center.x
    and centimeters_in(fields[1]) == stump.center.y
    and centimeters_in(fields[2]) == stump.radius
    and day_in(fields[3]) == stump.period.first
    and day_in(fields[4]) == stump.period.last
}

// The words are a request of this kind, with a good tag, about this stump.
spec fn asks(words: [[u8]], command: Command, stump: Stump) -> Bool {
  command_in(words) == command
    and words.size > 1
    and is_tag(words[1])
    and spells(words[2..], stump)
    and stump.radius <= largest_radius(command)
}

spec fn is_length(word: [u8], least: Int, most: Int) -> Bool {
  centimeters_in(word) is some(length) and least <= length <= most
}

spec fn is_coordinate(word: [u8]) -> Bool {
  is_length(word, -promised.max_coordinate_cm, promised.max_coordinate_cm)
}

// The first thing that's wrong with the words after the tag.
spec fn fault_in(command: Command, fields: [[u8]]) -> Refusal? {
  if fields.size != 5 { return :bad_fields }
  if not is_coordinate(fields[0]) or not is_coordinate(fields[1]) { return :bad_position }
  if not is_length(fields[2], 0, largest_radius(command)) { return :bad_radius }
  first = day_in(fields[3]) else return :bad_date
  last = day_in(fields[4]) else return :bad_date
  if last < first { :backward_period } else { none }
}

spec fn error_text(command: Command, tag: [u8], refusal: Refusal) -> [u8] {
  "error " + tag + " reason=" + refusal.name + " message=" + refusal.message(command) + "\n"
}

spec fn side_text(depth: Int) -> [u8] {
  if depth == 0 { "edge" } else if depth < 0 { "outside" } else { "inside" }
}

spec fn feature_text(feature: Reading?) -> [u8] {
  reading = feature else return []
  " feature="
    + reading.kind.name
    + " side="
    + side_text(reading.depth)
    + " distance="
    + fixed_point_text(max(reading.depth, -reading.depth), 2)
    + " name="
    + reading.name
}

spec fn answer_text(tag: [u8], answer: Answer) -> [u8] {
  answer.reason.verdict.name
    + " "
    + tag
    + " reason="
    + answer.reason.name
    + feature_text(answer.feature)
    + "\n"
}

spec fn day_text(day: time.DayNumber) -> [u8] { Date.from_day_number(day).text() }

spec fn run_text(run: Run) -> [u8] {
  day_text(run.period.first) + ".." + day_text(run.period.last) + ":" + run.verdict.name
}

spec fn runs_text(runs: [Run]) -> [u8] {
  if runs.size <= promised.max_runs_shown { return runs.map(run_text).join(",") }
  runs[..promised.max_runs_shown].map(run_text).join(",") + ",more"
}

spec fn settles_text(settles: Length?) -> [u8] {
  radius = settles else return []
  " settles=" + fixed_point_text(radius, 2)
}

spec fn limit_text(limit: Limit?) -> [u8] {
  Limit { spot, feature } = limit else return []
  " spot="
    + fixed_point_text(spot.x, 2)
    + ","
    + fixed_point_text(spot.y, 2)
    + " feature="
    + feature.kind.name
    + " name="
    + feature.name
}

spec fn assessment_text(tag: [u8], found: Assessment) -> [u8] {
  opaque

  found.verdict.name
    + " "
    + tag
    + " days="
    + runs_text(found.runs)
    + " position="
    + found.position.name
    + settles_text(found.settles)
    + limit_text(found.limit)
    + "\n"
}
