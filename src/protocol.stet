// Turns a datagram into its reply. Each is one line of text, and README.md describes them.

part proofs/wire

import time { Date }
import ./assessment { Assessment, Limit, Run }
import ./forest { Forest, Period }
import ./geometry { Coordinate, Length, Meters, Point }
import ./limits { max_runs_shown, max_tag_bytes }
import ./proofs/promised
import ./verdict { Answer, Reading, Stump }

table Command | max_radius_cm: Length {
  check       | limits.max_length_cm
  assess      | limits.max_assess_radius_cm
}

type Refusal =
  | bad_tag
  | bad_fields
  | bad_position
  | bad_radius
  | bad_date
  | backward_period
  | off_map

fn Refusal.message(self, command: Command) -> Text {
  match self {
    :bad_tag => "the tag must be 1 to 64 printable ASCII characters"
    :bad_fields => "send {command.name} TAG EASTING NORTHING RADIUS FIRST_DAY LAST_DAY"
    :bad_position => "coordinates must be -10000000 to 10000000 meters, with at most 2 decimals"
    :bad_radius =>
      "the radius must be 0 to {command.max_radius_cm / 100} meters, with at most 2 decimals"
    :bad_date => "a day must be a real date, as YYYY-MM-DD"
    :backward_period => "the last day is before the first"
    :off_map => "the position is over 100 km from everything on the map,"
      + " so check the grid and the order of the coordinates"
  }
}

fn parse_command(word: [u8]) -> Command? {
  if word == "check" { :check } else if word == "assess" { :assess } else { none }
}

fn parse_centimeters(meters: [u8]) -> Int? { (try Meters.read(try meters.utf8())).units }

fn parse_coordinate(word: [u8]) -> Coordinate? { Coordinate.of(try parse_centimeters(word)) }

fn parse_radius(word: [u8]) -> Length? { Length.of(try parse_centimeters(word)) }

fn parse_tag(word: [u8]) -> Str? {
  if word.size <= max_tag_bytes and word.all(byte => byte is '!'..='~') {
    word.utf8()
  } else {
    none
  }
}

fn parse_stump(command: Command, words: [[u8]]) -> Stump fails Refusal {
  claim succeeds == (fault_in(command, words) is none)
  claim if succeeds { spells(words, result) }
  claim if fails refusal { fault_in(command, words) == refusal }

  [easting, northing, error_radius, first_day, last_day] = words else fail :bad_fields
  x = parse_coordinate(easting) else fail :bad_position
  y = parse_coordinate(northing) else fail :bad_position
  radius = parse_radius(error_radius) else fail :bad_radius
  if radius > command.max_radius_cm { fail :bad_radius }
  first = Date.parse(first_day)?.day_number() else fail :bad_date
  last = Date.parse(last_day)?.day_number() else fail :bad_date
  if last < first { fail :backward_period }
  Stump { center: Point { x, y }, radius, period: Period { first, last } }
}

fn refusal_line(command: Command, tag: Str, refusal: Refusal) -> Text {
  "error {tag} reason={refusal.name} message={refusal.message(command)}\n"
}

// The name comes last, since it may have spaces.
fn feature_fields(reading: Reading) -> Text {
  side = if reading.depth > 0 { "inside" } else if reading.depth < 0 { "outside" } else { "edge" }
  distance = Meters.units(reading.depth.abs())
  " feature={reading.kind.name} side={side} distance={distance} name={reading.name}"
}

fn answer_line(tag: Str, answer: Answer) -> Text {
  feature = answer.feature.map(feature_fields) else ""
  "{answer.reason.verdict.name} {tag} reason={answer.reason.name}{feature}\n"
}

fn run_field(run: Run) -> Text {
  claim result.bytes == run_text(run)

  Period { first, last } = run.period
  "{Date.from_day_number(first)}..{Date.from_day_number(last)}:{run.verdict.name}"
}

fn days_field(runs: [Run]) -> Text {
  claim result.bytes == " days=" + runs_text(runs)

  shown = runs.first_items(max_runs_shown).map(run_field).join(",")
  if runs.size > max_runs_shown { " days={shown},more" } else { " days={shown}" }
}

fn limit_fields(limit: Limit) -> Text {
  claim result.bytes == limit_text(limit)

  Limit { spot, feature } = limit
  (x, y) = (Meters.units(spot.x), Meters.units(spot.y))
  " spot={x},{y} feature={feature.kind.name} name={feature.name}"
}

fn assessment_line(tag: Str, found: Assessment) -> Text {
  claim result.bytes == assessment_text(tag, found)

  days = days_field(found.runs)
  settles = found.settles.map(radius => " settles={Meters.units(radius)}") else ""
  limit = found.limit.map(limit_fields) else ""
  "{found.verdict.name} {tag}{days} position={found.position.name}{settles}{limit}\n"
}

// Only a datagram that begins with the word `check` or `assess` gets a reply. No reply begins that
// way, so two servers can't be set answering each other forever.
pub fn reply_to(forest: Forest, datagram: [u8]) -> Text? {
  spec sent = datagram.word_list()
  claim (result is not none) == (command_in(sent) is not none)

  // A request that says a stump exactly gets the verdict on that stump, under its own tag.
  claim every stump: Stump {
    if asks(sent, :check, stump) {
      result is some(reply) and reply.bytes == answer_text(sent[1], verdict.judge(forest, stump))
    }
  }

  // By `assessment.refusal_agrees_with_check`, it refuses just the stumps that get off_map above.
  claim every stump: Stump {
    if asks(sent, :assess, stump) {
      result is some(reply)
        and reply.bytes
          == if verdict.is_beyond(forest, stump.center, promised.off_map_distance_cm) {
            error_text(:assess, sent[1], :off_map)
          } else {
            assessment_text(sent[1], assessment.assess(forest, stump))
          }
    }
  }

  // Rule 6: any other gets an error, and so no verdict.
  claim if result is some(reply) and command_in(sent) is some(asked) {
    if sent.size < 2 {
      reply.bytes == error_text(asked, "?", :bad_fields)
    } else if not is_tag(sent[1]) {
      reply.bytes == error_text(asked, "?", :bad_tag)
    } else if fault_in(asked, sent[2..]) is some(fault) {
      reply.bytes == error_text(asked, sent[1], fault)
    } else {
      any stump: Stump { asks(sent, asked, stump) }
    }
  }

  words = datagram.words().list()
  command = try parse_command(try words.first())
  tag_word = words.get(1) else return refusal_line(command, "?", :bad_fields)
  tag = parse_tag(tag_word) else return refusal_line(command, "?", :bad_tag)
  stump = parse_stump(command, words[2..]) catch refusal {
    return refusal_line(command, tag, refusal)
  }

  match command {
    :check => answer_line(tag, verdict.judge(forest, stump))
    :assess if verdict.is_off_map(forest, stump.center) => refusal_line(command, tag, :off_map)
    :assess => assessment_line(tag, assessment.assess(forest, stump))
  }
}
