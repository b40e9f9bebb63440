// Turns a datagram into its reply. Each is one line of text, and README.md describes them.

part proofs/wire

import time { Date }
import ./forest { Forest, Period }
import ./geometry { Coordinate, Length, Meters, Point }
import ./verdict { Answer, Reading, Stump }

pub const max_request_size = 512
const max_tag_size = 64

table Refusal     | message: Str {
  bad_tag         | "the tag must be 1 to 64 printable ASCII characters"
  bad_fields      | "send check TAG EASTING NORTHING RADIUS FIRST_DAY LAST_DAY"
  bad_position    | "coordinates must be -10000000 to 10000000 meters, with at most 2 decimals"
  bad_radius      | "the radius must be 0 to 10000000 meters, with at most 2 decimals"
  bad_date        | "a day must be a real date, as YYYY-MM-DD"
  backward_period | "the last day is before the first"
}

fn parse_centimeters(meters: [u8]) -> Int? { (try Meters.read(try meters.utf8())).units }

fn parse_coordinate(word: [u8]) -> Coordinate? { Coordinate.of(try parse_centimeters(word)) }

fn parse_radius(word: [u8]) -> Length? { Length.of(try parse_centimeters(word)) }

fn parse_tag(word: [u8]) -> Str? {
  if word.size <= max_tag_size and word.all(byte => byte is '!'..='~') { word.utf8() } else { none }
}

fn parse_stump(words: [[u8]]) -> Stump fails Refusal {
  claim succeeds == (fault_in(words) is none)
  claim if succeeds { spells(words, result) }
  claim if fails refusal { fault_in(words) == refusal }

  [easting, northing, error_radius, first_day, last_day] = words else fail :bad_fields
  x = parse_coordinate(easting) else fail :bad_position
  y = parse_coordinate(northing) else fail :bad_position
  radius = parse_radius(error_radius) else fail :bad_radius
  first = Date.parse(first_day)?.day_number() else fail :bad_date
  last = Date.parse(last_day)?.day_number() else fail :bad_date
  if last < first { fail :backward_period }
  Stump { center: Point { x, y }, radius, period: Period { first, last } }
}

fn refusal_line(tag: Str, refusal: Refusal) -> Text {
  "error {tag} reason={refusal.name} message={refusal.message}\n"
}

// The name comes last, since it may have spaces.
fn feature_fields(reading: Reading) -> Text {
  side = if reading.depth > 0 { "inside" } else if reading.depth < 0 { "outside" } else { "edge" }
  distance = Meters.units(reading.depth.abs())
  " feature={reading.kind.name} side={side} distance={distance} name={reading.name}"
}

fn answer_line(tag: Str, answer: Answer) -> Text {
  feature = answer.feature.map(feature_fields) else ""
  "{answer.reason.verdict.name} {tag} reason={answer.reason.name}{feature}\n"
}

// Only a datagram that begins with the word `check` gets a reply. No reply begins that way, so two
// servers can't be set answering each other forever.
pub fn reply_to(forest: Forest, datagram: [u8]) -> Text? {
  spec sent = datagram.word_list()
  claim (result is not none) == is_check(sent)

  // A request that says a stump exactly gets the verdict on that stump, under its own tag.
  claim every stump: Stump {
    if is_check(sent) and sent.size > 1 and is_tag(sent[1]) and spells(sent[2..], stump) {
      result is some(reply) and reply.bytes == answer_text(sent[1], verdict.judge(forest, stump))
    }
  }

  // Rule 6: any other gets an error, and so no verdict.
  claim if result is some(reply) {
    if sent.size < 2 {
      reply.bytes == error_text("?", :bad_fields)
    } else if not is_tag(sent[1]) {
      reply.bytes == error_text("?", :bad_tag)
    } else if fault_in(sent[2..]) is some(fault) {
      reply.bytes == error_text(sent[1], fault)
    } else {
      any stump: Stump { spells(sent[2..], stump) }
    }
  }

  words = datagram.words().list()
  if (try words.first()) != "check" { return none }
  tag_word = words.get(1) else return refusal_line("?", :bad_fields)
  tag = parse_tag(tag_word) else return refusal_line("?", :bad_tag)
  stump = parse_stump(words[2..]) catch refusal { return refusal_line(tag, refusal) }
  answer_line(tag, verdict.judge(forest, stump))
}
