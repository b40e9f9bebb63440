import ./maps { sample }

const empty_forest = Forest {}

// Returns a reply's words up to the free text that ends a refusal.
fn refusal_of(request: [u8]) -> Text {
  reply = reply_to(empty_forest, request) else return "no reply"
  reply.cut_text(" message=").0
}

test "a request is read exactly" {
  words = "512345.67 -0.5 8 1970-01-02 1970-02-01".bytes.words().list()
  expect parse_stump(each(Command.all), words) == Stump {
    center: Point { x: 51_234_567, y: -50 },
    radius: 800,
    period: Period { first: 1, last: 31 },
  }
}

test parse_centimeters {
  "1.500"                    => 150
  "1.5e3"                    => 150_000
  "+.5"                      => 50
  "1e-3"                     => none
  "1.0000000000000000000001" => none
  "1,5"                      => none
  "."                        => none
}

test refusal_of {
  "check"                                    => "error ? reason=bad_fields"
  "check é 0 0 0 2026-01-01 2026-01-01"      => "error ? reason=bad_tag"
  "check {"t".repeat(65)}"                   => "error ? reason=bad_tag"
  "check a 0 0 0 2026-01-01"                 => "error a reason=bad_fields"
  "check a 0 0 0 2026-01-01 2026-01-01 x"    => "error a reason=bad_fields"
  "check a 0.001 0 0 2026-01-01 2026-01-01"  => "error a reason=bad_position"
  "check a 0 NaN 0 2026-01-01 2026-01-01"    => "error a reason=bad_position"
  "check a 0 10000000.01 0 2026-01-01 2026-01-01" => "error a reason=bad_position"
  "check a -10000000.01 0 0 2026-01-01 2026-01-01" => "error a reason=bad_position"
  "check a 0 0 -0.01 2026-01-01 2026-01-01"  => "error a reason=bad_radius"
  "check a 0 0 10000000.01 2026-01-01 2026-01-01" => "error a reason=bad_radius"
  "check a 0 0 0 2026-02-29 2026-03-01"      => "error a reason=bad_date"
  "check a 0 0 0 2026-01-01 soon"            => "error a reason=bad_date"
  "check a 0 0 0 2026-01-02 2026-01-01"      => "error a reason=backward_period"
  "assess"                                   => "error ? reason=bad_fields"
  "assess é 0 0 0 2026-01-01 2026-01-01"     => "error ? reason=bad_tag"
  "assess a 0.001 0 101 2026-01-01 2026-01-01" => "error a reason=bad_position"
  "assess a 0 0 -0.01 2026-01-01 2026-01-01" => "error a reason=bad_radius"
  "assess a 0 0 100.01 2026-01-01 soon"      => "error a reason=bad_radius"
  "assess a 0 0 100 2026-01-01 soon"         => "error a reason=bad_date"
  "assess a 0 0 0 2026-01-02 2026-01-01"     => "error a reason=backward_period"
  "Assess a 0 0 0 2026-01-01 2026-01-01"     => "no reply"
  ""                                         => "no reply"
  "checks a 0 0 0 2026-01-01 2026-01-01"     => "no reply"
}

fn message_for(request: [u8]) -> Text? {
  (try (try reply_to(empty_forest, request)).cut_text(" message=").1).trim()
}

test message_for {
  "check a"             => "send check TAG EASTING NORTHING RADIUS FIRST_DAY LAST_DAY"
  "assess a"            => "send assess TAG EASTING NORTHING RADIUS FIRST_DAY LAST_DAY"
  "check a 0 0 -1 x x"  => "the radius must be 0 to 10000000 meters, with at most 2 decimals"
  "assess a 0 0 -1 x x" => "the radius must be 0 to 100 meters, with at most 2 decimals"
}

test "an error is a whole line, with its message" {
  expect maps.check(sample, "512050.001 5412300 8")
    == "error t reason=bad_position"
      + " message=coordinates must be -10000000 to 10000000 meters, with at most 2 decimals\n"
  expect maps.reply(sample, "check t 512050 5412300 8 2026-02-29 2026-07-31")
    == "error t reason=bad_date message=a day must be a real date, as YYYY-MM-DD\n"
  expect maps.reply(sample, "check t 512050 5412300 8 2026-07-31 2026-06-01")
    == "error t reason=backward_period message=the last day is before the first\n"
  expect maps.reply(sample, "check {"t".repeat(65)} 512050 5412300 8 2026-06-01 2026-07-31")
    == "error ? reason=bad_tag message=the tag must be 1 to 64 printable ASCII characters\n"
}

fn clear_answer(tag: Str) -> Text {
  "permitted {tag} reason=clear feature=permit side=inside distance=50.00 name=CP-104\n"
}

test "a request may spell its numbers and space its words in other ways" {
  expect maps.check(sample, "512050 5412300 8") == clear_answer("t")
  request = "check t 5.1205e5 +5412300 8.500 2026-06-01 2026-07-31\r\n"
  expect maps.reply(sample, request.replace(" ", each("\t", "  "))) == clear_answer("t")
}

test "the longest tag comes back whole" {
  tag = "t".repeat(64)
  expect maps.reply(sample, "check {tag} 512050 5412300 8 2026-06-01 2026-07-31")
    == clear_answer(tag)
}

test "an answer gives the feature's side and distance, if there's a feature" {
  expect feature_fields(Reading { kind: :permit, name: "a b", depth: -5 })
    == " feature=permit side=outside distance=0.05 name=a b"
  expect feature_fields(Reading { kind: :permit, name: "a", depth: 0 })
    == " feature=permit side=edge distance=0.00 name=a"
  expect reply_to(empty_forest, "check a 0 0 0 2026-01-01 2026-01-01")
    == "prohibited a reason=no_permit\n"
}

test "any request gets one line, which would get no reply itself" (rest: List<u8>) {
  request = concat([each("check ", "assess "), rest])
  reply = reply_to(empty_forest, request) else panic("a request gets a reply")
  expect reply.find('\n') == reply.size - 1
  expect reply_to(empty_forest, reply) is none
}
