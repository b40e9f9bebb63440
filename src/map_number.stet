// A number of meters in a map, which may be in quotes.

import json { Json }
import ./geometry { Meters }

// The library would read Meters from quotes itself, but not with an exponent.
pub type Number = bare(Meters) | quoted(Quoted)

pub Number is Json { tag = :untagged }

pub fn Number.centimeters(self) -> Int {
  match self {
    :bare(meters) => meters.units
    :quoted(quoted) => quoted.meters.units
  }
}

pub data Quoted { meters: Meters }

pub Quoted is Shown, FromText {
  misfit = "must be a number within the limits, with at most 2 digits after the point"

  fn text(self) -> Text { "{@meters}" }

  fn read(text: Str) -> Quoted? {
    if not has_json_form(text) { return none }

    // The first is quicker, but only the second takes an exponent of over three digits.
    Quoted { meters: try (Meters.read(text) else json.try_decode<Meters>(text)) }
  }
}

fn has_digit_at(text: Str, at: Int) -> Bool { text.get(at) is some('0'..='9') }

// Rules out what those readers take and a bare number can't have, as in +7, 07, .5 and 7.e1, or
// spaces or more quotes around it.
fn has_json_form(text: Str) -> Bool {
  start = if text.starts_with("-") { 1 } else { 0 }
  has_digit_at(text, start)
    and has_digit_at(text, text.size - 1)
    and not (text[start] == '0' and has_digit_at(text, start + 1))
    and not (text.find('.') is some(point) and not has_digit_at(text, point + 1))
}
