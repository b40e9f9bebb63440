// Reads the JSON file that describes a forest. README.md gives its form.

import json { Json }
import time { Date }
import ./forest { Forest, Period, Permit }
import ./geometry { Meters, Outline, Point }

// A name ends a reply's one line, and has to fit in a datagram with it.
type Name = Text where is_name(it), "must be 1 to 200 bytes of printable text on one line"

type Axis = Meters where -10_000_000 <= it <= 10_000_000
type Position = [Axis; 2]
type Corners = List<Position> where it.size >= 3

data PermitEntry { name: Name, first_day: Date, last_day: Date, outline: Corners }
  where first_day <= last_day, "has its last day before its first"

data MapFile is Json { permits: List<PermitEntry> }

fn is_name(text: Str) -> Bool {
  not text.is_blank() and text.size <= 200 and not text.chars.any(c => c.is_unsafe_to_print())
}

fn points(positions: [Position]) -> List<Point> {
  positions.map(position => Point { x: position[0].units, y: position[1].units })
}

fn PermitEntry.permit(self) -> Permit {
  period = Period { first: @first_day.day_number(), last: @last_day.day_number() }
  Permit { name: @name, period, outline: Outline { corners: points(@outline) } }
}

fn MapFile.forest(self) -> Forest { Forest { permits: @permits.map(entry => entry.permit()) } }

// An unknown field is refused, since skipping one such as "revoked" could change a verdict.
pub fn parse(source: [u8]) -> Forest { json.decode_strict<MapFile>(source).forest() }
