// Reads the JSON file that describes a forest. README.md gives its form.

part proofs/map_text

import json { Json }
import time { Date }
import ./forest { Forest, Patch, Period, Permit, Stream }
import ./geometry { Outline, Point, Strip }
import ./limits { max_coordinate_cm, max_length_cm, max_name_bytes }
import ./map_number { Number }
import ./slips

// A name ends a reply's one line, so it mustn't break that line.
type Name = Text where is_name(it), "must be 1 to 200 bytes of printable text on one line"

type Coordinate = Number
  where -max_coordinate_cm <= it.centimeters() <= max_coordinate_cm, "must be -10000000 to 10000000"

type Position = [Coordinate; 2]
type Course = List<Position> where it.size >= 2
type Buffer = Number where 0 <= it.centimeters() <= max_length_cm, "must be 0 to 10000000"

// An Outline can't be made of fewer points, so they're refused here and not in drawing.stet. They
// enclose nothing, so the message is its one for `:ambiguous`. A `where` can't name a constant for
// its message, and main.tests checks that the two copies agree.
type Corners = List<Position>
  where it.size >= 3,
    "must go once around some ground without crossing itself, and the other way around any hole"

data PermitEntry { name: Name, first_day: Date, last_day: Date, outline: Corners }
  where first_day <= last_day, "has its last day before its first"

data PatchEntry { name: Name, outline: Corners }
data StreamEntry { name: Name, buffer: Buffer, course: Course }

// No list has a default, since a map that left out its streams would permit cutting beside them.
data MapFile is Json {
  permits: List<PermitEntry>,
  patches: List<PatchEntry>,
  streams: List<StreamEntry>,
}

fn is_name(text: Str) -> Bool {
  not text.is_blank()
    and text.size <= max_name_bytes
    and not text.chars.any(c => c.is_unsafe_to_print())
}

fn points(positions: [Position]) -> List<Point> {
  positions.map(position => Point { x: position[0].centimeters(), y: position[1].centimeters() })
}

fn PermitEntry.permit(self) -> Permit {
  period = Period { first: @first_day.day_number(), last: @last_day.day_number() }
  Permit { name: @name, period, outline: Outline(points(@outline)) }
}

fn PatchEntry.patch(self) -> Patch { Patch { name: @name, outline: Outline(points(@outline)) } }

fn StreamEntry.stream(self) -> Stream {
  Stream { name: @name, strip: Strip { course: points(@course), buffer: @buffer.centimeters() } }
}

fn MapFile.forest(self) -> Forest {
  claim @describes(result)

  Forest {
    permits: @permits.map(entry => entry.permit()),
    patches: @patches.map(entry => entry.patch()),
    streams: @streams.map(entry => entry.stream()),
  }
}

// Fails if the text isn't in a map's form, or else if the map has a slip (slips.stet). An unknown
// field is refused, since skipping one such as "revoked" could change a verdict.
pub fn parse(source: [u8]) -> Forest {
  spec text = json.unmarked(source)

  // Rule 6: it returns only what the text says.
  claim if succeeds {
    any file: MapFile { json.means_strictly(text, file) and file.describes(result) }
  }

  // It accepts any text that has a map's form, unless that map has a slip.
  claim every file: MapFile {
    if is_utf8(text) and json.means_strictly(text, file) and slips.has_none(file.forest()) {
      succeeds and file.describes(result)
    }
  }

  // Rule 6 again: a map with a slip is refused.
  claim if succeeds { slips.has_none(result) }
  claim if succeeds { result.is_in_one_region() }

  forest = json.decode_strict<MapFile>(source).forest()
  slips.refuse_any(forest)
  forest
}
