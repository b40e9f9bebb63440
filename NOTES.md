# Notes

## Open questions about the spec
- **Which coordinates?** The spec names none. The map and the handheld use one flat grid in meters,
  such as a UTM zone. The server converts nothing, and can't tell if the two use different grids.
- **May several features settle a circle between them?** On any one day, they don't. A circle that
  lies across two adjoining permits is uncertain, though all of it is allowed. So is one that's
  barred only by a patch, a strip and unpermitted ground taken together, or by two reaches of a
  stream that the map lists separately. The spec says "only when", and asks for one deciding feature.
  Over time they do join: a permit and its renewal cover a period.
- **Is a stump prohibited if its period runs past the permit's end?** It's uncertain, since the tree
  may have been cut in time. Prohibited means that no spot in the circle was allowed on any day.
- **Do protected patches and streams have dates?** The spec dates only permits, so the others hold
  on every day and against every permit.
- **Which permit is a renewal?** The map doesn't link them, and a renewal's outline may differ. So
  of two permits at the same distance, the one that begins first is named, related or not.
- **What's inside an outline that goes over the same ground twice?** Nothing says, so the map is
  refused. A hole that's listed in the same direction as its outer ring could be a hole or an
  overlap, and either guess could permit a barred stump, in a permit or in a patch.
- **Is a line an edge if the way back along it has different points?** It still counts as one, as in
  A-B-C out and C-A back. A stump near it is uncertain, and the distance is to that line. The map
  could be refused instead, or such lines could be cut at each corner as it loads.

## Rules that must always hold
1. A stump is called permitted only if every spot in my error circle was allowed on every day of
   the cutting period.
2. Nobody is accused on a doubt: a stump is called prohibited only if no spot in the circle was
   allowed on any day of the period.
3. A protected patch or a stream's strip overrides any permit.
4. Enlarging my error radius never makes an uncertain verdict certain.
5. Reversing an outline's points changes nothing in the answer.
6. A request or a map that can't be read exactly is refused, and never gets a guessed verdict.

## Other rules that a user would notice
- A circle that just touches an edge counts as crossing it, even with a radius of 0.
- A number that's finer than a centimeter is refused, in a request or a map. It's never rounded.
  `8.500` and `1.5e3` are read exactly, and in a map a number may be in quotes.
- A datagram gets no reply if it's over 512 bytes, or its first word isn't `check`.
- An error has the tag `?` if the request's tag was missing or bad.
- If the map has no permits, a `no_permit` answer ends after its reason.
- A position far from all that's mapped is prohibited. Its distance shows that something is off.
- If both a protected area and a permit leave a doubt, the protected area is named.
- Of features at the same distance, a patch is named before a stream, and both before a permit.
  A permit is named before its renewal, which is any permit that begins later. Otherwise the map's
  order decides.
- A strip is round at the ends of its course. Inside one, the distance is the radius of the largest
  circle that has no whole-centimeter position outside the strip. So it passes over a gap that's too
  narrow to have one, and over ground beyond the limits of the coordinates.
- An outline may run either way, and may repeat a point. It may touch itself, and go in to a hole or
  out to an island and come back the same way. A hole runs the opposite way to the ring around it,
  and an island the same way as the rest. A line that's traced out and back between the same two
  points isn't an edge, so it neither permits nor protects any ground.
- A map is refused if an outline crosses itself, has a hole or an island that runs the wrong way,
  encloses nothing, or closes off any ground with a line that it traces twice.
- A map is refused if it has an unknown or a repeated field. A name is 1 to 200 bytes of printable
  text, and needn't be unique, since a stream may be mapped in several reaches.
