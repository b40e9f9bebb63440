# Notes

## Open questions about the spec
- **Should rings in turn be refused if they're also in the form that README.md asks for?** That
  takes two rings that begin at the same point, as in a block from A, a hole, a hole that touches
  the block at A, and another hole. The ticket says both that such a list is refused and that the
  form still loads. It loads, since each line between its rings is traced out and back, so its
  verdicts are right.

## Rules that must always hold
The first six hold for both `check` and `assess`.

1. A stump is called permitted only if every spot in my error circle was allowed on every day of
   the cutting period.
2. Nobody is accused on a doubt: a stump is called prohibited only if no spot in the circle was
   allowed on any day of the period.
3. A protected patch or a stream's strip overrides any permit.
4. Enlarging my error radius never makes an uncertain verdict certain.
5. Reversing an outline's points changes nothing in the answer.
6. A request or a map that can't be read exactly is refused, and never gets a guessed verdict.
7. `assess` calls a stump uncertain only if some spot in its circle was allowed on some day of the
   period, and some spot was barred on some day. So cutting a permit, patch or stream into pieces
   that cover the same spots on the same days never changes its verdict.
8. If `check` is certain about a stump that `assess` accepts, both give the same verdict.
9. Neither request calls a stump prohibited or permitted if it's off the map, which is when the map
   has features, and the reported position is over 100 km from each, whatever the radius. Permits,
   patches and strips all count, whatever their dates.
10. A stump whose reported position is within 100 km of some feature never gets `off_map`.
11. A map is refused, and never gets a verdict, if it has one of the slips that README.md lists.
12. An outline is accepted or refused alike when it's reversed, or begun at another of its points.

## Other rules that a user would notice
- The map and the handheld use one flat grid in meters. The server converts nothing.
- `check` doesn't merge features on any one day. A circle is uncertain if it lies across two
  adjoining permits, or is barred only by patches, strips and unpermitted ground taken together.
  Over time they do join: a permit and its renewal cover a period.
- `assess` goes by spots, so features join wherever they meet or overlap, but never across a gap
  that holds a spot. Every shape includes its edge, and so does the circle.
- For `assess`, ground beyond the limits of the coordinates is unpermitted. So a circle that reaches
  it is never permitted, and `spot` can be 0.01 m past the limit. `check` can't measure from there,
  so the feature is a permit whose edge is next to that spot.
- For `check`, a circle that just touches an edge counts as crossing it, even with a radius of 0.
- A period that runs past a permit's end is uncertain, since the tree may have been cut in time.
- Patches and streams have no dates. They hold on every day and against every permit.
- A number that's finer than a centimeter is refused, in a request or a map. It's never rounded.
  `8.500` and `1.5e3` are read exactly, and in a map a number in quotes is read just as it is
  without them. So `"+7"` and `".5"` are refused, as JSON has no such numbers.
- A datagram gets no reply if it's over 512 bytes, or its first word isn't `check` or `assess`.
- An error has the tag `?` if the request's tag was missing or bad.
- If the map has no permits, a `no_permit` answer ends after its reason.
- Both requests measure the 100 km as `check` does, to a feature's edge and not to its spots. The
  refusal that `assess` gives beyond that isn't a verdict, so rule 7 doesn't cover where it begins.
- A map with no features has nothing to measure from, so every stump on it is prohibited.
- If both a protected area and a permit leave a doubt, the protected area is named.
- Of features at the same distance, a patch is named before a stream, and both before a permit.
  A tie between permits goes to the one that begins first, related or not. Otherwise the map's
  order decides.
- A strip is round at the ends of its course. Inside one, the distance is the radius of the largest
  circle that has no whole-centimeter position outside the strip. So it passes over a gap that's too
  narrow to have one, and over ground beyond the limits of the coordinates.
- An outline may run either way, and may repeat a point. It may touch itself, and go in to a hole or
  out to an island and come back the same way. A hole runs the opposite way to the ring around it,
  and an island the same way as the rest. A line that's traced out and back between the same two
  points isn't an edge, so it neither permits nor protects any ground, and it may run along one.
- A map is refused if an outline has a doubtful inside: it crosses itself, has a hole or an island
  that runs the wrong way, encloses nothing, or closes off any ground with a line that it traces
  twice.
- The points of a closed ring all differ, so one that touches itself doesn't count towards three
  rings in turn. Nor do two that follow each other from the same point, since it counts just once.
- A map with several faults is refused for one. A fault in its JSON or a field comes first, then one
  in an outline, and then its span. Of an outline's, rings in turn come first and an overlap last.
- A map is refused if it has an unknown or a repeated field. A name is 1 to 200 bytes of printable
  text, and needn't be unique, since a stream may be mapped in several reaches.
