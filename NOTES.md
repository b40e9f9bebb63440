# Notes

## Rules that must always hold
Comments in the code cite these by number. The first six hold for both `check` and `assess`.

1. A stump is called permitted only if every spot in its error circle was allowed on every day of
   the cutting period.
2. Nobody is accused on a doubt: a stump is called prohibited only if no spot in the circle was
   allowed on any day of the period.
3. A protected patch or a stream's strip overrides any permit, on every day.
4. Enlarging the error radius never makes an uncertain verdict certain.
5. Reversing an outline's points changes nothing in the answer. An outline is accepted or refused
   alike when it's reversed, or begun at another of its points.
6. A request or a map that can't be read exactly is refused, and so is a map with one of the slips
   that README.md lists. Neither ever gets a verdict.
7. `assess` calls a stump uncertain only if some spot in its circle was allowed on some day of the
   period, and some spot was barred on some day. So cutting a permit, patch or stream into pieces
   that cover the same spots on the same days never changes its verdict.
8. If `check` is certain about a stump that `assess` accepts, both give the same verdict.
9. Neither request calls a stump prohibited or permitted if it's off the map, and no other stump
   gets `off_map`. It's off the map when the map has features and the reported position is over
   100 km from each, whatever the radius. Permits, patches and strips all count, whatever their
   dates.

## Other rules that a user would notice

### Answers
- If both a protected area and a permit leave a doubt, `check` names the protected area.
- Of features at the same distance, `check` names a patch before a stream, and both before a permit.
  A tie between permits goes to the one that begins first, related or not. Otherwise the map's
  order decides.
- If the map has no permits, a `no_permit` answer ends after its reason. If it has no features at
  all, every stump is prohibited.
- A strip is round at the ends of its course. Inside one, the distance is the radius of the largest
  circle that has no spot outside the strip, up to the limit on a radius. So it passes over a gap
  that's too narrow to have a spot, and over ground that's off the grid.
- For `assess`, ground that's off the grid is unpermitted. So a circle that reaches it is never
  permitted, and `spot` can be 0.01 m past the limit. `check` can't measure from there, so the
  feature is a permit whose edge is next to that spot.
- Both requests measure the 100 km as `check` does, to a feature's edge and not to its spots. The
  refusal that `assess` gives beyond that isn't a verdict, so rule 7 doesn't cover where it begins.

### Numbers and names
- A number may have spare zeros or an exponent, as in `8.500` and `1.5e3`. In a map, a number in
  quotes is read just as it is without them. So `"+7"` and `".5"` are refused there, as JSON has no
  such numbers.
- A feature's name is 1 to 200 bytes of printable text on one line. It needn't be unique, since a
  stream may be mapped in several reaches.

### Outlines
- An outline may repeat a point, and may touch itself. A line that's traced out and back between the
  same two points neither permits nor protects any ground, and it may run along an edge.
- An outline's inside is in doubt if it crosses itself, has a hole or an island that runs the wrong
  way, encloses nothing, or closes off any ground with a line that it traces twice.
- For rings in turn, an outline is read as a loop, and a point that's repeated at once counts as
  one. So a ring that touches itself doesn't count towards the three, and nor do two that follow
  each other from the same point.

### Refused maps
- A map is refused if it has an unknown or a repeated field.
- A map with several faults is refused for one. A fault in its JSON or a field comes first, and that
  includes an outline of under three points. Next is any other fault in an outline, and then the
  map's span. Of an outline's faults, rings in turn come first and an overlap last.
