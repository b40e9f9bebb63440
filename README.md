# Stump Location Verdict

A UDP server that tells a forest auditor whether a stump lies in a permitted cutting area. Her
handheld sends a position, an error radius and a cutting period. The server answers permitted,
prohibited or uncertain, with the deciding feature and the distance to its edge. It can also
assess the stump against the whole map, and say which days are in doubt and what would settle it.

## Running it

    stet build
    tmp/main --listen 127.0.0.1:7070 --map sample/forest.json

Then ask it about a stump, here from bash:

    exec 3<>/dev/udp/127.0.0.1/7070
    echo 'check s17 512050 5412300 8.5 2026-06-01 2026-07-31' >&3
    head -n 1 <&3

That prints:

    permitted s17 reason=clear feature=permit side=inside distance=50.00 name=CP-104

In the truck, listen on the laptop's address on the handhelds' network. There's no sign-in or
encryption, and a reply can be larger than its request, so keep it off the open internet. It exits
with 2 if an option or the map is bad. Restart it to take up a changed map.

## The protocol

A request is one datagram of at most 512 bytes. A longer one gets no reply, and nor does one whose
first word isn't `check` or `assess`. If the reply to a good request doesn't come, send it again.

    check TAG EASTING NORTHING RADIUS FIRST_DAY LAST_DAY
    assess TAG EASTING NORTHING RADIUS FIRST_DAY LAST_DAY

Use `check` to get a verdict's reason, its one deciding feature and the distance to that feature's
edge, or when the radius is over 100 m. Use `assess` where blocks adjoin, or when `check` is
uncertain. It weighs all the features together, and says which days are in doubt and how good a
position would settle it. If `check` is certain, `assess` gives the same verdict.

- The tag is 1 to 64 printable ASCII characters. It comes back in the reply, so give each request
  its own, and a late reply can't be taken for another stump's.
- Positions and lengths are in meters, on the map's grid. The server converts nothing, and it
  refuses a number that's finer than a centimeter instead of rounding it.
- Coordinates run from -10,000,000 to 10,000,000, and ground beyond that is *off the grid*. A radius
  runs from 0 to 10,000,000, or to 100 for `assess`.
- Days are YYYY-MM-DD, and both belong to the period.

The reply is one line. A name or a message runs to the end of it. Either request may be refused:

    error TAG reason=REASON message=MESSAGE

An error's reason is bad_fields, bad_tag, bad_position, bad_radius, bad_date or backward_period.
`assess` also refuses a stump that's [off the map](#off-the-map), with off_map, if the request has no
other fault. The tag in an error is `?` if the request's was missing or bad.

### The reply to check

    VERDICT TAG reason=REASON feature=permit|patch|stream side=inside|outside|edge distance=METERS name=NAME

| Verdict | Reason | What it means | The feature |
|-|-|-|-|
| permitted | clear | On each day a permit holds the whole circle, and it reaches no patch or strip | The one that a larger circle would put in doubt first |
| prohibited | protected | A patch or a stream's strip holds the whole circle | That one |
| prohibited | wrong_dates | The circle reaches permits, but none was in force during the period | One of those |
| prohibited | no_permit | The circle reaches no permit | The nearest that was in force, or else the nearest |
| uncertain | near_edge | The circle touches or crosses an edge that matters, even if its radius is 0 | That one |
| uncertain | partial_dates | The circle reaches a permit on some days, and none on others | The permit |
| uncertain | off_map | The position is over 100 km from every feature. This takes the place of no_permit and wrong_dates | The nearest of any kind, in force or not |

The side and the distance are those of the reported position. For a stream, they're measured from
the edge of its strip.

`check` doesn't merge features on any one day. A circle is uncertain if it lies across two adjoining
permits, or is barred only by patches, strips and unpermitted ground taken together. Over time
permits do join, so a permit and its renewal cover a period.

### The reply to assess

    VERDICT TAG days=RUNS position=allowed|barred|mixed settles=METERS spot=EASTING,NORTHING feature=permit|patch|stream name=NAME

It goes by spots, which are positions in whole centimeters. A spot is allowed on a day if it's in
some permit then in force, and in no patch or strip. Every shape includes its edge, and so does the
circle. The stump is permitted if every spot in its circle is allowed on every day of the period,
prohibited if none is allowed on any day, and otherwise uncertain.

| Field | What it gives |
|-|-|
| `days` | The verdict that each day would get alone, as runs of `FIRST..LAST:VERDICT` joined by commas. If there are over ten, it's the first ten and `,more`. The other fields still cover the whole period |
| `position` | The standing of the reported spot: `allowed` on every day, `barred` on every day, or `mixed`. After `mixed` the line ends, since no radius would settle it |
| `settles` | The largest radius, up to 100.00, that would get a certain verdict. After 100.00 the line ends |
| `spot` | The nearest spot with another standing. A tie goes to the smaller easting, and then the smaller northing |
| `feature`, `name` | A feature whose edge is within 0.01 m of that spot, as `check` measures it. A permit has to be in force on some day of the period. Of several, it's a patch, then a stream, then the permit that begins first, and otherwise the map's first |

On the sample map, `assess s18 512395 5412300 8 2026-06-01 2026-07-31` gets:

    uncertain s18 days=2026-06-01..2026-06-30:permitted,2026-07-01..2026-07-31:uncertain position=allowed settles=5.00 spot=512400.01,5412300.00 feature=permit name=CP-104 renewal

### Off the map

A handheld that swaps easting and northing, or sends longitude and latitude, usually puts the stump
far from all that's mapped. If the position is over 100 km from every permit, patch and strip,
whatever their dates, neither request calls it prohibited or permitted. On the sample map,
`check a 5412300 512050 8.5 2026-06-01 2026-07-31` and the same `assess` get:

    uncertain a reason=off_map feature=stream side=outside distance=6929404.33 name=Alder Creek
    error a reason=off_map message=the position is over 100 km from everything on the map, so check the grid and the order of the coordinates

That holds even if the circle comes within 100 km, since a larger radius mustn't make an uncertain
verdict certain. A `check` whose circle reaches a permit in force gets near_edge or partial_dates.

A wrong grid goes unnoticed if it lands within 100 km of a feature, or if the map has no features.

## The map

It's a JSON file like [sample/forest.json](sample/forest.json). All three lists have to be there,
even if they're empty. A point is `[easting, northing]`, on a flat grid such as one UTM zone, and
numbers have the same limits as in a request. A number may be in quotes.

| List | Each entry has |
|-|-|
| `permits` | `name`, `first_day`, `last_day`, and an `outline` of three or more points |
| `patches` | `name` and `outline` |
| `streams` | `name`, a `course` of two or more points, and the `buffer` that's barred on each side |

An outline may run either way. For a hole, it goes in to the hole, around it the opposite way, and
back out through the same points. An island is the same, but runs the same way as the rest. The way
there and back isn't an edge. A map is refused if an outline leaves any doubt about its inside
(NOTES.md has the cases).

### Slips that are refused

The server exits with 2, and says which entries are at fault and what to do.

- **Three or more closed rings in turn,** as GeoJSON lists them, in a permit or a patch. The lines
  from each ring to the next would take in or cut out the ground between them. A closed ring is
  three or more different points, and then the first again. Rings in turn do load if every line
  from one to the next is traced out and back, as it always is with two rings. So come back out of
  each hole or island the same way before going to the next. An outline that lists only some of its
  rings in turn may go unnoticed.
- **Eastings, or northings, that span over 2,000 km.** Every point of every outline and course
  counts, and buffers don't. It usually means swapped coordinates or a stray point, so the message
  names a feature at each extreme. A misplaced feature goes unnoticed within the 2,000 km.
- **Two edges that run along each other** for any length, in a permit or a patch, as in A-B-C out
  and C-A back. That line would count as part of the shape, so list the same points both ways.
  Meeting at a point is fine. A way back that misses the way out, even by a rounded centimeter,
  encloses a sliver, which may go unnoticed.

### Speed

A typical map of a million points loads in under a second. A `check` takes about 7 ms, and an
`assess` up to about 30 ms, also on a slanted line between two permits. Other handhelds wait
meanwhile, and a request that takes over 10 s gets no reply. Some maps take longer:

- A `check` inside a strip needs a search, which grows with the buffer and the course's points. With
  a point every meter and a 100 m buffer, it takes up to about 15 ms, also where two arms of the
  strip just meet. Between such arms it takes about 0.1 s with a 600 m buffer, and 0.5 s with 2 km
  or with a point every 10 cm. It takes several seconds with a 10 km buffer, or a point every
  centimeter.
- An outline loads in quadratic time if many of its edges span the same eastings. A zigzag of 40,000
  corners takes 3 s.
- A `check` goes through all the permits again for each renewal in its period. A century of one-day
  permits takes about a second.
- An `assess` follows each line where features meet within 100 m of the stump, at about 6 ms for a
  line right across. It does so again for each new set of outlines in its period. A year in which
  they differ on every day takes 2 s, and so does ground that's cut into permits of a square meter.

## What's proved, and what's tested

### Proved

The proofs go from the map file's text and a datagram's bytes to the reply that's handed to the
socket. They take the standard library's claims as given, and share three gaps:

- They say what a reply is, and not that it comes in time. A request that takes over 10 s gets none.
- They go by spots, which are positions in whole centimeters, and say nothing of the ground between
  spots. For `check`, they also leave out ground beyond the limits of the coordinates.
- They use a formula for which spots are inside an outline. That it matches the outline's drawing is
  [only tested](#only-tested).

Of both requests, for every map and every stump that they accept (src/proofs/rules.stet and
src/proofs/assessment_rules.stet):

- If a stump is called permitted, every spot in its circle was in a permit, and in no patch or
  strip, on every day of the period. If it's called prohibited, no spot was allowed on any day.
- A larger radius keeps the verdict or makes it uncertain.
- Reversing any outlines or courses changes no part of the answer. That the reversed map is still
  accepted is only tested.

Of `check` (`judge` in src/verdict.stet, and src/proofs/choice.stet):

- The verdict, the reason and the feature are those in the table above, and ties go as NOTES.md
  says.
- A patch or a strip overrides every permit when the position is inside it by more than the radius.
- If the map has features and the position is over 100 km from them all, the verdict is uncertain.
  If the whole circle is that far out, the reason is off_map. A position within 100 km of a feature
  never gets off_map.
- The feature that's named is on the map, and the distance to it is right:
  - For a permit or a patch, it's the distance to the outline, rounded up to a centimeter. A line
    that's traced out and back between the same two points doesn't count.
  - Outside a strip, it's the distance to the stream's course, rounded up, less the buffer.
  - Inside a strip, it's the radius of the largest circle whose spots are all in the strip, up to
    the limit on a radius.

Of `assess` (`assess` in src/assessment.stet, and src/proofs/spots.stet):

- The verdict and each field are exactly as described above. So a stump is uncertain only if some
  spot in its circle was allowed on some day of the period, and some spot was barred on some day.
  Ground beyond the limits of the coordinates counts as barred.
- If two maps allow the same spots on the same days, their answers differ only in the feature that's
  named, unless one of them refuses the stump as off the map.
- If `check` is certain and the radius is at most 100 m, `assess` gives the same verdict.

Of reading and replying (src/protocol.stet, src/map_file.stet, src/slips.stet and src/main.stet):

- A request that's well formed and within the limits gets the answer for exactly that stump, under
  its own tag and in the form above. `assess` gives the off_map error instead, exactly when `check`
  would give that reason.
- Any other datagram whose first word is `check` or `assess` gets the error for its first fault,
  unless it's dropped for being over 512 bytes. The rest get no reply.
- A map that's accepted has exactly the features that its JSON lists, in order, with nothing
  rounded or skipped. That a number in quotes is read rightly is only tested.
- No two points of a map that's accepted differ by over 2,000 km in easting or in northing.
- A map within that span is accepted if the JSON library can read it in the form above, and it
  passes the checks below. Those checks are only tested.
- Each answer comes from the file that `--map` names, as it was when the server started.
- A datagram that's handled gets its reply once, addressed to its sender, and nothing else is sent.

No index in the program's own code is out of range, and none of its arithmetic overflows. That
leaves out two counters, which are checked at run time.

### Checked at run time

- As the map loads, each name, number and date is checked, and each outline is checked for doubt
  about its inside, rings in turn and edges that run along each other. It's proved that no outline
  skips that check, but not that the check is right.
- Two counters and two lookups in that check would panic if it had a bug, and the server wouldn't
  start. So would the search for the features to name in a map that spans too far.
- `assess` would panic, and send no reply, if no feature were by its spot. It's proved that one is.

### Only tested

- **What "inside" means.** The proofs take a spot to be in an outline if it's on an edge, or the
  edges that pass east of it going north and going south differ in number. src/inside.tests compares
  that with a flood fill of the outline's drawing, which counts no turns. It also compares which
  outlines are refused. It tries those of up to six corners on a grid of nine points, with edges
  along the grid or its diagonals, and random larger ones with holes, islands and spurs.
- That rings in turn and edges that run along each other are refused. src/inside.tests compares both
  with plain versions, and checks that each edge of an accepted outline has the inside on just one
  side. src/slips.tests checks that random rings, if they load, permit just the ground that they
  enclose.
- That an outline is accepted or refused alike when it's reversed, or begun at another point.
- The map's limits on names and numbers, and so that a name can't break a reply's line.
- That a number in quotes is read as it is without them, and which entry or features a refusal
  names.
- The spelling of the words for verdicts, reasons, positions and features, and the errors' messages.
- That an `assess` on a million-point map takes under a second (test/serve.py), and so does a
  `check` where two arms of a strip just meet, with a 600 m buffer and a point every meter
  (test/seams.py).
- The network: that a datagram's bytes reach the parser whole, that one over 512 bytes is dropped,
  and that each one is handled. src/main.tests runs the server on a simulated network, and
  test/serve.py runs the built one on a large map.

Two models also check the claims' own reading of the rules. src/model.tests tries every spot and day
among boxes. src/replies.tests does that among slanted outlines and bent streams, and compares whole
replies to both requests, starting from the map's text and the datagram's. It also moves the
features to just either side of 100 km.
