# Stump Location Verdict

This server tells a forest auditor whether a stump lies in a permitted cutting area. Under heavy
tree cover her position can be wrong by many meters, so her handheld sends it with an error radius,
and with the period in which the tree was cut. A laptop in the truck holds a map of dated permits,
protected patches and the strips along streams where cutting is barred. It answers `permitted` or
`prohibited` only if that's true of her whole error circle on every day, and otherwise `uncertain`.

## Running it

In bash, this builds the server, starts it with the sample map, asks about one stump and stops it:

    stet build
    tmp/main --listen 127.0.0.1:7070 --map sample/forest.json &
    sleep 1
    exec 3<>/dev/udp/127.0.0.1/7070
    echo 'check s17 512050 5412300 8.5 2026-06-01 2026-07-31' >&3
    head -n 1 <&3
    kill $!

The reply says that the stump is permitted, and is 50 m inside the permit CP-104:

    permitted s17 reason=clear feature=permit side=inside distance=50.00 name=CP-104

In the truck, listen on the laptop's address on the handhelds' network. There's no sign-in or
encryption, and a reply can be larger than its request, so keep it off the open internet. The server
exits with 2 if an option or the map is bad. Restart it to take up a changed map.

## The protocol

A request is one UDP datagram of at most 512 bytes. A longer one gets no reply, and nor does one
whose first word isn't `check` or `assess`. If a good request gets no reply, send it again.

    check TAG EASTING NORTHING RADIUS FIRST_DAY LAST_DAY
    assess TAG EASTING NORTHING RADIUS FIRST_DAY LAST_DAY

Use `check` to get a verdict's reason, its one deciding feature and the distance to that feature's
edge, or when the radius is over 100 m. Use `assess` where blocks adjoin, or when `check` is
uncertain. It weighs all the features together, and says which days are in doubt and how good a
position would settle it. If `check` is certain, `assess` gives the same verdict.

- The tag is 1 to 64 printable ASCII characters. It comes back in the reply, so give each request
  its own, and a late reply can't be taken for another stump's.
- Positions and lengths are in meters, on the map's grid. The server converts nothing, and it
  refuses a number that's finer than a centimeter instead of rounding it.
- Coordinates run from -10,000,000 to 10,000,000, and ground beyond that is *off the grid*. A radius
  runs from 0 to 10,000,000, or to 100 for `assess`.
- Days are YYYY-MM-DD, and both belong to the period.
- Any spaces or tabs may come between the words, and a line ending after them.

The reply is one line. A name or a message runs to the end of it. Either request may be refused:

    error TAG reason=REASON message=MESSAGE

An error's reason is bad_fields, bad_tag, bad_position, bad_radius, bad_date or backward_period.
`assess` also refuses a stump that's [off the map](#off-the-map), with off_map, if the request has
no other fault. The tag in an error is `?` if the request's was missing or bad.

### The reply to check

    VERDICT TAG reason=REASON feature=permit|patch|stream side=inside|outside|edge distance=METERS name=NAME

| Verdict | Reason | What it means | The feature |
|-|-|-|-|
| permitted | clear | On each day a permit holds the whole circle, and it reaches no patch or strip | The one that a larger circle would put in doubt first |
| prohibited | protected | A patch or a stream's strip holds the whole circle | That one |
| prohibited | wrong_dates | The circle reaches permits, but none was in force during the period | One of those |
| prohibited | no_permit | The circle reaches no permit | The nearest that was in force, or else the nearest |
| uncertain | near_edge | The circle touches or crosses an edge that matters, even if its radius is 0 | That one |
| uncertain | partial_dates | The circle reaches a permit on some days, and none on others | The permit |
| uncertain | off_map | The position is over 100 km from every feature. This takes the place of no_permit and wrong_dates | The nearest of any kind, in force or not |

The side and the distance are those of the reported position. For a stream, they're measured from
the edge of its strip.

`check` doesn't merge features on any one day. A circle is uncertain if it lies across two adjoining
permits, or is barred only by patches, strips and unpermitted ground taken together. Over time
permits do join, so a permit and its renewal cover a period.

### The reply to assess

    VERDICT TAG days=RUNS position=allowed|barred|mixed settles=METERS spot=EASTING,NORTHING feature=permit|patch|stream name=NAME

It goes by spots, which are positions in whole centimeters. A spot is allowed on a day if it's in
some permit then in force, and in no patch or strip. Every shape includes its edge, and so does the
circle. The stump is permitted if every spot in its circle is allowed on every day of the period,
prohibited if none is allowed on any day, and otherwise uncertain.

| Field | What it gives |
|-|-|
| `days` | The verdict that each day would get alone, as runs of `FIRST..LAST:VERDICT` joined by commas. If there are over ten, it's the first ten and `,more`. The other fields still cover the whole period |
| `position` | The standing of the reported spot: `allowed` on every day, `barred` on every day, or `mixed`. After `mixed` the line ends, since no radius would settle it |
| `settles` | The largest radius, up to 100.00, that would get a certain verdict. After 100.00 the line ends |
| `spot` | The nearest spot with another standing. A tie goes to the smaller easting, and then the smaller northing |
| `feature`, `name` | A feature whose edge is within 0.01 m of that spot, as `check` measures it. A permit has to be in force on some day of the period. Of several, it's a patch, then a stream, then the permit that begins first, and otherwise the map's first |

On the sample map, `assess s18 512395 5412300 8 2026-06-01 2026-07-31` gets:

    uncertain s18 days=2026-06-01..2026-06-30:permitted,2026-07-01..2026-07-31:uncertain position=allowed settles=5.00 spot=512400.01,5412300.00 feature=permit name=CP-104 renewal

### Off the map

A handheld that swaps easting and northing, or sends longitude and latitude, usually puts the stump
far from all that's mapped. A position is *off the map* if it's over 100 km from every permit, patch
and strip, whatever their dates, and then neither request calls it prohibited or permitted. Unlike
one that's off the grid, it can still be asked about. On the sample map,
`check a 5412300 512050 8.5 2026-06-01 2026-07-31` and the same `assess` get:

    uncertain a reason=off_map feature=stream side=outside distance=6929404.33 name=Alder Creek
    error a reason=off_map message=the position is over 100 km from everything on the map, so check the grid and the order of the coordinates

That holds even if the circle comes within 100 km, since a larger radius mustn't make an uncertain
verdict certain. A `check` whose circle reaches a permit in force gets near_edge or partial_dates.

## The map

It's a JSON file like [sample/forest.json](sample/forest.json). All three lists have to be there,
even if they're empty. A point is `[easting, northing]`, on a flat grid such as one UTM zone, and
numbers have the same limits as in a request. A number may be in quotes.

| List | Each entry has |
|-|-|
| `permits` | `name`, `first_day`, `last_day`, and an `outline` of three or more points |
| `patches` | `name` and `outline` |
| `streams` | `name`, a `course` of two or more points, and the `buffer` that's barred on each side |

An outline may run either way. For a hole, it goes in to the hole, around it the opposite way, and
back out through the same points. An island is the same, but runs the same way as the rest. The way
there and back isn't an edge. A map is refused if an outline leaves any doubt about its inside
(NOTES.md has the cases).

**Give adjoining permits the same corners along their shared line.** A corner that only one of them
has is rounded to a centimeter, so it's usually a hair off the other's edge. That can open a crack
between them in which no permit holds, and nothing warns of it. Take `[[0,0],[300,101],[0,101]]` and
`[[0,0],[300,0],[300,101],[200,67.33]]`. `assess` calls a stump at 200,65 with a radius of 8
uncertain, since its circle reaches the crack. Once the first permit also has the corner
`[200,67.33]`, it's permitted.

### Slips that are refused

The server exits with 2, and says which entries are at fault and what to do.

- **Three or more closed rings in turn,** as GeoJSON lists them. A closed ring is three or more
  different points, and then the first again. The lines from each ring to the next would take in or
  cut out the ground between them. Rings in turn do load if every such line is traced out and back,
  as it always is with two rings. So come back out of each hole or island the same way before going
  to the next.
- **Two edges of an outline that run along each other** for any length, as in A-B-C out and C-A
  back. That line would count as part of the shape, so list the same points both ways. Meeting at a
  point is fine.
- **Eastings, or northings, that span over 2,000 km.** Every point of every outline and course
  counts, and buffers don't. It usually means swapped coordinates or a stray point, so the message
  names a feature at each extreme.

## Known limits

Some mistakes go unnoticed:

- A handheld's wrong grid isn't caught if it lands within 100 km of a feature, or if the map has no
  features. Nor is a misplaced feature within the 2,000 km.
- An outline may load if it lists only some of its rings in turn, or if its way back misses its way
  out, even by a rounded centimeter. That encloses a sliver.

A typical map of a million points loads in under a second. On it, a `check` takes about 7 ms and an
`assess` up to about 30 ms. Other handhelds wait meanwhile, and a request that takes over 10 s gets
no reply. Some maps take longer:

- A `check` inside a strip slows down with a wider buffer and closer points, above all where two
  arms of the strip just meet. With a point every meter, it takes about 15 ms there for a 100 m
  buffer, 0.1 s for 600 m and 0.5 s for 2 km. A point every 10 cm takes about 0.5 s too. It takes
  several seconds with a 10 km buffer, or with a point every centimeter.
- An outline loads slowly if many of its edges span the same eastings. A zigzag of 40,000 corners
  takes 3 s, and twice as many take four times as long.
- A `check` slows down with each renewal in its period. A century of one-day permits takes a second.
- An `assess` takes about 6 ms for each line where features meet near the stump, and again for each
  new set of outlines in its period. A year in which they differ on every day takes 2 s, and so does
  ground that's cut into permits of a square meter.

## What's proved, and what's only tested

`stet prove --thorough` checks the proofs, which hold for every map and request.
`stet test --thorough --scripts` runs the tests, which try examples. As above, a spot is a position
in whole centimeters.

### Proved

- **A certain verdict is true.** If a stump is called permitted, every spot in its circle was in a
  permit, and in no patch or strip, on every day of the period. If it's called prohibited, no spot
  was allowed on any day.
- **A larger radius only adds doubt.** It keeps the verdict or makes it uncertain.
- **Direction doesn't matter.** If a map still loads with any outlines or courses reversed, it gives
  the same answers.
- **`check` answers as its table says.** It gives that reason, that feature and the right distance,
  rounded up to a centimeter. NOTES.md says how ties go, and how it measures inside a strip. A patch
  or a strip overrides every permit if the position is inside it by more than the radius.
- **`assess` answers as described, field by field.** So it's uncertain only if there's a real doubt,
  and cutting the features into pieces doesn't change its verdict. If `check` is certain and the
  radius is at most 100 m, they agree.
- **Nobody is accused off the map,** and no other stump gets off_map.
- **A request is read exactly.** A good one gets the answer for its own stump and tag, in the form
  above. Any other `check` or `assess` gets the error for its first fault. The reply goes once to
  the sender, and nothing else is sent.
- **The map is read exactly.** Every answer comes from the file that `--map` names, with no feature
  rounded or skipped. A map that spans over 2,000 km is refused. Any other loads just when it has
  the form above and passes the checks on its names, numbers, dates and outlines. Those checks, and
  reading a number in quotes, are only tested.

The proofs speak only of spots, and not of the ground between them. For `check`, they also leave out
ground that's off the grid. They say what a reply is, and not that it comes in time, and they trust
the claims of Stet's own library.

It's also proved that the program's indexes and arithmetic stay in range, apart from two counters.
Those and three lookups are checked as the map loads, so a bug there would stop the server from
starting.

### Only tested

- **What "inside" means.** The proofs use a formula for which spots are inside an outline. Tests
  compare it with a flood fill of the outline's drawing, for small outlines on nine points and for
  random larger ones with holes and islands.
- **Which outlines are refused.** Tests compare the checks for a doubtful inside, rings in turn and
  edges that run along each other with plain versions. They also try outlines reversed, and begun at
  each point.
- **The rest of reading a map.** That's the limits on its names and numbers, numbers in quotes, and
  which entries a refusal names.
- **The wording** of verdicts, reasons and messages.
- **The network.** Tests check that each datagram is handled and reaches the parser whole, that one
  over 512 bytes is dropped, and that handhelds can ask at once.
- **Speed.** An `assess` on a map of a million points takes under a second, and so does a `check`
  between two arms of a strip with a 600 m buffer and a point every meter.

In case the claims themselves misread the rules, tests also compare the answers on random maps with
two slow models that try every spot and day.
