# Stump Location Verdict

A UDP server that tells a forest auditor whether a stump lies in a permitted cutting area. Her
handheld sends a position, an error radius and a cutting period. The server answers permitted,
prohibited or uncertain, with the deciding feature and the distance to its edge.

## Running it

    stet build
    tmp/main --listen 127.0.0.1:7070 --map sample/forest.json

Then ask it about a stump, here from bash:

    exec 3<>/dev/udp/127.0.0.1/7070
    echo 'check s17 512050 5412300 8.5 2026-06-01 2026-07-31' >&3
    head -n 1 <&3

That prints:

    permitted s17 reason=clear feature=permit side=inside distance=50.00 name=CP-104

In the truck, listen on the laptop's address on the handhelds' network. There's no sign-in or
encryption, and a reply can be larger than its request, so keep it off the open internet. It exits
with 2 if an option or the map is bad. Restart it to take up a changed map.

## The protocol

A request is one datagram of at most 512 bytes. If no reply comes, send it again.

    check TAG EASTING NORTHING RADIUS FIRST_DAY LAST_DAY

- The tag is 1 to 64 printable ASCII characters. It comes back in the reply, so give each request
  its own, and a late reply can't be taken for another stump's.
- Positions and lengths are in meters, on the map's grid, and no finer than a centimeter.
  Coordinates run from -10,000,000 to 10,000,000, and a radius from 0 to 10,000,000.
- Days are YYYY-MM-DD, and both belong to the period.

The reply is one line, in one of two forms. A name or a message runs to the end of the line.

    VERDICT TAG reason=REASON feature=permit|patch|stream side=inside|outside|edge distance=METERS name=NAME
    error TAG reason=REASON message=MESSAGE

| Verdict | Reason | What it means | The feature |
|-|-|-|-|
| permitted | clear | On each day a permit holds the whole circle, and it reaches no patch or strip | The one that a larger circle would put in doubt first |
| prohibited | protected | A patch or a stream's strip holds the whole circle | That one |
| prohibited | wrong_dates | The circle reaches permits, but none was in force during the period | One of those |
| prohibited | no_permit | The circle reaches no permit | The nearest that was in force, or else the nearest |
| uncertain | near_edge | The circle touches or crosses an edge that matters | That one |
| uncertain | partial_dates | The circle reaches a permit on some days, and none on others | The permit |

The side and the distance are those of the reported position. For a stream, they're measured from
the edge of its strip. An error's reason is bad_fields, bad_tag, bad_position, bad_radius, bad_date
or backward_period.

Features aren't merged, so a circle that lies across two adjoining permits is uncertain.

## The map

It's a JSON file like [sample/forest.json](sample/forest.json). All three lists have to be there,
even if they're empty. A point is `[easting, northing]`, on a flat grid such as one UTM zone, and
numbers have the same limits as in a request.

| List | Each entry has |
|-|-|
| `permits` | `name`, `first_day`, `last_day`, and an `outline` of three or more points |
| `patches` | `name` and `outline` |
| `streams` | `name`, a `course` of two or more points, and the `buffer` that's barred on each side |

For a hole, an outline goes in to it, around it the opposite way, and back out through the same
points. That way in isn't an edge. A map is refused if an outline leaves any doubt about its inside
(NOTES.md has the cases).

A typical map of a million points loads in under a second, and an answer takes about 7 ms. Some maps
take longer:

- A stump inside a strip needs a search, which grows with the buffer and the course's points. It
  takes up to about 30 ms in a meander with a 100 m buffer and a point every meter.
- An outline loads in quadratic time if many of its edges span the same eastings. A zigzag of 40,000
  corners takes 3 s.
- An answer goes through all the permits again for each renewal in its period. A century of one-day
  permits takes about a second.

## What's proved, and what's tested

### Proved

The proofs go from the map file's text and a datagram's bytes to the reply that's handed to the
socket. They cover the calls that finish, and take the standard library's claims as given. A spot is
any position in whole centimeters.

Of the verdict, for every map and stump (src/proofs/rules.stet, and `judge` in src/verdict.stet):

- If a stump is called permitted, every spot in its circle was in a permit, and in no patch or
  strip, on every day of the period. If it's called prohibited, no spot was allowed on any day.
- The verdict, the reason and the feature are those in the table above, and ties go as NOTES.md
  says (src/proofs/choice.stet). A feature holds or misses the circle if the distance to its edge is
  more than the radius. So a patch or a strip that holds the circle overrides every permit.
- A larger radius keeps the verdict or makes it uncertain.
- Reversing any outlines or courses of a map that's been read changes no part of the answer.
- The feature that's named is on the map, and the distance is the true one to its outline, rounded
  up to a centimeter. That leaves out any line that's traced as often each way between two points.
  Outside a stream's strip, it's the distance to the course, so rounded, less the buffer. Inside,
  it's the largest radius that a request can have whose spots are all in the strip.

Of reading and replying (src/protocol.stet, src/map_file.stet and src/main.stet):

- A datagram that begins with `check` and spells a tag and a stump exactly gets the answer for that
  stump, in the form above. Any other that begins with `check` gets the error for its first fault.
  The rest get no reply.
- A map that's accepted has exactly the features that its JSON lists, in order, with nothing
  rounded or skipped. Any JSON that has the map's form and passes its checks is accepted.
- Each answer comes from the file that `--map` names. A datagram that's handled gets its reply
  once, addressed to its sender, and nothing else is sent.

No index in the program's own code is out of range, and none of its arithmetic overflows, apart from
the two counters below.

### Checked at run time

- As the map loads, each name, number and date is checked, and each outline is checked for doubt
  about its inside. It's proved that no outline skips that check, but not that the check is right.
- Two counters and two lookups in that check would panic if it had a bug, and the server wouldn't
  start.

### Only tested

- **What "inside" means.** The proofs take a spot to be in an outline if it's on an edge, or the
  edges that pass east of it going north and going south differ in number. src/inside.tests compares
  that with a flood fill of the outline's drawing, which counts no turns. It also compares which
  outlines are refused. It tries those of up to six corners on a grid of nine points, with edges
  along the grid or its diagonals, and random larger ones with holes, islands and spurs.
- That an outline is accepted or refused alike when it's reversed.
- The map's limits on names and numbers, and so that a name can't break a reply's line.
- The spelling of the words for verdicts, reasons and features, and the errors' messages.
- The network: that a datagram's bytes reach the parser whole, that one over 512 bytes is dropped,
  and that each one is handled. src/main.tests runs the server on a simulated network, and
  test/serve.py runs the built one on a large map.

Two models also check the claims' own reading of the rules. src/model.tests tries every spot and day
among boxes. src/replies.tests does that among slanted outlines and bent streams, and compares whole
replies, starting from the map's text and the datagram's.
