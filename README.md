# Stump Location Verdict

A UDP server that tells a forest auditor whether a stump lies in a permitted cutting area. Her
handheld sends a position, an error radius and a cutting period. The server answers permitted,
prohibited or uncertain, with the deciding feature and the distance to its edge.

## Running it

    stet build
    tmp/main --listen 127.0.0.1:7070 --map sample/forest.json

Then ask it about a stump, here from bash:

    exec 3<>/dev/udp/127.0.0.1/7070
    echo 'check s17 512050 5412300 8.5 2026-06-01 2026-07-31' >&3
    head -n 1 <&3

That prints:

    permitted s17 reason=clear feature=permit side=inside distance=50.00 name=CP-104

In the truck, listen on the laptop's address on the handhelds' network. There's no sign-in or
encryption, and a reply can be larger than its request, so keep it off the open internet. It exits
with 2 if an option or the map is bad. Restart it to take up a changed map.

## The protocol

A request is one datagram of at most 512 bytes. If no reply comes, send it again.

    check TAG EASTING NORTHING RADIUS FIRST_DAY LAST_DAY

- The tag is 1 to 64 printable ASCII characters. It comes back in the reply, so give each request
  its own, and a late reply can't be taken for another stump's.
- Positions and lengths are in meters, on the map's grid, with at most two decimals. Coordinates
  run from -10,000,000 to 10,000,000, and a radius from 0 to 10,000,000.
- Days are YYYY-MM-DD, and both belong to the period.

The reply is one line, in one of two forms. A name or a message runs to the end of the line.

    VERDICT TAG reason=REASON feature=permit|patch|stream side=inside|outside|edge distance=METERS name=NAME
    error TAG reason=REASON message=MESSAGE

| Verdict | Reason | What it means | The feature |
|-|-|-|-|
| permitted | clear | On each day a permit holds the whole circle, and it reaches no patch or strip | The one that a larger circle would put in doubt first |
| prohibited | protected | A patch or a stream's strip holds the whole circle | That one |
| prohibited | wrong_dates | The circle reaches permits, but none was in force during the period | One of those |
| prohibited | no_permit | The circle reaches no permit | The nearest that was in force, or else the nearest |
| uncertain | near_edge | The circle touches or crosses an edge that matters | That one |
| uncertain | partial_dates | The circle reaches a permit on some days, and none on others | The permit |

The side and the distance are those of the reported position. For a stream, they're measured from
the edge of its strip. An error's reason is bad_fields, bad_tag, bad_position, bad_radius, bad_date
or backward_period.

Features aren't merged, so a circle that lies across two adjoining permits is uncertain.

## The map

It's a JSON file like [sample/forest.json](sample/forest.json). All three lists have to be there,
even if they're empty. A point is `[easting, northing]`, on a flat grid such as one UTM zone, and
numbers have the same limits as in a request.

| List | Each entry has |
|-|-|
| `permits` | `name`, `first_day`, `last_day`, and an `outline` of three or more points |
| `patches` | `name` and `outline` |
| `streams` | `name`, a `course` of two or more points, and the `buffer` that's barred on each side |

A map of a million points loads in under a second, and an answer takes about 6 ms.

## What's proved, and what's tested

These are proved of the verdict for every map and stump, once those have been read. A spot is any
position in whole centimeters. The claims are in src/proofs/rules.stet and on `judge`.

- If a stump is called permitted, every spot in its circle was in a permit, and in no patch or
  strip, on every day of the period. If it's called prohibited, no spot was allowed on any day.
- It's permitted or prohibited exactly when the table above says so. A feature holds or misses the
  circle if the distance to its edge is more than the radius. So a patch or a strip that holds the
  circle overrides every permit.
- A larger radius keeps the verdict or makes it uncertain.
- Reversing any outlines or courses changes no part of the answer.
- The feature that's named is on the map, and the distance is the true one to its outline, rounded
  up to a centimeter. For a stream, it's the difference between the buffer and the distance, so
  rounded, to its course.
- None of the program's own arithmetic overflows, and no index is out of range.

The proofs take a spot to be in an outline if it's on an edge, or the edges that pass east of it
going north and going south differ in number. That this means "inside" is only tested, against a
version that adds up angles.

Also only tested: which reason and feature are chosen, reading the map and the requests, refusing an
outline that crosses itself, writing the replies, and the network. src/model.tests compares verdicts
with a model that tries every spot and day, and test/serve.py runs the built server on a large map.
