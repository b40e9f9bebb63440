# Reviews

## 2027-01-07, at 03a0cd0

I found no wrong verdict and no panic. There's one minor bug.

### What I tried
All of it was on the built server.
- About 64,000 random outlines with holes, islands, spurs and shared corners, each in both
  directions, some as wide as the grid. Just those that NOTES.md rules out were refused.
- About 240,000 stumps on random maps, against a model of my own that tries every spot and day.
  `assess` always had its verdict, `position`, `settles` and `spot`, and `check` never contradicted it.
- Odd numbers, dates, tags and names, and datagrams of 0, 512, 513 and 65,000 bytes. The edges at
  100 km and at the grid's limits, a million-point outline, and buffers up to 10,000 km.
- A map that's cut short, doubled, linked, piped in or overwritten in use, or has repeated fields.
- A hundred handhelds at once, callers that leave, a reply sent back as a request, a second server
  on the same port, and a stop while busy.

### Bugs
1. **Minor: a map is refused if a number in quotes has an exponent.**
   - Input: sample/forest.json, with `"buffer": "1.5e3"` in place of `"buffer": 30`.
   - Right answer: it loads, with a buffer of 1,500 m. NOTES.md says "`8.500` and `1.5e3` are read
     exactly, and in a map a number may be in quotes". Both `1.5e3` and `"8.500"` do load.
   - What it did: it exited with 2, and `can't use the map: "streams[0].buffer": isn't valid`.

### For the owner to decide
README.md or NOTES.md names each of these gaps, so they aren't bugs, but they could hurt a user.
Unless dates are given, permits cover 2026 and requests end with `2026-06-01 2026-07-31`.

1. **A rounded corner opens a barred crack between adjoining permits.** Take the outlines
   `[[0,0],[300,101],[0,101]]` and `[[0,0],[300,0],[300,101],[200,67.33]]`. The last corner is on
   their shared line, to the nearest centimeter. `assess t 200 65 8` is uncertain, with
   `settles=2.21`, and `assess t 199.31 67.10 0` is prohibited. Without that corner, the first is
   permitted, with `settles=36.00`. Maps have to be rounded, so real ones may well have such cracks,
   and nothing warns of them.
2. **A wrong grid can still get a certain verdict.** On a local grid, with a permit on the box 0,0 to
   400,400, a longitude and latitude get `permitted` (`check t 24.94 60.17 8`) or `prohibited`
   (`check t -123.12 49.28 8`). One stray point in a map is enough too. With `[0,0]` added to the
   sample's stream, the second is prohibited, at `distance=5436127.37`. And a map with three empty
   lists loads without a warning, and calls every stump prohibited.
3. **A way back through different points permits ground outside the blocks.** This joins two blocks
   that are 100 m apart, with one extra point on the way out:
   `[[0,0],[100,0],[150,0],[200,0],[300,0],[300,100],[200,100],[200,0],[100,0],[100,100],[0,100]]`.
   Midway between them, `assess t 150 0 0` is permitted, and both requests call `150 3 5` uncertain.
4. **A request that's too slow holds everyone up each time that it's sent again.** It gets no reply,
   and README.md then says to resend it. I needed a contrived map: 144 slanted permits of 20 m by
   20 m, and a different small one for each day. An `assess` of the whole year was never answered,
   and three tries kept another handheld's `check` waiting for 30 s.
5. **The open question in NOTES.md stands.** With the box in item 2, `check t 200 100405 10` gets
   `off_map`, where the ticket leaves it prohibited. The program's answer is the one that SPEC.md
   allows, since the same position is uncertain with a radius of 0.

## 2027-01-07, at 6cbaacf

A second look at the same code, where the review above didn't go. I found no new bug. Its one bug,
`"buffer": "1.5e3"`, is still there.

### What I tried
All of it was on the built server.
- 100,000 requests with a byte or two changed, against a parser of my own. None was misread. The
  only good one that it refused had a zero spelled `0E412300`.
- 82,000 periods among short permits, around leap days, 1582, 1970 and the years 1 and 9999. Both
  verdicts, `days` and `,more` always matched another calendar.
- Numbers of 400 digits, and ones that would wrap at 32 or 64 bits. Maps with a byte-order mark, in
  other encodings, or with escaped keys, deep nesting, heights, times of day and non-Latin names.
- 600,000 requests, 20,000 senders and a flood of junk on one server, whose memory stayed flat. A
  pause of 45 s in mid-request, a queue of 30 one-second requests, and IPv6. No reply was lost.
- The time taken by ponds, meanders, hairpins, an outline traced from pixels, 20,000 holes, 250,000
  permits, 50 years of renewals, and a stream in 500,000 reaches.
- Slips that someone might make in converting a map, which gave the first two items below.

### For the owner to decide
The program does what README.md says in each of these, but they could hurt a user. Permits cover
2026, and requests end with `2026-06-01 2026-07-31`.

1. **Rings that are listed one after another can accuse the wrong person.** This is a block and two
   small holes, each a closed ring as in GeoJSON:
   `[[0,0],[400,0],[400,400],[0,400],[0,0], [100,300],[100,320],[120,320],[100,300], [300,100],[320,120],[320,100],[300,100]]`.
   It loads, and the 4 hectares between the rings' first points become a third hole. Both requests
   call `150 150 8` prohibited, though it's over 150 m from either hole. With `[0,0]` between the
   holes, as README.md asks, it's permitted. It's an easy slip, since the same listing is right
   with either hole alone. Three separate blocks go wrong the other way:
   `[[0,0],[-50,0],[0,-50],[0,0], [900,0],[900,-50],[950,0],[900,0], [0,900],[0,950],[-50,900],[0,900]]`
   has `250 250 8` permitted, 353 m from the nearest block. README.md warns only that a way back
   through different points leaves a line, and not that it can take in or cut out an area.
2. **A patch with swapped coordinates protects nothing, and there's no warning.** In the sample
   map, swap the easting and northing of the nest's four corners. It loads, with the nest 6,900 km
   from the rest, and both requests call its true middle, `512290 5412290 8`, permitted. The ticket's
   swapped stump, `check a 5412300 512050 8.5`, is prohibited again, and not `off_map`.
3. **A `check` is slow where two arms of one strip just meet.** Take a course from 0,-B to 3000,-B
   and back from 3000,B to 0,B, with a point every meter along each arm and a buffer of B.
   `check t 1500 10 8` takes 1.1 s if B is 100, where README.md gives about 30 ms for a meander with
   that buffer. It takes 5.5 s if B is 300, and is never answered if B is 600, though `assess` says
   prohibited in under 1 ms. The arms have to be straight and just that far apart: rounded meanders
   with a 100 m buffer took at most 55 ms.
4. **Long north-south edges load slowly.** A block of 500 m by 100 km, with a point every meter on
   its long sides and up to 2 cm of noise in each, took 17 s. Turned to run east-west, it took
   0.05 s. That's the quadratic time that README.md names, but it needs no visible zigzag.
