#!/usr/bin/env python3
"""Runs the built server on a real socket, with a map of a million points and many handhelds."""
import datetime
import math
import time

from running import receive, serving

EAST, NORTH = 500_000, 5_400_000


def ring(east, north, radius, count):
    """Returns the corners of a nearly round outline. The first is due east of its center."""
    angles = (2 * math.pi * i / count for i in range(count))
    return [
        [round(east + radius * math.cos(a), 2), round(north + radius * math.sin(a), 2)]
        for a in angles
    ]


def with_hole(outline, hole):
    return outline + [outline[0], hole[0]] + hole[::-1]


def adjoining_blocks():
    """Returns two blocks that meet on a slanted line, each with a permit for each day of a year."""
    x, y = EAST - 2000, NORTH
    line = [[x - 300, y - 289.97], [x + 300, y + 290]]
    days = (str(datetime.date(2026, 1, 1) + datetime.timedelta(i)) for i in range(365))
    return [
        {"name": name, "first_day": day, "last_day": day, "outline": line + [corner]}
        for day in days
        for name, corner in [("Upper", [x - 300, y + 290]), ("Lower", [x + 300, y - 290])]
    ]


def large_map():
    """Returns 5,000 cutting areas a kilometer apart. A stream runs between each two rows.

    Each permit has a hole near its east side, so each needs the full check of its outline.
    """
    centers = [(EAST + 1000 * x, NORTH + 1000 * y) for y in range(50) for x in range(100)]
    term = {"first_day": "2026-01-01", "last_day": "2026-12-31"}
    return {
        "permits": [
            {
                "name": f"P{i}",
                **term,
                "outline": with_hole(ring(x, y, 400, 160), ring(x + 300, y, 20, 4)),
            }
            for i, (x, y) in enumerate(centers)
        ]
        + adjoining_blocks(),
        "patches": [
            {"name": f"N{i}", "outline": ring(*center, 50, 20)} for i, center in enumerate(centers)
        ],
        "streams": [
            {
                "name": f"S{y}",
                "buffer": 30,
                "course": [[EAST + 50 * x, NORTH + 1000 * y + 500] for x in range(2000)],
            }
            for y in range(50)
        ],
    }


# Each request's fields after its tag, the verdict, and the reply's fields after its reason's name.
CASES = [
    (
        "500100 5400000 10 2026-06-01 2026-06-30",
        "permitted",
        "clear feature=patch side=outside distance=50.00 name=N0",
    ),
    (
        "599045 5449000 10 2026-06-01 2026-06-30",
        "uncertain",
        "near_edge feature=patch side=inside distance=4.94 name=N4999",
    ),
    (
        "512345 5407510 10 2026-06-01 2026-06-30",
        "prohibited",
        "protected feature=stream side=inside distance=20.00 name=S7",
    ),
    (
        "500300 5400000 10 2026-06-01 2026-06-30",
        "prohibited",
        "no_permit feature=permit side=outside distance=14.15 name=P0",
    ),
    (
        "699400 5400000 10 2026-06-01 2026-06-30",
        "prohibited",
        "no_permit feature=permit side=outside distance=100000.00 name=P99",
    ),
    (
        "10000000 5400000 10 2026-06-01 2026-06-30",
        "uncertain",
        "off_map feature=stream side=outside distance=9400020.02 name=S0",
    ),
    (
        "500100 5400000 10000000 0000-01-01 9999-12-31",
        "uncertain",
        "near_edge feature=patch side=outside distance=50.00 name=N0",
    ),
]

# Each request's fields after its tag, the verdict, and the reply's fields after its tag.
ASSESSMENTS = [
    (
        "498000 5400000 100 2026-01-01 2026-12-31",
        "permitted",
        "days=2026-01-01..2026-12-31:permitted position=allowed settles=100.00",
    ),
    (
        "498000 5400000 100 0000-01-01 9999-12-31",
        "uncertain",
        "days=0000-01-01..2025-12-31:prohibited,2026-01-01..2026-12-31:permitted,"
        "2027-01-01..9999-12-31:prohibited position=mixed",
    ),
    (
        "500100 5400000 10 2026-06-01 2026-06-30",
        "permitted",
        "days=2026-06-01..2026-06-30:permitted position=allowed settles=49.99"
        " spot=500050.00,5400000.00 feature=patch name=N0",
    ),
    (
        "699980 5449500 100 0000-01-01 9999-12-31",  # Only the map's last stream is within 100 km.
        "prohibited",
        "days=0000-01-01..9999-12-31:prohibited position=barred settles=100.00",
    ),
    (
        "10000000 -10000000 100 0000-01-01 9999-12-31",
        "error",
        "reason=off_map message=the position is over 100 km from everything on the map,"
        " so check the grid and the order of the coordinates",
    ),
]


def assess_each(server):
    """Returns the time that the slowest took."""
    slowest = 0
    for request, verdict, fields in ASSESSMENTS:
        reply, seconds = server.ask(f"assess a {request}")
        slowest = max(slowest, seconds)
        assert reply == f"{verdict} a {fields}\n", (request, reply)
    return slowest


def ask_all_at_once(server):
    waiting = []
    for i, (request, verdict, reason) in enumerate(CASES * 8):
        handheld = server.handheld()
        handheld.send(f"check s{i} {request}".encode())
        waiting.append((handheld, f"{verdict} s{i} reason={reason}\n"))
    for handheld, expected in waiting:
        with handheld:
            reply = receive(handheld)
        assert reply == expected, (reply, expected)
    return len(waiting)


def send_oversized(server):
    """A real socket can cut a datagram short. Cut to 512 bytes, the first would get a verdict."""
    with server.handheld() as handheld:
        handheld.send(f"check cut {CASES[0][0]}".rjust(512).encode() + b"1")
        handheld.send(f"check whole {CASES[0][0]}".rjust(512).encode())
        reply = receive(handheld)
    assert reply.startswith("permitted whole "), reply


with serving(large_map()) as server:
    ready = time.monotonic()
    count = ask_all_at_once(server)
    each_ms = (time.monotonic() - ready) / count * 1000
    print(f"started in {server.seconds_to_start:.1f} s, and took {each_ms:.1f} ms for each answer")
    slowest = assess_each(server)
    print(f"the slowest assessment took {slowest * 1000:.0f} ms")
    assert slowest < 1
    send_oversized(server)
    server.process.terminate()
    assert server.process.wait(10) == 0
