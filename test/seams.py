#!/usr/bin/env python3
"""Times `check` inside a strip whose two arms just meet."""
import math
import random

from running import serving


def timed_check(course, buffer, position):
    """Returns the reply on a map that has only this stream, and the seconds that it took."""
    stream = {"name": "S", "buffer": buffer, "course": course}
    with serving({"permits": [], "patches": [], "streams": [stream]}) as server:
        return server.ask(f"check t {position[0]} {position[1]} 8 2026-06-01 2026-07-31")


PROTECTED = "prohibited t reason=protected feature=stream side=inside"

for buffer, distance in [(100, "190.00"), (600, "1190.00")]:
    course = [[x, -buffer] for x in range(3001)] + [[x, buffer] for x in range(3000, -1, -1)]
    reply, seconds = timed_check(course, buffer, (1500, 10))
    print(f"a buffer of {buffer} m took {seconds * 1000:.0f} ms")
    assert reply == f"{PROTECTED} distance={distance} name=S\n", reply
    assert seconds < 1


def straight_arms(rng, buffer, half_width):
    """Returns two arms that are longer than the strip is wide, and the point between them."""
    step = rng.choice([0.25, 1, 5, 5 * buffer])
    along = [i * step for i in range(round(5 * buffer / step) + 1)]
    arms = [(x, -half_width) for x in along] + [(x, half_width) for x in reversed(along)]
    return arms, (2.5 * buffer, 0)


def curved_arms(rng, buffer, half_width):
    """Returns the same, bent around a point that's far to the south."""
    bend = rng.uniform(4, 20) * buffer
    angles = [x / bend for x in range(-3 * buffer, 3 * buffer + 1)]
    inner, outer = (
        [(radius * math.sin(a), radius * math.cos(a) - bend) for a in angles]
        for radius in (bend - half_width, bend + half_width)
    )
    return inner + outer[::-1], (0, 0)


def check_random_seam(rng):
    """Returns the time that a check took. The two arms' strips leave no spot between them."""
    buffer = rng.choice([30, 100, 600, 1000])
    if rng.random() < 0.5:
        # No point is rounded in these directions, so the strips can meet in a line.
        cos, sin = rng.choice([(1, 0), (0, 1), (-1, 0), (0, -1), (0.6, 0.8), (-0.8, 0.6)])
        arms, (x, y) = straight_arms(rng, buffer, buffer)
        error = 0 if cos * sin == 0 else 0.01
    else:
        # The strips overlap by a little more than rounding can take away.
        angle = rng.uniform(0, 2 * math.pi)
        cos, sin = math.cos(angle), math.sin(angle)
        arms, (x, y) = rng.choice([straight_arms, curved_arms])(rng, buffer, buffer - 0.01)
        error = 0.04

    def placed(x, y):
        return [round(500_000 + x * cos - y * sin, 2), round(5_400_000 + x * sin + y * cos, 2)]

    aside = rng.randrange(-20, 21)
    reply, seconds = timed_check([placed(*point) for point in arms], buffer, placed(x, y + aside))
    assert reply.startswith(f"{PROTECTED} distance="), reply
    distance = float(reply.split("distance=")[1].split()[0])
    assert abs(distance - (2 * buffer - abs(aside))) <= error, (reply, buffer, aside)

    # Wider or denser strips than this take longer, above all in a build that isn't optimized.
    limit = 1 if buffer <= 600 and len(arms) <= 7202 else 5
    assert seconds < limit, (seconds, buffer, cos, sin, len(arms))
    return seconds


rng = random.Random(1)
slowest = max(check_random_seam(rng) for _ in range(40))
print(f"the slowest of the random seams took {slowest * 1000:.0f} ms")
