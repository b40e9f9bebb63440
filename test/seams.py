#!/usr/bin/env python3
"""Times `check` inside a strip whose two arms just meet. Each reply has to come within a second."""
import json
import os
import socket
import subprocess
import time


def timed_check(course, buffer, position):
    """Returns the reply on a map that has only this stream, and the seconds that it took."""
    stream = {"name": "S", "buffer": buffer, "course": course}
    with open("seam.json", "w") as file:
        json.dump({"permits": [], "patches": [], "streams": [stream]}, file)
    server = subprocess.Popen(
        [os.environ["PROGRAM"], "--listen", "127.0.0.1:0", "--map", "seam.json"],
        stdout=subprocess.PIPE,
        text=True,
    )
    try:
        port = int(server.stdout.readline().rsplit(":", 1)[1])
        with socket.socket(socket.AF_INET, socket.SOCK_DGRAM) as handheld:
            handheld.settimeout(12)
            handheld.connect(("127.0.0.1", port))
            sent = time.monotonic()
            handheld.send(f"check t {position[0]} {position[1]} 8 2026-06-01 2026-07-31".encode())
            return handheld.recv(1024).decode(), time.monotonic() - sent
    finally:
        server.kill()
        server.wait()


PROTECTED = "prohibited t reason=protected feature=stream side=inside"

for buffer, distance in [(100, "190.00"), (600, "1190.00")]:
    course = [[x, -buffer] for x in range(3001)] + [[x, buffer] for x in range(3000, -1, -1)]
    reply, seconds = timed_check(course, buffer, (1500, 10))
    print(f"a buffer of {buffer} m took {seconds * 1000:.0f} ms")
    assert reply == f"{PROTECTED} distance={distance} name=S\n", reply
    assert seconds < 1
