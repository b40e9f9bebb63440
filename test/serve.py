#!/usr/bin/env python3
"""Runs the built server on a real socket."""
import json
import os
import socket
import subprocess

permit = {
    "name": "square",
    "first_day": "2026-01-01",
    "last_day": "2026-12-31",
    "outline": [[0, 0], [100, 0], [100, 100], [0, 100]],
}
with open("forest.json", "w") as file:
    json.dump({"permits": [permit], "patches": [], "streams": []}, file)

server = subprocess.Popen(
    [os.environ["PROGRAM"], "--listen", "127.0.0.1:0", "--map", "forest.json"],
    stdout=subprocess.PIPE,
    text=True,
)
try:
    port = int(server.stdout.readline().rsplit(":", 1)[1])
    with socket.socket(socket.AF_INET, socket.SOCK_DGRAM) as handheld:
        handheld.settimeout(30)
        handheld.sendto(b"check s1 50 50 5 2026-06-01 2026-06-30", ("127.0.0.1", port))
        assert handheld.recv(1024) == (
            b"permitted s1 reason=clear feature=permit side=inside distance=50.00 name=square\n"
        )
    server.terminate()
    assert server.wait(10) == 0
finally:
    server.kill()
