#!/usr/bin/env python3
"""Runs the built server on a real socket."""
import os
import socket
import subprocess

server = subprocess.Popen(
    [os.environ["PROGRAM"], "--listen", "127.0.0.1:0"], stdout=subprocess.PIPE, text=True
)
try:
    port = int(server.stdout.readline().rsplit(":", 1)[1])
    with socket.socket(socket.AF_INET, socket.SOCK_DGRAM) as handheld:
        handheld.settimeout(30)
        handheld.sendto(b"check s1 50 50 5 2026-06-01 2026-06-30", ("127.0.0.1", port))
        assert handheld.recv(1024) == b"prohibited s1 reason=no_permit\n"
    server.terminate()
    assert server.wait(10) == 0
finally:
    server.kill()
