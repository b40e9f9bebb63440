"""Starts the built server and talks to it, for the scripts beside this file."""
import contextlib
import json
import os
import socket
import subprocess
import time


class Server:
    """A server that has loaded its map and is listening."""

    def __init__(self, process, started):
        self.process = process
        self.port = int(process.stdout.readline().rsplit(":", 1)[1])
        self.seconds_to_start = time.monotonic() - started

    def handheld(self):
        """Returns a new socket that talks to this server."""
        handheld = socket.socket(socket.AF_INET, socket.SOCK_DGRAM)
        handheld.settimeout(30)
        handheld.connect(("127.0.0.1", self.port))
        return handheld

    def ask(self, request):
        """Returns the reply, and the seconds that it took."""
        with self.handheld() as handheld:
            sent = time.monotonic()
            handheld.send(request.encode())
            return receive(handheld), time.monotonic() - sent


def receive(handheld):
    return handheld.recv(1024).decode()


@contextlib.contextmanager
def serving(forest):
    """Runs a server with this map, and kills it afterwards."""
    with open("forest.json", "w") as file:
        json.dump(forest, file)
    started = time.monotonic()
    command = [os.environ["PROGRAM"], "--listen", "127.0.0.1:0", "--map", "forest.json"]
    with subprocess.Popen(command, stdout=subprocess.PIPE, text=True) as process:
        try:
            yield Server(process, started)
        finally:
            process.kill()
