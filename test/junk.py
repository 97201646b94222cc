#!/usr/bin/env python3
"""Sends the built server junk of the least and the most bytes that it counts, and of one more.

It needs real sockets, since the simulated network can't send an empty datagram.
"""
import json
import os
import pathlib
import socket
import subprocess

READERS = ("127.0.0.1", int(os.environ["PORT"]))
FRAMES = ("127.0.0.1", READERS[1] + 1)
GRID = pathlib.Path(__file__).resolve().parent.parent / "grid.json"


def ask(command):
    connection = socket.create_connection(READERS, timeout=60)
    connection.sendall(f"{command}\n".encode())
    return map(json.loads, connection.makefile("rb"))


def damaged_after(size):
    socket.socket(socket.AF_INET, socket.SOCK_DGRAM).sendto(b"x" * size, FRAMES)

    # The collector takes the datagrams that are waiting between any two instants.
    snapshots = ask("watch")
    for _ in range(10):
        next(snapshots)
    return next(ask("status"))["damaged"]


ports = ["--frames", "%s:%d" % FRAMES, "--readers", "%s:%d" % READERS]
server = subprocess.Popen([os.environ["PROGRAM"], "serve", "--grid", GRID, *ports], stdout=subprocess.PIPE)
try:
    assert server.stdout.readline().startswith(b"readers on")
    counts = [damaged_after(size) for size in [0, 1500, 1501]]
    assert counts == [1, 2, 2], counts
finally:
    server.kill()
