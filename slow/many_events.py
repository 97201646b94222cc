#!/usr/bin/env python3
"""Makes the built server announce more events than it keeps, over real sockets.

It takes over a minute, so run it by hand: `stet build && slow/many_events.py tmp/main`.
"""
import collections
import itertools
import json
import pathlib
import socket
import struct
import subprocess
import sys
import tempfile
import threading
import time
import zlib

FRAMES = ("127.0.0.1", 4723)
READERS = ("127.0.0.1", 4724)
GRID = json.loads((pathlib.Path(__file__).resolve().parent.parent / "grid.json").read_text())
CORRIDORS = [{"name": f"tie-{at}", "from": "coldwater", "to": "dunmore", "limit": 30} for at in range(64)]
DUNMORE = 3


def send_frames():
    """Sends 62 seconds of the sample grid, with dunmore 25° behind in every seventh."""
    instrument = socket.socket(socket.AF_INET, socket.SOCK_DGRAM)
    start = int(time.time()) + 2
    for instant in range(62 * 50 + 1):
        micros = start * 1_000_000 + instant * 20_000
        time.sleep(max(micros / 1e6 - 0.5 - time.time(), 0))  # They go early, in case the host is busy.
        for station in range(6):
            degrees = 170 - 9 * station - (25 if station == DUNMORE and instant // 50 % 7 == 6 else 0)
            frame = b"GPC" + struct.pack(">BHQIi", 0, station + 1, micros, 50_000, degrees * 1000)
            instrument.sendto(frame + struct.pack(">I", zlib.crc32(frame)), FRAMES)


def read_events(count):
    connection = socket.create_connection(READERS, timeout=60)
    connection.sendall(b"events\n")
    messages = itertools.islice(map(json.loads, connection.makefile("rb")), count + 20)  # The rest are heartbeats.
    return list(itertools.islice((each for each in messages if each["type"] != "heartbeat"), count))


with tempfile.NamedTemporaryFile("w", suffix=".json") as file:
    json.dump({**GRID, "corridors": CORRIDORS}, file)
    file.flush()
    ports = ["--frames", "%s:%d" % FRAMES, "--readers", "%s:%d" % READERS]
    server = subprocess.Popen([sys.argv[1], "serve", "--grid", file.name, *ports], stdout=subprocess.PIPE)
    try:
        assert server.stdout.readline().startswith(b"readers on")
        threading.Thread(target=send_frames, daemon=True).start()
        early = read_events(1040)
        kinds = collections.Counter(each["event"]["kind"] for each in early)
        assert kinds == {"alarm": 512, "cleared": 512, "disturbance": 8, "spread": 8}, kinds
        assert read_events(1000) == early[40:]
        print("a later reader got the last 1,000 of 1,040 events")
    finally:
        server.kill()
