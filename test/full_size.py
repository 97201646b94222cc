#!/usr/bin/env python3
"""Runs the built server with the most stations and corridors at the highest rate, over real sockets.

The simulator acts out a split while several readers watch, one never reads, each corridor has a reader
of its trend, and junk arrives.
"""
import json
import os
import socket
import subprocess
import threading
from fractions import Fraction

PROGRAM = os.environ["PROGRAM"]
READERS = ("127.0.0.1", int(os.environ["PORT"]))
FRAMES = ("127.0.0.1", READERS[1] + 1)
NAMES = [f"station-{number:024}" for number in range(256)]
CORRIDORS = [
    {"name": f"corridor-{at:023}", "from": NAMES[at], "to": NAMES[255 - at], "limit": 5} for at in range(64)
]
RATE = 120
SECONDS = 8


def address(pair):
    return f"{pair[0]}:{pair[1]}"


def ask(command):
    connection = socket.create_connection(READERS, timeout=60)
    connection.sendall(f"{command}\n".encode())
    return connection.makefile("rb")


def read_until(stream, lines, last_words):
    for line in stream:
        lines.append(line)
        if last_words in line:
            return


def run_scene():
    """Returns the lines that each watcher got, the last corridor's stream, the trends, and the final status."""
    corridor_lines = ask(f"corridor {CORRIDORS[-1]['name']}")
    corridor_lines.peek()  # It has begun before any of the other streams.
    trends = [ask(f"trend {corridor['name']}") for corridor in CORRIDORS]
    for trend in trends:
        trend.peek()
    stalled = ask("watch")
    first = json.loads(stalled.readline())["instant"]

    # The instruments' silence at the end puts the groups out of sight.
    streams = [[] for _ in range(4)]
    watchers = [
        threading.Thread(target=read_until, args=(ask(f"watch {first}"), lines, b"out_of_sight"), daemon=True)
        for lines in streams
    ]
    for watcher in watchers:
        watcher.start()

    junk = socket.socket(socket.AF_INET, socket.SOCK_DGRAM)
    for size in [0, 1, 25, 26, 27, 1500, 65000]:
        junk.sendto(os.urandom(size), FRAMES)

    scene = ["--to", address(FRAMES), "--scene", "split", "--duration", f"{SECONDS}s"]
    subprocess.run([PROGRAM, "simulate", "--grid", "grid.json", *scene], check=True, timeout=60)
    for watcher in watchers:
        watcher.join(60)
        assert not watcher.is_alive(), "the groups never went out of sight"
    return streams, corridor_lines, trends, json.loads(ask("status").readline())


def check_corridors(snapshots, corridor_lines):
    events = [event for each in snapshots for event in each["events"]]
    for corridor in CORRIDORS:
        own = [(event["kind"], event.get("reason")) for event in events if event.get("corridor") == corridor["name"]]
        assert own == [("alarm", None), ("cleared", "apart")], own

    lines = (line for line in map(json.loads, corridor_lines) if line["instant"] >= snapshots[0]["instant"])
    for each in snapshots:
        expected = {"type": "corridor", "instant": each["instant"], "time": each["time"], **each["corridors"][-1]}
        assert next(lines) == expected


def expected_numbers(seen):
    """A second's averages. No step in this scene is near half a turn, unless it's a wrap."""
    angles = [round(each["angle"] * 1000) for each in seen]
    followed = angles[:]
    for at in reversed(range(len(seen) - 1)):
        followed[at] += round((followed[at + 1] - followed[at]) / 360_000) * 360_000
    angle = Fraction(sum(followed), len(seen))
    if followed != angles and seen[-1]["state"] != "joined":
        angle = (angle + 180_000) % 360_000 - 180_000
    slip = Fraction(sum(round(each["slip"] * 1000) for each in seen), len(seen))
    return {"angle": rounded(angle) / 1000, "slip": rounded(slip) / 1000}


def rounded(value):
    return int(value + Fraction(1 if value > 0 else -1, 2))


def check_trends(snapshots, trends):
    start = -snapshots[0]["instant"] % RATE
    seconds = [snapshots[at : at + RATE] for at in range(start, len(snapshots) - RATE + 1, RATE)]
    assert len(seconds) >= SECONDS - 1
    for at, trend in enumerate(trends):
        lines = (line for line in map(json.loads, trend) if line["type"] != "heartbeat")
        lines = (line for line in lines if line["first"] >= snapshots[0]["instant"])
        for second in seconds:
            shown = [each["corridors"][at] for each in second]
            seen = [each for each in shown if each["state"] != "unseen"]
            assert next(lines) == {
                "type": "trend",
                "name": CORRIDORS[at]["name"],
                "first": second[0]["instant"],
                "last": second[-1]["instant"],
                "time": second[0]["time"],
                "state": shown[-1]["state"],
                "alarm": shown[-1]["alarm"],
                "seen": len(seen),
                **(expected_numbers(seen) if seen else {}),
            }


def check(streams, corridor_lines, trends, status):
    assert all(lines == streams[0] for lines in streams), "readers saw different things"
    snapshots = [json.loads(line) for line in streams[0]]
    reports = 0
    for offset, snapshot in enumerate(snapshots):
        assert snapshot["instant"] == snapshots[0]["instant"] + offset
        present = [station["name"] for station in snapshot["stations"]]
        assert sorted(present + snapshot["absent"]) == NAMES
        reports += len(present)

    assert reports == sum(station["accepted"] for station in status["stations"])
    assert status["damaged"] == 6  # The largest is dropped unread.

    [split] = [event for each in snapshots for event in each["events"] if event["kind"] == "split"]
    assert set(split["behind"]) <= set(NAMES[:128]) and set(split["ahead"]) <= set(NAMES[128:])
    check_corridors(snapshots, corridor_lines)
    check_trends(snapshots, trends)
    print(f"{reports} of {len(NAMES) * RATE * SECONDS} frames were published")


with open("grid.json", "w") as file:
    stations = [{"id": 65535 - at, "name": name} for at, name in enumerate(NAMES)]
    grid = {"nominal_hz": 60, "reports_per_second": RATE, "wait_ms": 2000}
    json.dump({**grid, "stations": stations, "corridors": CORRIDORS}, file)

ports = ["--frames", address(FRAMES), "--readers", address(READERS)]
server = subprocess.Popen([PROGRAM, "serve", "--grid", "grid.json", *ports], stdout=subprocess.PIPE)
try:
    assert server.stdout.readline().startswith(b"readers on")
    check(*run_scene())
    server.terminate()
    assert server.wait(10) == 0
finally:
    server.kill()
