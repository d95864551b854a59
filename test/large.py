#!/usr/bin/env python3
# Runs the built program on answers that are at its limits, and on some that are beyond them.
import gzip
import http.server
import json
import os
import subprocess
import threading
import time

max_body = 16 << 20
bodies = {}
is_zipped = False


class Services(http.server.BaseHTTPRequestHandler):
    def do_GET(self):
        self.send_response(200)
        body = bodies[self.path]
        if is_zipped:
            body = gzip.compress(body)
            self.send_header("Content-Encoding", "gzip")
        else:
            self.send_header("Content-Length", str(len(body)))
        self.end_headers()
        self.wfile.write(body)


server = http.server.ThreadingHTTPServer(("127.0.0.1", int(os.environ["PORT"])), Services)
threading.Thread(target=server.serve_forever, daemon=True).start()
url = f"http://127.0.0.1:{server.server_port}"


def name(stop, size):
    return f"S{stop}".ljust(size, "x")


# The train reverses at every stop, and each platform fits only its first two carriages.
def ask(stops, units, unit_size, station="S0", name_size=0, body_size=0):
    calls = [
        {
            "station": name(stop, name_size), "name": name(stop, name_size), "time": "10:00",
            "front_cm": 0, "facing": "start",
            "platform": {"name": name(1, name_size), "length_cm": 5000},
            "arrives": [{"train": 1}],
            "departs": [{"train": 1, "reverses": True}] if stop < stops - 1 else [],
        }
        for stop in range(stops)
    ]
    carriages = [{"number": number + 1, "length_cm": 2500} for number in range(unit_size)]
    listed = [{"number": n, "carriages": carriages} for n in range(units)]
    return run_on(calls, listed, station, body_size)


def run_on(calls, units, station="S0", body_size=0, options=()):
    train = {"train": 1, "units": units}
    for path, content in ("/plans/1", {"calls": calls}), ("/compositions/1", {"starts": [train]}):
        bodies[path] = json.dumps({"train": 1, "revision": 1, **content}).encode().ljust(body_size)

    started = time.monotonic()
    settings = {**os.environ, "PLANS_URL": url, "COMPOSITIONS_URL": url}
    run = subprocess.run(
        [os.environ["PROGRAM"], "1", station, *options],
        env=settings, capture_output=True, text=True,
    )
    sizes = [len(body) for body in bodies.values()]
    seconds = time.monotonic() - started
    print(f"{len(calls)} stops, {len(units)} units, {sizes} bytes: {seconds:.1f} s")
    assert seconds < 10, seconds
    return run


def check_advice(units, unit_size, board, name_size=0, body_size=0):
    run = ask(1000, units, unit_size, name(0, name_size), name_size, body_size)
    assert run.returncode == 0, run.stderr
    rows = run.stdout.split("\n\n")[3].splitlines()[1:]
    assert len(rows) == 999, len(rows)
    for stop, row in enumerate(rows, start=1):
        expected = "none: no open" if stop % 2 else f"{board} (short platform)"
        assert row.startswith(f"{name(stop, name_size)} ") and expected in row, row


check_advice(units=500, unit_size=1, board="unit 0; unit 1")
check_advice(units=125, unit_size=4, board="unit 0 carriages 1, 2")
check_advice(units=500, unit_size=1, board="unit 0; unit 1", name_size=200, body_size=max_body)


# The train has 500 carriages of 1 m. The first platform fits just the first `boardable` of them, and
# the last fits just the last. The 998 between fit them all, and there's time for any step.
def long_journey(unit_sizes, boardable=1, stands=600):
    calls = [
        {
            "station": f"S{stop}", "name": f"S{stop}", "time": "10:00", "stands_s": stands,
            "front_cm": -49900 if stop == 999 else 0, "facing": "start",
            "platform": {"name": "1", "length_cm": {0: 100 * boardable, 999: 100}.get(stop, 50000)},
            "arrives": [{"train": 1}], "departs": [{"train": 1}] if stop < 999 else [],
        }
        for stop in range(1000)
    ]
    units = [
        {"number": number, "carriages": [{"number": n + 1, "length_cm": 100} for n in range(size)]}
        for number, size in unit_sizes.items()
    ]
    return calls, units


def routes(unit_sizes, **settings):
    run = run_on(*long_journey(unit_sizes, **settings))
    assert run.returncode == 0, run.stderr
    return [block.splitlines() for block in run.stdout.split("\n\n")[4:]]


def to_the_last(*lines):
    return [["For S999 10:00:", *(f"  {line}." for line in lines)]]


singles = {number: 1 for number in range(1, 501)}
assert routes({41: 500}) == to_the_last(
    "Board unit 41 carriage 1", "Before S999 10:00, walk through to carriage 500"
)
assert routes(singles) == to_the_last(
    "Board unit 1 carriage 1", "At S1 10:00, step out and board unit 500 carriage 1"
)

# In these, many routes are equally long.
assert routes({41: 500}, boardable=499) == to_the_last(
    "Board unit 41 carriage 499", "Before S999 10:00, walk through to carriage 500"
)
assert routes({41: 250, 42: 250}) == to_the_last(
    "Board unit 41 carriage 1", "At S1 10:00, step out and board unit 42 carriage 250"
)
assert routes(singles, stands=330) == to_the_last(
    "Board unit 1 carriage 1",
    "At S1 10:00, step out and board unit 200 carriage 1",
    "At S2 10:00, step out and board unit 500 carriage 1",
)

# Every destination has the name that's asked for, and only the last needs a route.
calls, units = long_journey({41: 250, 42: 250})
for call in calls[1:]:
    call["name"] = "Loop"
run = run_on(calls, units, options=["--to", "loop"])
assert run.returncode == 0, run.stderr
assert run.stdout.split("\n\n")[1:] == 998 * [
    "For Loop 10:00, board unit 41 carriage 1."
] + [
    "For Loop 10:00:\n  Board unit 41 carriage 1.\n"
    "  At Loop 10:00, step out and board unit 42 carriage 250.\n"
], run.stdout

# This is nearly the longest argument that Linux allows, and the list of stops is the longest too.
far_away = "É" * 65_000
for stop, call in enumerate(calls):
    call["station"] = call["name"] = name(stop, 200)
run = run_on(calls, units, name(0, 200), options=["--to", far_away])
assert run.returncode == 1 and run.stdout == "", run.stdout
ahead = ", ".join(f"{name(stop, 200)} ({name(stop, 200)}) 10:00" for stop in range(1, 1000))
assert run.stderr == (
    f'which-carriage: no stop of train 1 after {name(0, 200)} is called "{far_away}". '
    f'Its stops from there are "{ahead}"\n'
), run.stderr[:200]

# The larger of each pair is near the 16 MiB that the HTTP client accepts.
for stops in 1001, 72_000:
    run = ask(stops, units=2, unit_size=4)
    assert run.returncode == 3 and run.stdout == "" and "1,000 calls" in run.stderr, run.stderr

for units, unit_size in (501, 1), (92_000, 4):
    run = ask(3, units, unit_size)
    assert run.returncode == 4 and "500 carriages" in run.stderr, run.stderr
    assert "No positions are given" in run.stdout, run.stdout

# An answer may also be compressed, and have no length.
is_zipped = True
check_advice(units=500, unit_size=1, board="unit 0; unit 1", body_size=max_body)
