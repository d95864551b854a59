#!/usr/bin/env python3
# Runs the built program on a plan and a composition that are each near the 16 MiB that the HTTP
# client accepts, and on a long journey of a long train.
import http.server
import json
import os
import subprocess
import threading
import time

bodies = {}


class Services(http.server.BaseHTTPRequestHandler):
    def do_GET(self):
        self.send_response(200)
        self.send_header("Content-Length", str(len(bodies[self.path])))
        self.end_headers()
        self.wfile.write(bodies[self.path])


server = http.server.ThreadingHTTPServer(("127.0.0.1", int(os.environ["PORT"])), Services)
threading.Thread(target=server.serve_forever, daemon=True).start()
url = f"http://127.0.0.1:{server.server_port}"


# The train reverses at every stop, and each platform fits only its first two carriages.
def check(stops, units):
    calls = [
        {
            "station": f"S{stop}", "name": f"S{stop}", "time": "10:00", "front_cm": 0,
            "facing": "start", "platform": {"name": "1", "length_cm": 5000},
            "arrives": [{"train": 1}],
            "departs": [{"train": 1, "reverses": True}] if stop < stops - 1 else [],
        }
        for stop in range(stops)
    ]
    carriages = [{"number": number, "length_cm": 2500} for number in (1, 2, 3, 4)]
    train = {"train": 1, "units": [{"number": n, "carriages": carriages} for n in range(units)]}
    bodies["/plans/1"] = json.dumps({"train": 1, "revision": 1, "calls": calls}).encode()
    bodies["/compositions/1"] = json.dumps({"train": 1, "revision": 1, "starts": [train]}).encode()

    started = time.monotonic()
    settings = {**os.environ, "PLANS_URL": url, "COMPOSITIONS_URL": url}
    run = subprocess.run(
        [os.environ["PROGRAM"], "1", "S0"], env=settings, capture_output=True, text=True
    )
    sizes = [len(body) for body in bodies.values()]
    print(f"{stops} stops, {units} units, {sizes} bytes: {time.monotonic() - started:.1f} s")

    assert run.returncode == 0, run.stderr
    rows = run.stdout.splitlines()[-(stops - 1):]
    for stop, row in enumerate(rows, start=1):
        expected = "none: no open" if stop % 2 else "unit 0 carriages 1, 2 (short platform)"
        assert row.startswith(f"S{stop} ") and expected in row, row


check(stops=72_000, units=2)
check(stops=3, units=92_000)
check(stops=1000, units=250)
