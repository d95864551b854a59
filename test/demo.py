#!/usr/bin/env python3
# Runs the built program over a real socket against the files in demo/, as README.md does.
import functools
import http.server
import os
import pathlib
import subprocess
import threading

project = pathlib.Path(__file__).resolve().parent.parent
files = functools.partial(http.server.SimpleHTTPRequestHandler, directory=project / "demo")
server = http.server.ThreadingHTTPServer(("127.0.0.1", int(os.environ["PORT"])), files)
threading.Thread(target=server.serve_forever, daemon=True).start()
url = f"http://127.0.0.1:{server.server_port}"


def run(*args, compositions=url):
    settings = {**os.environ, "PLANS_URL": url, "COMPOSITIONS_URL": compositions}
    return subprocess.run(
        [os.environ["PROGRAM"], *args], env=settings, capture_output=True, text=True, timeout=60
    )


gouda = run("545", "Gouda")
assert gouda.returncode == 0, gouda
assert gouda.stdout == """\
Train 545 at Gouda, 10:24, platform 3

Unit                <----- 4011 ----- <-------- 4240 --------
Carriage            [ 1  ][ 2  ][ 3  ][  1  ][ 2 ][ 3  ][ 4  ]
Platform  |=== A ====|==== B ====|=== C ====|=== D ====|=== E ====|==== F ====|

Unit 4011 runs as far as Groningen.
Unit 4240 runs as far as Leeuwarden.
Trains 545 and 1745 are coupled here.
Train 545 reverses at Utrecht Centraal.
The train divides at Zwolle.

To                   Time   Zone     Board
Utrecht Centraal     10:49  B C D E  any carriage
Amersfoort Centraal  11:04  B C D E  any carriage
Zwolle               11:45  B C D E  any carriage
Meppel               12:01  E        unit 4240 carriages 2, 3, 4 (short platform)
Leeuwarden           12:46  D E      unit 4240
Assen                12:25  B        unit 4011
Groningen            12:42  B        unit 4011
""", gouda.stdout

brief = run("545", "Gouda", "--to", "Leeuwarden")
assert brief.returncode == 0, brief
assert brief.stdout == """\
Train 545 at Gouda, 10:24, platform 3

For Leeuwarden 12:46, stand in zone D or E.
""", brief.stdout

rotterdam = run("545", "RTD")
assert rotterdam.returncode == 0, rotterdam
assert rotterdam.stdout == """\
Train 545 at Rotterdam Centraal, 10:05, platform 14

Unit          <----- 4011 ------
Carriage      [ 1  ][ 2  ][  3  ]
Platform  |=== A ====|=== B ====|==== C ====|=== D ====|=== E ====|==== F ====|

Unit 4011 runs as far as Groningen.
Trains 545 and 1745 are coupled at Gouda.
Train 545 reverses at Utrecht Centraal.
The train divides at Zwolle.

To                   Time   Zone  Board
Gouda                10:24  A B   any carriage
Utrecht Centraal     10:49  A B   any carriage
Amersfoort Centraal  11:04  A B   any carriage
Zwolle               11:45  A B   any carriage
Meppel               12:01  -     none without a move: see below
Leeuwarden           12:46  -     none without a move: see below
Assen                12:25  A B   any carriage
Groningen            12:42  A B   any carriage

For Meppel 12:01:
  Board unit 4011 carriage 3, in zone B.
  At Gouda 10:24, step out and board unit 4240 carriage 2, in zone D.

For Leeuwarden 12:46:
  Board unit 4011 carriage 3, in zone B.
  At Gouda 10:24, step out and board unit 4240 carriage 1, in zone C.
""", rotterdam.stdout

# The train has reversed at Utrecht, so its order is now the opposite of Gouda's.
amersfoort = run("545", "AMF")
assert "[4][3][2][1][3][2][1]" in amersfoort.stdout.replace(" ", ""), amersfoort

plan_only = run("545", "Gouda", compositions=url + "/nowhere")
assert plan_only.returncode == 4 and "No positions are given" in plan_only.stdout, plan_only
assert "4011" not in plan_only.stdout and "4240" not in plan_only.stdout, plan_only
