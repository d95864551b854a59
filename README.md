# Which Carriage Goes Where
Some trains divide on their way, so boarding the wrong end takes you to the wrong town. This command
tells you where to stand for a train that splits, couples or reverses. It joins the train's stopping plan
from one service to its composition, which is its units in order, from another. Then it prints a diagram,
and advice for every destination. If no carriage goes straight there, it tells you how to move along the
train.

## Running it
    which-carriage TRAIN STATION [--at HH:MM] [--to DESTINATION]

TRAIN is the train's number. STATION is where you board, by its code or its full name, and `--at`
chooses a call if the train leaves there twice. `PLANS_URL` and `COMPOSITIONS_URL` say where the services
are. These commands build the program as tmp/main, and try it on the made-up train in demo/:

    stet build
    timeout 60 python3 -m http.server 8545 --bind 127.0.0.1 --directory demo 2>/dev/null &
    sleep 1
    export PLANS_URL=http://127.0.0.1:8545 COMPOSITIONS_URL=http://127.0.0.1:8545
    tmp/main 545 Gouda

It prints this. An arrow points the way that its unit will leave, and a dotted unit stays behind.

    Train 545 at Gouda, 10:24, platform 3

    Unit                <----- 4011 ----- <-------- 4240 --------
    Carriage            [ 1  ][ 2  ][ 3  ][  1  ][ 2 ][ 3  ][ 4  ]
    Platform  |=== A ====|==== B ====|=== C ====|=== D ====|=== E ====|==== F ====|

    Unit 4011 runs as far as Groningen.
    Unit 4240 runs as far as Leeuwarden.
    Trains 545 and 1745 are coupled here.
    Train 545 reverses at Utrecht Centraal.
    The train divides at Zwolle.

    To                   Time   Zone     Board
    Utrecht Centraal     10:49  B C D E  any carriage
    Amersfoort Centraal  11:04  B C D E  any carriage
    Zwolle               11:45  B C D E  any carriage
    Meppel               12:01  E        unit 4240 carriages 2, 3, 4 (short platform)
    Leeuwarden           12:46  D E      unit 4240
    Assen                12:25  B        unit 4011
    Groningen            12:42  B        unit 4011

## Just your stop
`--to` names your stop by its code or its full name. `tmp/main 545 Gouda --to Leeuwarden` prints this.

    Train 545 at Gouda, 10:24, platform 3

    For Leeuwarden 12:46, stand in zone D or E.

The answer follows that destination's row in the table.

| If the row has | The answer is like |
|-|-|
| Zones | `For Zwolle 11:45, stand in zone B, C, D or E.` |
| Zones, and `(short platform)` | `For Meppel 12:01, stand in zone E, and keep to unit 4240 carriages 2, 3, 4 (short platform).` |
| Zones with a `*` | `For Meppel 10:00, stand in zone A, but a wrong carriage stops there too, so board only unit 40.` |
| Carriages, but no zone | `For Zwolle 11:45, board any carriage.` |
| A route | The route's block, as below, headed with this destination alone |
| None of those | `For Meppel 12:01, don't board: no carriage from here goes there.` |

All of these exit 0. If several destinations match, each is answered, in the table's order. Advice
without positions is given whole. If none matches, it exits 1 and lists every destination of the table:

    which-carriage: no stop of train 545 after Assen is called "Zwolle". Its stops from there are "Groningen (GN) 12:42"

## Routes
The table only recommends carriages that go straight there. A destination that has none gets a route,
if there is one. `tmp/main 545 RTD` prints this.

    Train 545 at Rotterdam Centraal, 10:05, platform 14

    Unit          <----- 4011 ------
    Carriage      [ 1  ][ 2  ][  3  ]
    Platform  |=== A ====|=== B ====|==== C ====|=== D ====|=== E ====|==== F ====|

    Unit 4011 runs as far as Groningen.
    Trains 545 and 1745 are coupled at Gouda.
    Train 545 reverses at Utrecht Centraal.
    The train divides at Zwolle.

    To                   Time   Zone  Board
    Gouda                10:24  A B   any carriage
    Utrecht Centraal     10:49  A B   any carriage
    Amersfoort Centraal  11:04  A B   any carriage
    Zwolle               11:45  A B   any carriage
    Meppel               12:01  -     none without a move: see below
    Leeuwarden           12:46  -     none without a move: see below
    Assen                12:25  A B   any carriage
    Groningen            12:42  A B   any carriage

    For Meppel 12:01:
      Board unit 4011 carriage 3, in zone B.
      At Gouda 10:24, step out and board unit 4240 carriage 2, in zone D.

    For Leeuwarden 12:46:
      Board unit 4011 carriage 3, in zone B.
      At Gouda 10:24, step out and board unit 4240 carriage 1, in zone C.

A route begins in a carriage that you can board here, and ends in one that you can leave there. It has
two kinds of move.
- A **walk** takes you to another carriage of the same unit, between calls, as in `Before Meppel 12:01,
  walk through to carriage 2.` It never enters or passes a closed carriage. There's always time for it.
- A **step** takes you along the platform to any other carriage of the train, at a call on the way. The
  doors must open, and both carriages must be open and wholly beside the platform. A route has two steps
  at most, at different calls.

**A step assumes that you walk a metre a second** (3.6 km/h), from one carriage's middle to the other's,
and take 30 seconds more to get out and in. The train must stand for at least that long.

The route that's given has the fewest steps, then the fewest walks, then the least distance in all, then
the steps that come first in the plan, and then the lowest unit and carriage numbers in the order that it
names them. Its zones only say where a carriage's middle is, so check the numbers. Advice without
positions has no routes.

## When a unit is no good for its last stop
If the table offers no carriage of a unit for the call that its line names, the line is:

    Unit 4011 runs as far as Groningen, but don't board it for that stop.

But if the route to that call begins in the unit, it's:

    Unit 41 runs as far as B, but you must move on the way for that stop.

## When there are no positions
If the services disagree, both are read again after a second, up to three reads in all. If they still
do, or there's no usable composition, the advice has no positions, and says why. It counts as a
disagreement too if either service gave a newer revision than the plan's at an earlier read.

Without positions, a row says where the train divides on the way. If that's at several calls, it names
the first and the last, as in `ask which part goes there: the train divides at B and again at C`.

## Exit codes
| Exit code | Meaning |
|-|-|
| 0 | Advice with positions |
| 1 | No such train, it can't be boarded there, or none of its stops from there is called DESTINATION |
| 2 | A wrong argument or setting |
| 3 | No usable plan |
| 4 | Advice without positions |
| 5 | The output couldn't be written |

## What the services send
The two JSON formats are the program's own, so a real feed needs an adapter. demo/ has an example of
each answer. Both have the `train` that was asked for and a whole-number `revision`, and an unknown
train is a 404. Lengths are in centimetres, and so are positions, from the platform's start. They're
taken on trust, so metres given for centimetres aren't noticed.

An answer is unusable if it has a field that isn't listed here for that place, at any depth, and
standard error names the field. Capitals count. So an adapter must drop whatever else its feed carries.
`stands_s` and the true-or-false fields may be left out, but can't be null. An optional list may be null,
and a whole number may be written as 7.0.

`GET $PLANS_URL/plans/TRAIN` has the `calls` of that train and of all that join or leave it, with each
train's calls in order. At a call, the parts are coupled, the doors open, and then the parts are split.
A plan is unusable if no part arrives or departs under the number that was asked for.

| A call's field | Meaning |
|-|-|
| `station`, `name`, `time` | The station's code and name, and the time as HH:MM |
| `platform` | Its `name`, `length_cm` and any `zones`, in order, each with a `letter`, `from_cm` and `to_cm`. A letter is one capital, from A to Z |
| `front_cm`, `facing` | Where the train's front stops, and whether it points to the platform's `start` or `end` |
| `doors_open` | False if nobody can get on or off. True by default |
| `stands_s` | How long the train stands, in whole seconds from 0 to 86,400. It's 0 by default |
| `arrives` | The parts that come in, front to rear. Each has a `train`, and `opposite` if it faces the other way |
| `departs` | The parts that go on, front to rear. Each has a `train` unless it's left behind, a count of `units` if the train splits, and `reverses` if it leaves rear first. Left out at a terminus |

`GET $COMPOSITIONS_URL/compositions/TRAIN` has `starts`, with the `train` and `units` of each train that
begins in the plan. A unit has a `number` and `carriages`, and a carriage has a `number`, a `length_cm`,
and `closed` if passengers can't use it. Both lists go from front to rear.

## Limits
- A plan has 1,000 calls at most.
- Each departure arrives 0 to 12 hours later, both included. Times have no date, so that's counted
  forward through midnight: 23:50 to 00:10 is 20 minutes, and 10:00 to 09:59 is nearly a day. Otherwise
  standard error names the train and both calls. Different trains' calls may be listed out of time order.
- A composition has 500 carriages at most, counted over all of its trains, closed ones included.
- A unit's number is 4,294,967,295 at most.
- A station's code, a station's name and a platform's name each have 200 bytes of UTF-8 at most.

An answer beyond a limit is unusable, and standard error gives the limit that it broke. Nothing is cut
short to fit. An answer of over 16 MiB is unusable too.

If a train leaves one station twice in the same minute, `--at` can't choose between the calls, and the
advice is for the first.

## What's proved and what's tested
`stet prove` checks the proofs, and `stet test --scripts` runs the tests.

**Working out the advice is proved,** for every plan and composition that's accepted.
- **What the services said** is kept as it was read, and no two carriages have the same unit and number.
  The plan has a call for your train. Each departure under a train number leads to exactly one arrival,
  the next under that number, within 12 hours. A train only starts where no earlier call has its number.
- **Positions** only come from a plan and a composition of the same revision, whose unit counts match at
  every split. A usable answer that's newer than the plan that's used makes the run a disagreement.
- **Each part of a train** arrives with the units that it set out with, exactly reversed just when the
  plan says so. A split or a coupling loses, repeats and shuffles no carriage. The carriages stand end
  to end behind the front, and the diagram's scale keeps different positions apart and in order.
- **You board** at a call with the train, station and time that you asked for, where the doors open and
  a part goes on. If there's such a call, you're only refused when there's another at a different time.
- **The destinations** are just the calls that the plan leads on to, which include all that a carriage
  gets to. The first and the last split on the way to each are found, if it has any. A unit "runs as far
  as" the last one that it calls at with the doors open. `--to` picks just those that match, in the
  table's order, with the same carriages, zones and route as in the full advice.
- **A carriage is recommended** just if it's open, and is wholly beside the platform with the doors open
  both here and at the destination. If you stay in it, it takes you there. You're offered just those
  carriages, and a unit counts as offered just if it has one.
- **The zones** named are those that have the middle of a recommended carriage, and no part of a wrong
  one. If there are none, every zone that has such a middle is named, with a `*`.
- **You get a route** just when no carriage goes straight there and some route does. It follows the
  rules under Routes, and is the best by their order, where two walks in a row count as one. Each move
  starts where the last one ended, and the train takes you on to the next step or the destination.

The proofs don't say that a sound answer is accepted, or that the program can't panic or run out of
memory. "First", "next" and "last" go by the plan's order of calls. So calls that are out of order aren't
noticed if they're in the same minute, or if each still comes within 12 hours of the one before.

**Every run checks** that each answer is for your train, is within the limits and has no unknown field,
and that the plan has a call for that train. Each train must depart and arrive by turns and within 12
hours, and a split must give each part's size. No train, unit or carriage may be listed twice, no train
or unit may be empty, lengths must be above zero, and zones must be in order and on their platform. An
answer that fails isn't used.

**The rest is only tested.**
- The reports and their drawings are read back on generated journeys, and compared with a separate model
  railway, which couples up to four trains at a call and divides one into up to four. That covers the
  reasons and warnings, the units' lines, the splits that are named, the list in a refused `--to`, and
  each carriage's zones and arrow. Routes are compared with those of a passenger who tries every one.
- Each answer to `--to` is compared with the full advice, short platforms included. On the model
  railway, whoever does as it says can't get into a wrong carriage, and whoever waits to ask until the
  first split that a row names is still in the right train.
- The whole command is run against fake services that agree, lag, fall back and fail. That tests the
  rereads, the exit codes, what's said of a disagreement, when positions are given, and passing your
  arguments and the results from one stage to the next.
- Tests cover matching a station's code or name, reading HH:MM for every minute of the day, and reading
  the JSON, with unknown fields added to each object in turn. Sound answers are accepted right up to
  each limit, and there a refused `--to` still lists every stop, and a run takes under 10 seconds. The
  slowest that were tried take about one.
