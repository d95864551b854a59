// Destinations that I can only get to by moving along the train.
import server/scenarios { CommandResult, Peers }
import ../main { with_services }
import ../planner { Call }
import ../samples { composition_json, part, plain_call, plan_json, unit }
import ./demo { changed, demo_plan, demo_with_dwell }
import ./fakes { FakeServices, ask }
import ./outcomes { advice_in }

with scenarios
with Peers = FakeServices()

// ## On the demo

const rotterdam_without_routes = """
  Train 545 at Rotterdam Centraal, 10:05, platform 14

  Unit          <----- 4011 ------
  Carriage      [ 1  ][ 2  ][  3  ]
  Platform  |=== A ====|=== B ====|==== C ====|=== D ====|=== E ====|==== F ====|

  Unit 4011 runs as far as Groningen.
  Trains 545 and 1745 are coupled at Gouda.
  Train 545 reverses at Utrecht Centraal.
  The train divides at Zwolle.

  To                   Time   Zone  Board
  Gouda                10:24  A B   any carriage
  Utrecht Centraal     10:49  A B   any carriage
  Amersfoort Centraal  11:04  A B   any carriage
  Zwolle               11:45  A B   any carriage
  Meppel               12:01  -     none: no carriage from here goes there
  Leeuwarden           12:46  -     none: no carriage from here goes there
  Assen                12:25  A B   any carriage
  Groningen            12:42  A B   any carriage

  """

const to_leeuwarden = """
  For Leeuwarden 12:46:
    Board unit 4011 carriage 3, in zone B.
    At Gouda 10:24, step out and board unit 4240 carriage 1, in zone C.

  """

fn rotterdam_with(blocks: [Str]) -> CommandResult {
  above = rotterdam_without_routes.replace(
    "none: no carriage from here goes there",
    "none without a move: see below",
  )
  CommandResult { exit_code: 0, stdout: above + blocks.map(block => "\n{block}").join("") }
}

test "from Rotterdam, the demo has me step into the other unit at Gouda" {
  to_meppel = """
    For Meppel 12:01:
      Board unit 4011 carriage 3, in zone B.
      At Gouda 10:24, step out and board unit 4240 carriage 2, in zone D.

    """
  with_services(() => {
    expect ask("545 RTD", each(demo_plan(), demo_with_dwell(86_400, 300)))
      == rotterdam_with([to_meppel, to_leeuwarden])
  })
}

test "destinations with the same route share a block" {
  to_both = changed(to_leeuwarden, "For ", "For Meppel 12:01, ")
  with_services(() => {
    expect ask("545 RTD", changed(demo_plan(), `"length_cm": 9000`, `"length_cm": 30000`))
      == rotterdam_with([to_both])
  })
}

test "if there's only time for the shortest step, I walk the rest, and with less there's no route" {
  to_meppel = """
    For Meppel 12:01:
      Board unit 4011 carriage 3, in zone B.
      At Gouda 10:24, step out and board unit 4240 carriage 1, in zone C.
      Before Meppel 12:01, walk through to carriage 2.

    """
  with_services(() => {
    expect ask("545 RTD", demo_with_dwell(57, none)) == rotterdam_with([to_meppel, to_leeuwarden])
    expect ask("545 RTD", demo_with_dwell(56, none))
      == CommandResult { exit_code: 0, stdout: rotterdam_without_routes }
  })
}

test "a later step is chosen if it saves a walk" {
  to_meppel = """
    For Meppel 12:01:
      Board unit 4011 carriage 3, in zone B.
      At Zwolle 11:45, step out and board unit 4240 carriage 2, in zone C.

    """
  with_services(() => {
    expect ask("545 RTD", demo_with_dwell(57, 300)) == rotterdam_with([to_meppel, to_leeuwarden])
  })
}

// ## On trains of their own

// Of unit 41, only carriages 1 and 2 are beside the platform at A, and only 3 and 4 at B.
fn from_a_to_b(between: [Call], is_second_closed: Bool) -> Text {
  var only = unit(41, 4)
  only.carriages[1].is_closed = is_second_closed
  last = Call { ..plain_call("B", "10:20", 5000), front: -5000, departs: [] }
  planned = plan_json([plain_call("A", "10:00", 5000)] + between + [last])
  advice_in(ask("1 A", planned, composition_json([[only]])))
}

const must_move = "\nUnit 41 runs as far as B, but you must move on the way for that stop.\n"

const walk_to_b = """
  B   10:20  -     none without a move: see below

  For B 10:20:
    Board unit 41 carriage 2.
    Before B 10:20, walk through to carriage 3.

  """

fn has_no_route_to_b(printed: Str) -> Bool {
  printed.contains("\nUnit 41 runs as far as B, but don't board it for that stop.\n")
    and printed.ends_with("""
      B   10:20  -     none: no open carriage is beside both platforms

      A carriage marked x is closed.

      """)
}

test "I'm told to walk through my unit, unless a closed carriage is in the way" {
  with_services(() => {
    printed = from_a_to_b([], is_second_closed: false)
    expect printed.contains(must_move) and printed.ends_with(walk_to_b)
    expect has_no_route_to_b(from_a_to_b([], is_second_closed: true))
  })
}

test "I'm told to step round a closed carriage, if the doors are open for long enough" {
  halt = Call { ..plain_call("M", "10:10", 10_000), dwell_seconds: 80 }
  with_services(() => {
    printed = from_a_to_b([halt], is_second_closed: true)
    expect printed.contains(must_move) and printed.ends_with("""
      A carriage marked x is closed.

      For B 10:20:
        Board unit 41 carriage 1.
        At M 10:10, step out and board unit 41 carriage 3.

      """)
    expect has_no_route_to_b(from_a_to_b([Call { ..halt, dwell_seconds: 79 }], true))
    expect has_no_route_to_b(from_a_to_b([Call { ..halt, doors_open: false }], true))
    expect from_a_to_b([halt], is_second_closed: false).ends_with(walk_to_b)
  })
}

test "a stop that's two steps away has a route, and one that's three away has none" {
  calls = List.filled_by(5, at => {
    base = Call { ..plain_call("ABCDE"[at..at + 1], "10:{at}0", 10_000), dwell_seconds: 120 }
    (front, rear) = (planner.Arrival { train: u32(at) }, planner.Arrival { train: u32(at + 1) })
    match at {
      0 => base
      4 => Call { ..base, arrives: [front], departs: [] }
      else => Call { ..base, arrives: [front, rear], departs: [part(none, 1), part(rear.train, 1)] }
    }
  })

  composed = composition_json([[unit(41, 1)], [unit(42, 1)], [unit(43, 1)], [unit(44, 1)]])
  with_services(() => {
    expect advice_in(ask("1 A", plan_json(calls), composed)).ends_with("""
      B   10:10  -     any carriage
      C   10:20  -     none without a move: see below
      D   10:30  -     none without a move: see below
      E   10:40  -     none: no carriage from here goes there

      For C 10:20:
        Board unit 41 carriage 1.
        At B 10:10, step out and board unit 42 carriage 1.

      For D 10:30:
        Board unit 41 carriage 1.
        At B 10:10, step out and board unit 42 carriage 1.
        At C 10:20, step out and board unit 43 carriage 1.

      """)
  })
}

// ## With --to

fn at_rotterdam(answer: Str) -> CommandResult {
  heading = "Train 545 at Rotterdam Centraal, 10:05, platform 14"
  CommandResult { exit_code: 0, stdout: "{heading}\n\n{answer}\n" }
}

test "a route to my stop is headed with that stop alone" {
  planned = changed(demo_plan(), `"length_cm": 9000`, `"length_cm": 30000`)
  with_services(() => {
    expect ask("545 RTD --to Leeuwarden", planned) == at_rotterdam(to_leeuwarden.trim_end())
  })
}

test "with no carriage and no route to my stop, I'm told not to board, and why" {
  with_services(() => {
    expect ask("545 RTD --to Leeuwarden", demo_with_dwell(56, none))
      == at_rotterdam("For Leeuwarden 12:46, don't board: no carriage from here goes there.")
  })
}

test "a walk names the step or the stop that it comes before" {
  calls: List<Call> = [
    plain_call("A", "10:00", 2500),
    Call { ..plain_call("M", "10:10", 5000), front: -2500, dwell_seconds: 55 },
    Call { ..plain_call("B", "10:20", 2500), front: -7500, departs: [] },
  ]
  composed = composition_json([[unit(41, 2), unit(42, 2)]])
  with_services(() => {
    expect advice_in(ask("1 A --to B", plan_json(calls), composed)) == """
      Train 1 at A, 10:00, platform 1

      For B 10:20:
        Board unit 41 carriage 1.
        Before M 10:10, walk through to carriage 2.
        At M 10:10, step out and board unit 42 carriage 1.
        Before B 10:20, walk through to carriage 2.

      """
  })
}
