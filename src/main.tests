// These tests run the real main against two fake services, on a simulated network and clock.
import json
import server/scenarios { CommandResult, Peers, peer_address, run_command }
import ./model
import ./plan { Call }
import ./platform { Platform }
import ./samples { composition_json, part, plain_call, plan_json, unit }
import ./scenes/demo { changed, demo_composition, demo_plan, demo_standing }
import ./scenes/fakes { FakeServices, ask }
import ./scenes/outcomes { advice_in, refused }

with scenarios
with Peers = FakeServices()

pub fn with_services(scene: fn()) {
  variables: [Str] = [
    "PLANS_URL={peer_address("planner")}",
    "COMPOSITIONS_URL={peer_address("depot")}",
  ]
  scenarios.run(main, autostart: false, settings: variables, scene)
}

test "a wrong command line exits with 2" {
  with_services(() => {
    expect run_command(each("", "1", "../1 Gouda", "1 Gouda --at noon")).exit_code == 2
  })
}

test "it says which setting is missing" {
  scenarios.run(main, autostart: false, () => {
    expect run_command("1 Gouda") == refused(2, "PLANS_URL isn't set")
  })
}

// ## Routes

const rotterdam_without_routes = """
  Train 545 at Rotterdam Centraal, 10:05, platform 14

  Unit          <----- 4011 ------
  Carriage      [ 1  ][ 2  ][  3  ]
  Platform  |=== A ====|=== B ====|==== C ====|=== D ====|=== E ====|==== F ====|

  Unit 4011 runs as far as Groningen.
  Trains 545 and 1745 are coupled at Gouda.
  Train 545 reverses at Utrecht Centraal.
  The train divides at Zwolle.

  To                   Time   Zone  Board
  Gouda                10:24  A B   any carriage
  Utrecht Centraal     10:49  A B   any carriage
  Amersfoort Centraal  11:04  A B   any carriage
  Zwolle               11:45  A B   any carriage
  Meppel               12:01  -     none: no carriage from here goes there
  Leeuwarden           12:46  -     none: no carriage from here goes there
  Assen                12:25  A B   any carriage
  Groningen            12:42  A B   any carriage

  """

const to_leeuwarden = """
  For Leeuwarden 12:46:
    Board unit 4011 carriage 3, in zone B.
    At Gouda 10:24, step out and board unit 4240 carriage 1, in zone C.

  """

fn rotterdam_with(blocks: [Str]) -> CommandResult {
  above = rotterdam_without_routes.replace(
    "none: no carriage from here goes there",
    "none without a move: see below",
  )
  CommandResult { exit_code: 0, stdout: above + blocks.map(block => "\n{block}").join("") }
}

test "from Rotterdam, the demo has me step into the other unit at Gouda" {
  to_meppel = """
    For Meppel 12:01:
      Board unit 4011 carriage 3, in zone B.
      At Gouda 10:24, step out and board unit 4240 carriage 2, in zone D.

    """
  with_services(() => {
    expect ask("545 RTD", each(demo_plan(), demo_standing(86_400, 300)))
      == rotterdam_with([to_meppel, to_leeuwarden])
  })
}

test "destinations with the same route share a block" {
  to_both = changed(to_leeuwarden, "For ", "For Meppel 12:01, ")
  with_services(() => {
    expect ask("545 RTD", changed(demo_plan(), `"length_cm": 9000`, `"length_cm": 30000`))
      == rotterdam_with([to_both])
  })
}

test "if there's only time for the shortest step, I walk the rest, and with less there's no route" {
  to_meppel = """
    For Meppel 12:01:
      Board unit 4011 carriage 3, in zone B.
      At Gouda 10:24, step out and board unit 4240 carriage 1, in zone C.
      Before Meppel 12:01, walk through to carriage 2.

    """
  with_services(() => {
    expect ask("545 RTD", demo_standing(57, none)) == rotterdam_with([to_meppel, to_leeuwarden])
    expect ask("545 RTD", demo_standing(56, none))
      == CommandResult { exit_code: 0, stdout: rotterdam_without_routes }
  })
}

test "a later step is chosen if it saves a walk" {
  to_meppel = """
    For Meppel 12:01:
      Board unit 4011 carriage 3, in zone B.
      At Zwolle 11:45, step out and board unit 4240 carriage 2, in zone C.

    """
  with_services(() => {
    expect ask("545 RTD", demo_standing(57, 300)) == rotterdam_with([to_meppel, to_leeuwarden])
  })
}

// Of unit 41, only carriages 1 and 2 are beside the platform at A, and only 3 and 4 at B.
fn from_a_to_b(between: [Call], is_second_closed: Bool) -> Text {
  var only = unit(41, 4)
  only.carriages[1].is_closed = is_second_closed
  last = Call { ..plain_call("B", "10:20", 5000), front: -5000, departs: [] }
  planned = plan_json([plain_call("A", "10:00", 5000)] + between + [last])
  advice_in(ask("1 A", planned, composition_json([[only]])))
}

const must_move = "\nUnit 41 runs as far as B, but you must move on the way for that stop.\n"

const walk_to_b = """
  B   10:20  -     none without a move: see below

  For B 10:20:
    Board unit 41 carriage 2.
    Before B 10:20, walk through to carriage 3.

  """

fn has_no_route_to_b(printed: Str) -> Bool {
  printed.contains("\nUnit 41 runs as far as B, but don't board it for that stop.\n")
    and printed.ends_with("""
      B   10:20  -     none: no open carriage is beside both platforms

      A carriage marked x is closed.

      """)
}

test "I'm told to walk through my unit, unless a closed carriage is in the way" {
  with_services(() => {
    printed = from_a_to_b([], is_second_closed: false)
    expect printed.contains(must_move) and printed.ends_with(walk_to_b)
    expect has_no_route_to_b(from_a_to_b([], is_second_closed: true))
  })
}

test "I'm told to step round a closed carriage, if the doors are open for long enough" {
  halt = Call { ..plain_call("M", "10:10", 10_000), stands: 80 }
  with_services(() => {
    printed = from_a_to_b([halt], is_second_closed: true)
    expect printed.contains(must_move) and printed.ends_with("""
      A carriage marked x is closed.

      For B 10:20:
        Board unit 41 carriage 1.
        At M 10:10, step out and board unit 41 carriage 3.

      """)
    expect has_no_route_to_b(from_a_to_b([Call { ..halt, stands: 79 }], true))
    expect has_no_route_to_b(from_a_to_b([Call { ..halt, doors_open: false }], true))
    expect from_a_to_b([halt], is_second_closed: false).ends_with(walk_to_b)
  })
}

test "a stop that's two steps away has a route, and one that's three away has none" {
  calls = List.filled_by(5, at => {
    base = Call { ..plain_call("ABCDE"[at..at + 1], "10:{at}0", 10_000), stands: 120 }
    (front, rear) = (plan.Arrival { train: u32(at) }, plan.Arrival { train: u32(at + 1) })
    match at {
      0 => base
      4 => Call { ..base, arrives: [front], departs: [] }
      else => Call { ..base, arrives: [front, rear], departs: [part(none, 1), part(rear.train, 1)] }
    }
  })

  composed = composition_json([[unit(41, 1)], [unit(42, 1)], [unit(43, 1)], [unit(44, 1)]])
  with_services(() => {
    expect advice_in(ask("1 A", plan_json(calls), composed)).ends_with("""
      B   10:10  -     any carriage
      C   10:20  -     none without a move: see below
      D   10:30  -     none without a move: see below
      E   10:40  -     none: no carriage from here goes there

      For C 10:20:
        Board unit 41 carriage 1.
        At B 10:10, step out and board unit 42 carriage 1.

      For D 10:30:
        Board unit 41 carriage 1.
        At B 10:10, step out and board unit 42 carriage 1.
        At C 10:20, step out and board unit 43 carriage 1.

      """)
  })
}

// ## One destination

fn at_gouda(answer: Str) -> CommandResult {
  CommandResult { exit_code: 0, stdout: "Train 545 at Gouda, 10:24, platform 3\n\n{answer}\n" }
}

fn at_rotterdam(answer: Str) -> CommandResult {
  heading = "Train 545 at Rotterdam Centraal, 10:05, platform 14"
  CommandResult { exit_code: 0, stdout: "{heading}\n\n{answer}\n" }
}

test "I'm told where to stand for the stop that I name" {
  with_services(() => {
    expect ask("545 Gouda --to Leeuwarden" + each("", " --at 10:24"))
      == at_gouda("For Leeuwarden 12:46, stand in zone D or E.")
    expect ask("545 Gouda --to gn") == at_gouda("For Groningen 12:42, stand in zone B.")
    expect ask("545 Gouda --to Zwolle") == at_gouda("For Zwolle 11:45, stand in zone B, C, D or E.")
  })
}

test "if my stop's platform is short, I'm told which carriages to keep to" {
  with_services(() => {
    expect ask("545 Gouda --to " + each("Meppel", "MP")) == at_gouda(
      "For Meppel 12:01, stand in zone E, and keep to unit 4240 carriages 2, 3, 4 (short platform)."
    )
  })
}

test "on a platform with no zones, I'm told what to board for my stop" {
  var listing = json.decode<plan.Listing>(demo_plan())
  listing.calls[2].platform.zones = []
  planned = json.encode(listing)
  with_services(() => {
    expect ask("545 Gouda --to Meppel", planned)
      == at_gouda("For Meppel 12:01, board unit 4240 carriages 2, 3, 4 (short platform).")
    expect ask("545 Gouda --to Zwolle", planned)
      == at_gouda("For Zwolle 11:45, board any carriage.")
  })
}

test "a route to my stop is headed with that stop alone" {
  planned = changed(demo_plan(), `"length_cm": 9000`, `"length_cm": 30000`)
  with_services(() => {
    expect ask("545 RTD --to Leeuwarden", planned) == at_rotterdam(to_leeuwarden.trim_end())
  })
}

test "with no carriage and no route to my stop, I'm told not to board, and why" {
  with_services(() => {
    expect ask("545 RTD --to Leeuwarden", demo_standing(56, none))
      == at_rotterdam("For Leeuwarden 12:46, don't board: no carriage from here goes there.")
  })
}

fn no_stop(after: Str, spelling: Str, stops: Str) -> CommandResult {
  refused(
    1,
    "no stop of train 545 after {after} is called \"{spelling}\". "
      + "Its stops from there are \"{stops}\"",
  )
}

const after_gouda = "Utrecht Centraal (UT) 10:49, Amersfoort Centraal (AMF) 11:04, "
  + "Zwolle (ZL) 11:45, Meppel (MP) 12:01, Leeuwarden (LW) 12:46, Assen (ASN) 12:25, "
  + "Groningen (GN) 12:42"

test "if no stop has the name that I give, I'm shown the stops from where I board" {
  with_services(() => {
    expect ask("545 gd --to Utrecht") == no_stop("Gouda", "Utrecht", after_gouda)
    expect ask("545 ASN --to Zwolle") == no_stop("Assen", "Zwolle", "Groningen (GN) 12:42")
  })
}

test "a stop that isn't ahead is refused in my own spelling, on the plan alone" {
  stop = each("Paris", "RTD", "Gouda", "pARIS", "Den Haag Centraal", "Liège", "x".repeat(2000))
  composed: Text? = each(demo_composition(), none)
  with_services(() => {
    expect ask("545 Gouda --to '{stop}'", composed: composed) == no_stop("Gouda", stop, after_gouda)
  })
}

test "on any journey, part of a stop's name gets me every row of the table, in order" (
  script: model.Script,
  has_composition: Bool,
) {
  railway = model.Railway(script)
  planned = plan_json(railway.calls)
  composed: Text? = if has_composition { composition_json(railway.starts) } else { none }
  with_services(() => {
    for start in railway.boarding_stops().filter(at => railway.visits[at].arrived.has(1)) {
      rows = railway.ahead_of(start).map(there => "{there.name} (ST) {there.time}")
      expect ask("1 'station {start}' --to Station", planned, composed) == refused(
        1,
        "no stop of train 1 after Station {start} is called \"Station\". "
          + "Its stops from there are \"{rows.join(", ")}\"",
      )
    }
  })
}

test "a name in the list of stops can't control the terminal or add a line" {
  planned = demo_plan().replace("Gouda", `Go\u001b[2J\nforged`).replace("Assen", `As\u001b\nforged`)
  with_services(() => {
    expect ask("545 GD --to Paris", planned) == no_stop(
      "Go\u{fffd}[2J\u{fffd}forged",
      "Paris",
      after_gouda.replace("Assen", "As\u{fffd}\u{fffd}forged"),
    )
  })
}

test "my spelling of a stop can't control the terminal or add a line" {
  with_services(() => {
    run = ask("545 Gouda --to 'Pa\u{1b}[2J\nforged'")
    expect run.exit_code == 1 and run.stderr.lines().size == 1 and not run.stderr.contains("\u{1b}")
  })
}

test "where I board is checked before where I'm going" {
  question = each("9 Gouda", "545 Breda", "545 Groningen", "545 Gouda --at 11:00")
  with_services(() => {
    plain = ask(question)
    expect plain.exit_code == 1 and ask(question + " --to Paris") == plain
  })
}

test "--to needs a destination" {
  with_services(() => { expect ask("545 Gouda --to").exit_code == 2 })
}

test "each call at the station that I name is answered" {
  zones: List<platform.Zone> = samples.long_platform().zones[..2]
  base = Call {
    ..plain_call("A", "10:00", 10_000),
    platform: Platform { name: "1", length: 10_000, zones },
  }

  calls: List<Call> = [
    base,
    Call { ..base, station: "B", name: "B", time: "10:10", doors_open: false },
    Call { ..base, station: "C", name: "C", time: "10:20" },
    Call { ..base, station: "B", name: "B", time: "10:30", departs: [] },
  ]
  with_services(() => {
    expect ask("1 A --to B", plan_json(calls), composition_json([[unit(41, 4)]])) == CommandResult {
      exit_code: 0,
      stdout: """
        Train 1 at A, 10:00, platform 1

        For B 10:10, don't board: the doors stay shut there.

        For B 10:30, stand in zone A or B.

        """,
    }
  })
}
