// The answers to --to. routes.tests has those that are a route.
import json
import server/scenarios { CommandResult, Peers }
import ../composition { ListedUnit }
import ../main { with_services }
import ../model
import ../planner { Call }
import ../platform { Platform, Zone }
import ../samples { composition_json, plain_call, plan_json, unit }
import ./demo { changed, demo_composition, demo_plan }
import ./fakes { FakeServices, ask }
import ./outcomes { advice_in, refused }

with scenarios
with Peers = FakeServices()

fn at_gouda(answer: Str) -> CommandResult {
  CommandResult { exit_code: 0, stdout: "Train 545 at Gouda, 10:24, platform 3\n\n{answer}\n" }
}

test "I'm told where to stand for the stop that I name" {
  with_services(() => {
    expect ask("545 Gouda --to Leeuwarden" + each("", " --at 10:24"))
      == at_gouda("For Leeuwarden 12:46, stand in zone D or E.")
    expect ask("545 Gouda --to gn") == at_gouda("For Groningen 12:42, stand in zone B.")
    expect ask("545 Gouda --to Zwolle") == at_gouda("For Zwolle 11:45, stand in zone B, C, D or E.")
  })
}

test "if my stop's platform is short, I'm told which carriages to keep to" {
  with_services(() => {
    expect ask("545 Gouda --to " + each("Meppel", "MP")) == at_gouda(
      "For Meppel 12:01, stand in zone E, and keep to unit 4240 carriages 2, 3, 4 (short platform)."
    )
  })
}

test "on a platform with no zones, I'm told what to board for my stop" {
  var listing = json.decode<planner.Listing>(demo_plan())
  listing.calls[2].platform.zones = []
  planned = json.encode(listing)
  with_services(() => {
    expect ask("545 Gouda --to Meppel", planned)
      == at_gouda("For Meppel 12:01, board unit 4240 carriages 2, 3, 4 (short platform).")
    expect ask("545 Gouda --to Zwolle", planned)
      == at_gouda("For Zwolle 11:45, board any carriage.")
  })
}

test "zones that are null count as none" {
  var listing = json.decode<planner.Listing>(demo_plan())
  listing.calls[2].platform.zones = []
  planned = changed(json.encode(listing), `"zones":[]`, `"zones":null`)
  with_services(() => {
    expect ask("545 Gouda --to gn", planned) == at_gouda("For Groningen 12:42, board unit 4011.")
  })
}

// Zone A is the start of A's platform, and zone B is the rest.
fn answer_from_a(meet: u32, length: u32, length_at_b: u32, only: ListedUnit) -> Text {
  var here = plain_call("A", "10:00", length)
  here.platform.zones = [
    Zone { letter: "A", from: 0, to: meet },
    Zone { letter: "B", from: meet, to: length },
  ]
  planned = plan_json([here, Call { ..plain_call("B", "10:10", length_at_b), departs: [] }])
  advice_in(ask("1 A --to B", planned, composition_json([[only]]))).lines()[2]
}

test "a shared zone and a short platform are both warned of" {
  with_services(() => {
    expect answer_from_a(meet: 5000, length: 10_000, length_at_b: 2500, only: unit(41, 4))
      == "For B 10:10, stand in zone A, but a wrong carriage stops there too, "
        + "so board only unit 41 carriage 1 (short platform)."
  })
}

test "a carriage whose middle is just where two zones meet is in the second" {
  (meet, carriage_length, letter) =
    each((1250, 2499, "A"), (1250, 2500, "B"), (1250, 2501, "B"), (1251, 2501, "A"))
  var only = unit(41, 1)
  only.carriages[0].length = u32(carriage_length)
  with_services(() => {
    expect answer_from_a(u32(meet), length: 5000, length_at_b: 5000, only: only)
      == "For B 10:10, stand in zone {letter}."
  })
}

test "each call at the station that I name is answered" {
  zones: List<Zone> = samples.long_platform().zones[..2]
  base = Call {
    ..plain_call("A", "10:00", 10_000),
    platform: Platform { name: "1", length: 10_000, zones },
  }

  calls: List<Call> = [
    base,
    Call { ..base, station: "B", name: "B", time: "10:10", doors_open: false },
    Call { ..base, station: "C", name: "C", time: "10:20" },
    Call { ..base, station: "B", name: "B", time: "10:30", departs: [] },
  ]
  with_services(() => {
    expect ask("1 A --to B", plan_json(calls), composition_json([[unit(41, 4)]])) == CommandResult {
      exit_code: 0,
      stdout: """
        Train 1 at A, 10:00, platform 1

        For B 10:10, don't board: the doors stay shut there.

        For B 10:30, stand in zone A or B.

        """,
    }
  })
}

// ## A stop that isn't found

fn no_stop(after: Str, spelling: Str, stops: Str) -> CommandResult {
  refused(
    1,
    "no stop of train 545 after {after} is called \"{spelling}\". "
      + "Its stops from there are \"{stops}\"",
  )
}

const after_gouda = "Utrecht Centraal (UT) 10:49, Amersfoort Centraal (AMF) 11:04, "
  + "Zwolle (ZL) 11:45, Meppel (MP) 12:01, Leeuwarden (LW) 12:46, Assen (ASN) 12:25, "
  + "Groningen (GN) 12:42"

test "if no stop has the name that I give, I'm shown the stops from where I board" {
  with_services(() => {
    expect ask("545 gd --to Utrecht") == no_stop("Gouda", "Utrecht", after_gouda)
    expect ask("545 ASN --to Zwolle") == no_stop("Assen", "Zwolle", "Groningen (GN) 12:42")
  })
}

test "a stop that isn't ahead is refused in my own spelling, on the plan alone" {
  stop = each("Paris", "RTD", "Gouda", "pARIS", "Den Haag Centraal", "Liège", "x".repeat(2000))
  composed: Text? = each(demo_composition(), none)
  with_services(() => {
    expect ask("545 Gouda --to '{stop}'", composed: composed) == no_stop("Gouda", stop, after_gouda)
  })
}

test "on any journey, part of a stop's name gets me every row of the table, in order" (
  script: model.Script,
  has_composition: Bool,
) {
  railway = model.Railway(script)
  planned = plan_json(railway.calls)
  composed: Text? = if has_composition { composition_json(railway.starts) } else { none }
  with_services(() => {
    for start in railway.boarding_stops().filter(at => railway.visits[at].arrived.has(1)) {
      rows = railway.ahead_of(start).map(there => "{there.name} (ST) {there.time}")
      expect ask("1 'station {start}' --to Station", planned, composed) == refused(
        1,
        "no stop of train 1 after Station {start} is called \"Station\". "
          + "Its stops from there are \"{rows.join(", ")}\"",
      )
    }
  })
}

test "a name in the list of stops can't control the terminal or add a line" {
  planned = demo_plan().replace("Gouda", `Go\u001b[2J\nforged`).replace("Assen", `As\u001b\nforged`)
  with_services(() => {
    expect ask("545 GD --to Paris", planned) == no_stop(
      "Go\u{fffd}[2J\u{fffd}forged",
      "Paris",
      after_gouda.replace("Assen", "As\u{fffd}\u{fffd}forged"),
    )
  })
}

test "my spelling of a stop can't control the terminal or add a line" {
  with_services(() => {
    run = ask("545 Gouda --to 'Pa\u{1b}[2J\nforged'")
    expect run.exit_code == 1 and run.stderr.lines().size == 1 and not run.stderr.contains("\u{1b}")
    expect run == no_stop("Gouda", `Pa\x1b[2J\x0aforged`, after_gouda)
  })
}

test "where I board is checked before where I'm going" {
  question = each("9 Gouda", "545 Breda", "545 Groningen", "545 Gouda --at 11:00")
  with_services(() => {
    plain = ask(question)
    expect plain.exit_code == 1 and ask(question + " --to Paris") == plain
  })
}
