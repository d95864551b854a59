// Answers that can't be used, at the first read. rereads.tests has those at a later one.
import server/scenarios { Behavior, Peers, checkpoint, run_command, set_peer, set_peer_behavior }
import ../main { with_services }
import ../planner { Call }
import ../samples { composition_json, northbound, plain_call, plan_json, unit }
import ./demo {
  changed, demo_composition, demo_out_of_order, demo_plan, demo_with_sizes, with_field,
}
import ./fakes { FakeServices, ask, northbound_composition, northbound_plan }
import ./outcomes { advice_in, lacks_composition, lacks_plan, lacks_positions, refused }

with scenarios
with Peers = FakeServices()

test "a planner that keeps failing is tried three times" {
  with_services(() => {
    set_peer("planner", :status(each(500, 503)))
    since = checkpoint()
    run = run_command("1 Gouda")
    expect run.exit_code == 3 and run.stdout == "" and run.stderr.contains("can't get the plan")
    expect since.outgoing_calls("GET /plans").size == 3
  })
}

test "a plan that's damaged, impossible or for another train isn't used" {
  cut_short = plan_json(northbound()[..6])
  other = plan_json(northbound(), train: 2)
  with_services(() => {
    set_peer_behavior("planner", Behavior {
      body: each("<html>", northbound_plan(7)[..99], cut_short, other),
    })

    run = run_command("1 Gouda")
    expect run.exit_code == 3 and run.stdout == ""
  })
}

test "a plan without my train isn't used" {
  empty = plan_json([], train: 545)
  (planned, composed) =
    (changed(demo_plan(), "545", "99"), changed(demo_composition(), "545", "99"))
  with_services(() => {
    expect lacks_plan(ask("545 Gouda", empty), "has no call for train 545")
    expect lacks_plan(ask("99 Gouda", planned, composed), "has no call for train 99")
  })
}

test "without a usable composition, the advice has no positions" {
  good = northbound_composition(7)
  with_services(() => {
    set_peer_behavior(
      "depot",
      each(
        Behavior { response: :status(404) },
        Behavior { response: :status(503) },
        Behavior { delay: 1h },
        Behavior { body: good.replace("2500", "0") },
        Behavior { body: good.replace("507", "407") },
        Behavior { body: good.replace(`"train":1,"revision"`, `"train":2,"revision"`) },
      ),
    )
    run = run_command("1 Gouda")
    expect lacks_positions(run) and run.stderr.contains("can't get the composition")
  })
}

// ## Fields

test "a plan with a misspelt field isn't used" {
  with_services(() => {
    expect lacks_plan(ask("545 Gouda", changed(demo_plan(), "reverses", "reverse")), `reverse"`)
  })
}

test "a plan with an unknown field at any depth isn't used" {
  beside = each(
    `"revision"`,
    `"station": "UT"`,
    `"name": "8"`,
    `"letter": "C"`,
    `"train": 1745}], "departs"`,
    `"reverses"`,
  )
  with_services(() => {
    expect lacks_plan(
      ask("545 Gouda", with_field(demo_plan(), `"colour": "blue"`, beside)),
      "colour",
    )
  })
}

test "a composition with an unknown field at any depth isn't used" {
  beside = each(`"number": 1,`, `"revision"`, `"units"`, `"number": 4011`)
  composed = with_field(demo_composition(), `"Closed": true`, beside)
  with_services(() => {
    expect lacks_composition(ask("545 Gouda", composed: composed), "Closed")
  })
}

test "a plan isn't used if a train stands for anything but 0 to 86,400 whole seconds" {
  planned = changed(demo_plan(), `"stands_s": 180`, `"stands_s": ` + each("-1", "86401", "57.5"))
  with_services(() => { expect lacks_plan(ask("545 Gouda", planned), "stands_s") })
}

test "a plan isn't used if a zone's letter isn't a capital" {
  (head, some(den_haag)) = demo_plan().cut_text("GVC") else panic("the demo calls at Den Haag")
  planned = "{head}GVC" + changed(den_haag, `"letter": "A"`, `"letter": "a"`)
  with_services(() => {
    expect lacks_plan(ask("545 Gouda", planned), "capital letter")
  })
}

test "a field that's true or false can't be null" {
  reverses = changed(demo_plan(), `"reverses": true`, `"reverses": null`)
  doors_open = with_field(demo_plan(), `"doors_open": null`, `"station": "GD"`)
  closed = with_field(demo_composition(), `"closed": null`, `"number": 1,`)
  with_services(() => {
    expect lacks_plan(ask("545 Gouda", reverses), "reverses")
    expect lacks_plan(ask("545 Gouda", doors_open), "doors_open")
    expect lacks_composition(ask("545 Gouda", composed: closed), "closed")
  })
}

// ## Limits

test "a unit's number may be 4,294,967,295, and no more" {
  with_services(() => {
    highest = ask("545 Gouda", composed: changed(demo_composition(), "4011", "4294967295"))
    expect advice_in(highest).contains("Unit 4294967295 runs as far as Groningen.\n")
    beyond = ask("545 Gouda", composed: changed(demo_composition(), "4011", "4294967296"))
    expect lacks_composition(beyond, "4294967295")
  })
}

test "a composition may have 500 carriages in all, and a closed one counts" {
  one_closed = with_field(demo_with_sizes(250, 251), `"closed": true`, `"number": 4,`)
  with_services(() => {
    expect ask("545 Gouda", composed: demo_with_sizes(250, 250)).exit_code == 0
    expect lacks_composition(ask("545 Gouda", composed: one_closed), "500 carriages")
  })
}

test "a station's name may have 200 bytes, and is printed whole" {
  name = "é".repeat(100)
  with_services(() => {
    run = ask("545 Gouda", changed(demo_plan(), "Assen", name))
    expect run.exit_code == 0 and run.stdout.contains("\n{name}  12:25  B ")
    expect lacks_plan(ask("545 Gouda", changed(demo_plan(), "Assen", name + "e")), "200 bytes")
  })
}

// ## Times

test "a plan whose calls are out of order isn't used, wherever I board" {
  with_services(() => {
    expect ask(each("545 AMF --to Groningen", "545 ZL"), demo_out_of_order()) == refused(
      3,
      "can't get the plan: train 545 leaves Amersfoort Centraal at 11:04 and reaches "
        + "Utrecht Centraal at 10:49, which isn't within the next 12 hours",
    )

    // The demo lists Den Haag 10:03 after Rotterdam 10:05, but those are different trains' calls.
    expect ask("545 ZL").exit_code == 0
  })
}

// The times go into the JSON as text, so that they needn't be valid.
fn a_to_b(departure: Str, arrival: Str) -> Text {
  planned = plan_json([
    plain_call("A", "01:01", 5000),
    Call { ..plain_call("B", "02:02", 5000), departs: [] },
  ])
  changed(changed(planned, "02:02", arrival), "01:01", departure)
}

test "a departure must arrive 0 to 12 hours later, counting forward through midnight" {
  size = each(1, 2)
  cases: List<(Text, Text, u8)> = [
    ("23:50", "00:10", 0),
    ("10:00", "10:00", 0),
    ("10:00", "22:00", 0),
    ("23:59", "11:59", 0),
    ("10:00", "22:01", 3),
    ("23:59", "12:00", 3),
    ("10:00", "09:59", 3),
  ]
  with_services(() => {
    for (departure, arrival, exit_code) in cases {
      run = ask("1 A", a_to_b(departure, arrival), composition_json([[unit(41, size)]]))
      expect run.exit_code == exit_code and run.stdout.is_empty() == (exit_code == 3)
    }
  })
}

test "a plan isn't used if a time isn't HH:MM on the 24-hour clock" {
  planned = each(a_to_b("10:00", "24:00"), a_to_b("9:45", "10:00"))
  with_services(() => {
    run = ask("1 A", planned, composition_json([[unit(41, 1)]]))
    expect lacks_plan(run, "must be a time such as 09:45")
  })
}
