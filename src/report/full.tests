import ../composition { ListedUnit }
import ../model { Railway, Script, Visit }
import ../passenger { Action, needed_actions }
import ../planner { Call }
import ../platform { Platform }
import ../samples { call, journey_of, northbound, one_hop, part, unit, whole }
import ./printed { read_paragraphs, read_table, true_changes, understood }

fn reported(calls: [Call], trains: [List<ListedUnit>], start: Size) -> Text {
  with_positions(journey_of(calls, trains), 1, start)
}

test "there's a diagram, and advice for every destination" {
  var calls = northbound()
  calls[5].platform = Platform { name: "2", length: 6000 }
  expect reported(calls, [[unit(40, 2)], [unit(50, 4)]], 2) == """
    Train 1 at Gouda, 10:00, platform 1

    Unit      <----- 40 ------ <-------------- 50 --------------
    Carriage  [  1   ][   2   ][  1   ][   2   ][  3   ][   4   ]
    Platform  |====== A =======|====== B =======|====== C =======|====== D =======|

    Unit 40 runs as far as Groningen.
    Unit 50 runs as far as Leeuwarden.
    Trains 1 and 2 are coupled here.
    Train 1 reverses at Utrecht.
    The train divides at Zwolle.

    To          Time   Zone   Board
    Utrecht     10:00  A B C  any carriage
    Zwolle      10:00  A B C  any carriage
    Leeuwarden  10:00  C      unit 50 carriages 3, 4 (short platform)
    Groningen   10:00  A      unit 40

    """
}

test "a destination with no carriage says why" {
  var calls = northbound()
  calls[3].doors_open = false
  calls[6].platform = Platform { name: "2", length: 2000 }
  expect reported(calls, [[unit(40, 2)], [unit(50, 4)]], 0).ends_with("""
    To          Time   Zone  Board
    Gouda       10:00  A     any carriage
    Utrecht     10:00  -     none: the doors stay shut there
    Zwolle      10:00  A     any carriage
    Leeuwarden  10:00  -     none: no carriage from here goes there
    Groningen   10:00  -     none: no open carriage is beside both platforms

    """)
}

test "a unit that's left behind, a closed carriage and a shared zone are pointed out" {
  var front = unit(40, 2)
  front.carriages[0].is_closed = true
  calls = [call("Zwolle", [1], [part(1, 1), part(none, 1)]), call("Meppel", [1], [])]
  expect reported(calls, [[front, unit(50, 2)]], 0).ends_with("""
    Unit 40 runs as far as Meppel.
    Unit 50 takes no passengers from here.
    The train divides here.

    To      Time   Zone  Board
    Meppel  10:00  A*    unit 40 carriage 2

    * A wrong carriage stops in this zone too, so check the numbers as you board.
    A carriage marked x is closed.

    """)
}

test "a train with a closed carriage is never told as any carriage" {
  var rear = unit(50, 3)
  rear.carriages[1].is_closed = true
  expect reported(one_hop(), [[unit(40, 2), rear]], 0)
    .contains("  unit 40; unit 50 carriages 1, 3\n")
}

test "a unit runs as far as the last stop where the doors open" {
  var calls = northbound()
  calls[6].doors_open = false
  trains: List<List<ListedUnit>> = [[unit(40, 2)], [unit(50, 4)]]
  expect reported(calls, trains, 2).contains("Unit 40 runs as far as Zwolle.")
  expect reported(calls, trains, 4).contains("Unit 40 takes no passengers from here.")
}

test "a unit is warned of if the carriages that open here aren't those that open there" {
  var calls = one_hop()
  calls[0].front = -1
  calls[1].platform = Platform { name: "2", length: 2500 }
  var only = unit(40, 3)
  expect reported(calls, [[only]], 0).contains("as far as Meppel, but you must move on the way")

  only.carriages[1].is_closed = true
  expect reported(calls, [[only]], 0).contains("as far as Meppel, but don't board it")
}

test "only the unit that a route begins in is told as needing a move" {
  var calls = one_hop()
  calls[0].platform = Platform { name: "2", length: 5000 }
  calls[1].front = -5000
  expect reported(calls, [[unit(40, 1), unit(50, 2), unit(60, 1)]], 0).contains("""
    Unit 40 runs as far as Meppel, but don't board it for that stop.
    Unit 50 runs as far as Meppel, but you must move on the way for that stop.
    Unit 60 runs as far as Meppel, but don't board it for that stop.
    """)
}

test "at a station that's called at twice, a unit's line goes by the later call" {
  var calls: List<Call> = [
    call("Zwolle", [1], [whole(1)]),
    call("Meppel", [1], [whole(1)]),
    call("Meppel", [1], []),
  ]
  missed = each(1, 2)
  calls[missed].front = 19_000
  expect reported(calls, [[unit(40, 2)]], 0).contains("don't board it") == (missed == 2)
}

test "three trains can be coupled, and divide in three" {
  calls = [
    call("Weert", [3, 1, 2], [whole(1)]),
    call("Sittard", [1], [part(1, 1), part(2, 1), part(3, 1)]),
    call("Maastricht", [1], []),
    call("Heerlen", [2], []),
    call("Aachen", [3], []),
  ]
  expect reported(calls, [[unit(40, 2)], [unit(50, 2)], [unit(60, 2)]], 0).ends_with("""
    Unit 60 runs as far as Maastricht.
    Unit 40 runs as far as Heerlen.
    Unit 50 runs as far as Aachen.
    Trains 1 and 2 and 3 are coupled here.
    The train divides at Sittard.

    To          Time   Zone   Board
    Sittard     10:00  A B C  any carriage
    Maastricht  10:00  A      unit 60
    Heerlen     10:00  B      unit 40
    Aachen      10:00  C      unit 50

    """)
}

test "a station's name can't control the terminal or add a line" {
  calls = [call("Zw\u{1b}[2J", [1], [whole(1)]), call("Me\nforged", [1], [])]
  text = reported(calls, [[unit(40, 2)]], 0)
  expect not text.contains("\u{1b}") and not text.contains("\nforged")
}

test "a name in a route can't control the terminal or add a line" {
  var calls = northbound()
  calls[2] = Call { ..calls[2], name: "Go\u{1b}[2J\nforged", dwell_seconds: 180 }
  calls[5].name = "Le\u{1b}[2J\nforged"
  text = reported(calls, [[unit(40, 2)], [unit(50, 4)]], 0)
  expect text.contains("step out") and not text.contains("\u{1b}") and not text.contains("\nforged")
}

// ## Reading a report back, on the model railway

fn expect_right_reason(words: Str, here: Visit, there: Visit, has_route: Bool) {
  arriving = here.cars.filter_map(car => there.find(car))
  right = here.right_for(there)
  if has_route {
    expect words == "none without a move: see below"
  } else if not there.doors_open {
    expect words == "none: the doors stay shut there"
  } else if arriving.is_empty() {
    expect words == "none: no carriage from here goes there"
  } else if right.is_empty() {
    expect words == "none: no open carriage is beside both platforms"
  } else {
    expect (words == "any carriage") == (right == here.cars)
    expect words.ends_with(" (short platform)")
      == arriving.any(car => car.from < 0 or car.to > there.length)
  }
}

test "every row of the table sends a passenger to the right carriages and zones" (script: Script) {
  railway = Railway(script)
  followed = railway.followed()
  for start in railway.boarding_stops() {
    (here, ahead) = (railway.visits[start], railway.ahead_of(start))
    report = with_positions(followed, 1, start)
    rows = read_table(read_paragraphs(report)[3])
    expect rows.map(row => (row[0], row[1])) == ahead.map(there => (there.name, there.time))

    routes = needed_actions(railway, start)
    for at, there in ahead {
      expect understood(rows[at][3], here) == here.right_for(there)
      expect_right_reason(rows[at][3], here, there, routes.has(there.name))

      (letters, is_shared) = here.zones_for(there)
      marked = letters.map(letter => if is_shared { letter + "*" } else { letter })
      expect rows[at][2] == if letters.is_empty() { "-" } else { marked.join(" ") }
    }

    expect report.contains("\n* A wrong carriage") == ahead.any(there => here.zones_for(there).1)
    expect report.contains("marked x is closed") == here.cars.any(car => car.is_closed)
  }
}

fn true_line(railway: Railway, action: Action) -> Text {
  (visit, car) = (railway.visits[action.visit], action.car)
  zones = visit.zones.filter(zone => zone.from <= (car.from + car.to) / 2 < zone.to)
  board =
    "unit {car.unit} carriage {car.number}" + zones.map(zone => ", in zone {zone.letter}").join("")
  match action.verb {
    :board => "  Board {board}."
    :step => "  At {visit.name} {visit.time}, step out and board {board}."
    :walk => "  Before {visit.name} {visit.time}, walk through to carriage {car.number}."
  }
}

test "the routes that are needed come last, and those that read the same share a block" (
  script: Script,
) {
  railway = Railway(if each(false, true) { script.made_awkward() } else { script })
  followed = railway.followed()
  for start in railway.boarding_stops() {
    routes = needed_actions(railway, start)
    told = railway.ahead_of(start).filter_map(there => {
      actions = try routes.get(there.name)
      ("{there.name} {there.time}", actions.map(action => true_line(railway, action)).join("\n"))
    })

    var blocks = List<Text>()
    for (_, moves) in told {
      places = told.filter(other => other.1 == moves).map(other => other.0)
      blocks.push_unique("For {places.join(", ")}:\n{moves}")
    }

    report = with_positions(followed, 1, start)
    expect read_paragraphs(report).count(block => block.starts_with("For ")) == blocks.size
    expect report.ends_with(blocks.map(block => "\n{block}\n").join(""))
  }
}

test "a unit's line warns just if the row that it names offers none of it" (script: Script) {
  railway = Railway(script)
  followed = railway.followed()
  for start in railway.boarding_stops() {
    printed = read_paragraphs(with_positions(followed, 1, start))
    rows = read_table(printed[3])
    for line in printed[2].lines() {
      (subject, some(rest)) = line.cut_text(" runs as far as ") else continue
      (name, warning) = rest.trim_suffix(".").cut_text(", but ")
      row = rows.first_where(each => each[0] == name) else panic("{name} has no row")
      offered = understood(row[3], railway.visits[start])
      expect (warning is none) == offered.any(car => subject == "Unit {car.unit}")
    }
  }
}

fn true_endings(here: Visit, ahead: [Visit], routes: Map<Text, List<Action>>) -> List<Text> {
  var sentences = List<Text>()
  for car in here.cars {
    sentences.push_unique(
      match ahead.last_where(there => there.doors_open and there.find(car) is not none) {
        some(last) if here.right_for(last).any(right => right.unit == car.unit) =>
          "Unit {car.unit} runs as far as {last.name}."
        some(last) if routes.get(last.name) is some(route) and route[0].car.unit == car.unit =>
          "Unit {car.unit} runs as far as {last.name}, but you must move on the way for that stop."
        some(last) =>
          "Unit {car.unit} runs as far as {last.name}, but don't board it for that stop."
        none => "Unit {car.unit} takes no passengers from here."
      }
    )
  }

  sentences
}

test "what's said above the table is what happens" (script: Script) {
  railway = Railway(script)
  followed = railway.followed()
  for start in railway.boarding_stops() {
    (here, ahead) = (railway.visits[start], railway.ahead_of(start))
    expect read_paragraphs(with_positions(followed, 1, start))[..3] == [
      "Train 1 at {here.name}, {here.time}, platform 1",
      diagram.draw(followed, start).trim_end(),
      (true_endings(here, ahead, needed_actions(railway, start)) + true_changes(here, ahead)).join(
        "\n"
      ),
    ]
  }
}
