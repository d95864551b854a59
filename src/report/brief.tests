import ../composition { ListedUnit }
import ../model { Parked, Railway, Script }
import ../planner { Call }
import ../samples { call, journey_of, northbound, part, unit }
import ../trip
import ./full { with_positions }
import ./printed { read_paragraphs, read_table, understood }

fn briefly(calls: [Call], trains: [List<ListedUnit>], start: Size, ends: [Size]) -> Text {
  in_brief(journey_of(calls, trains), 1, start, ends)
}

test "in brief, each destination that's asked for has a sentence" {
  var calls = northbound()
  calls[3].doors_open = false
  expect briefly(calls, [[unit(40, 2)], [unit(50, 4)]], 2, [3, 4, 5, 6]) == """
    Train 1 at Gouda, 10:00, platform 1

    For Utrecht 10:00, don't board: the doors stay shut there.

    For Zwolle 10:00, stand in zone A, B or C.

    For Leeuwarden 10:00, stand in zone B or C.

    For Groningen 10:00, stand in zone A.

    """
}

test "in brief, a shared zone comes with a warning and the carriages to board" {
  calls = [
    call("Zwolle", [1], [part(1, 1), part(2, 1)]),
    call("Meppel", [1], []),
    call("Kampen", [2], []),
  ]
  expect briefly(calls, [[unit(40, 1), unit(50, 3)]], 0, [1]) == """
    Train 1 at Zwolle, 10:00, platform 1

    For Meppel 10:00, stand in zone A, but a wrong carriage stops there too, so board only unit 40.

    """
}

test "in brief, a name can't control the terminal or add a line" {
  var calls = northbound()
  calls[2].dwell_seconds = 180
  for edit each in calls { each.name += "\u{1b}[2J\nforged" }
  text = briefly(calls, [[unit(40, 2)], [unit(50, 4)]], 0, [5, 6])
  expect text.contains("step out") and text.contains("stand in zone A.")
  expect not text.contains("\u{1b}") and not text.contains("\nforged")
}

// ## Reading it back, on the model railway

// What `--to` should say, going only by the printed row and the printed blocks.
fn true_answer(row: [Text], printed: [Text]) -> Text {
  (place, zones, words) = ("{row[0]} {row[1]}", row[2], row[3])
  if words == "none without a move: see below" {
    block = printed.first_where(
      each => each.starts_with("For ") and each.lines()[0].contains(place)
    ) else panic("{place} has no block")
    return "For {place}:\n{block.lines()[1..].join("\n")}"
  }

  if words.strip_prefix("none: ") is some(reason) { return "For {place}, don't board: {reason}." }
  if zones == "-" { return "For {place}, board {words}." }

  letters = zones.replace("*", "")
  (others, last) = letters.cut_last(' ')
  named = if last is some(letter) { "{others.replace(" ", ", ")} or {letter}" } else { letters }
  if not zones.contains("*") {
    keep_to = if words.ends_with("(short platform)") { ", and keep to {words}" } else { "" }
    return "For {place}, stand in zone {named}{keep_to}."
  }

  "For {place}, stand in zone {named}, but a wrong carriage stops there too, so board only {words}."
}

test "in brief, a destination is told just what the full advice says of it" (script: Script) {
  railway = Railway(if each(false, true) { script.made_awkward() } else { script })
  followed = railway.followed()
  for start in railway.boarding_stops() {
    printed = read_paragraphs(with_positions(followed, 1, start))
    answers = read_table(printed[3]).map(row => true_answer(row, printed))
    ends = trip.destinations(followed.plan, start)
    for at, end in ends {
      expect in_brief(followed, 1, start, [end]) == "{printed[0]}\n\n{answers[at]}\n"
    }

    expect read_paragraphs(in_brief(followed, 1, start, ends)) == [printed[0]] + answers
  }
}

test "whoever does just what the brief answer says can't get into a wrong carriage" (
  script: Script,
) {
  railway = Railway(script)
  followed = railway.followed()
  for start in railway.boarding_stops() {
    here = railway.visits[start]
    for end in trip.destinations(followed.plan, start) {
      told = in_brief(followed, 1, start, [end]).lines()[2].trim_suffix(".")
      might_board: List<Parked> = if told.cut_text(" so board only ").1 is some(words) {
        understood(words, here)
      } else if told.cut_text(", board ").1 is some(words) {
        understood(words, here)
      } else if told.cut_text(", stand in zone ").1 is some(rest) {
        letters = rest.cut_text(", and keep to ").0
        zones = here.zones.filter(zone => letters.contains(zone.letter))
        here.cars.filter(car => zones.any(zone => car.from < zone.to and zone.from < car.to))
      } else {
        []
      }

      right = here.right_for(railway.visits[end])
      expect might_board.all(car => right.has(car))
      expect might_board.is_empty() == right.is_empty()
    }
  }
}

test "the brief answer warns of a short platform just when the table's row does" (script: Script) {
  railway = Railway(if each(false, true) { script.made_awkward() } else { script })
  followed = railway.followed()
  for start in railway.boarding_stops() {
    rows = read_table(read_paragraphs(with_positions(followed, 1, start))[3])
    for at, end in trip.destinations(followed.plan, start) {
      told = in_brief(followed, 1, start, [end])
      expect told.contains("(short platform)") == rows[at][3].contains("(short platform)")

      // The warning comes with just the carriages that can be left there.
      if told.strip_suffix(" (short platform).\n") is some(sentence) {
        here = railway.visits[start]
        words = sentence[sentence.find_bytes("unit ") else panic("no unit is named")..]
        expect understood(words, here) == here.right_for(railway.visits[end])
      }
    }
  }
}
