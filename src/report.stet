// The text that a passenger reads.
import printf
import unicode
import ./advice { Obstacle, Standing }
import ./choice { Pick, by_unit }
import ./diagram
import ./directions { directions, name_and_time }
import ./journey { Disagreement, Journey, last_stops }
import ./plan { Call, Plan }
import ./row { Row, rows_for }
import ./trip { Splits }

pub fn with_positions(journey: Journey, train: u32, start: Size) -> Text {
  plan = journey.plan
  ends = trip.destinations(plan, start)
  spots = journey.spots(start)
  rows = rows_for(journey, start, ends)

  var cells: List<List<Text>> = [["To", "Time", "Zone", "Board"]]
  for row in rows {
    call = plan.stops[row.end].call
    cells.push([call.name, call.time, zone_letters(row.standing), what_to_board(row)])
  }

  var legend = List<Text>()
  if rows.any(row => row.standing.is_shared) {
    legend.push("* A wrong carriage stops in this zone too, so check the numbers as you board.")
  }

  if spots.any(spot => spot.carriage.is_closed) { legend.push("A carriage marked x is closed.") }

  paragraphs([
    lines([heading(plan.stops[start].call, train)]),
    diagram.draw(journey, start),
    lines(unit_endings(journey, start, rows) + changes(plan, start, ends)),
    unicode.format_table(cells, []),
    lines(legend),
    route_blocks(plan, rows),
  ])
}

// The answers for these destinations alone.
pub fn in_brief(journey: Journey, train: u32, start: Size, ends: [Size]) -> Text {
  answers = rows_for(journey, start, ends).map(row => lines(answer(row, journey.plan)))
  paragraphs([lines([heading(journey.plan.stops[start].call, train)])] + answers)
}

fn answer(row: Row, plan: Plan) -> List<Text> {
  opening = "For {name_and_time(plan.stops[row.end].call)}"
  if row.route is some(route) { return ["{opening}:"] + directions(route, plan, row.end) }

  instruction = if row.choice is :no_carriage {
    "don't board: {why_no_carriage(row.obstacle)}"
  } else if row.standing.zones.is_empty() {
    "board {what_to_board(row)}"
  } else if row.standing.is_shared {
    // The zone alone could send the passenger into a wrong carriage.
    "stand in {zone_words(row.standing)}, but a wrong carriage stops there too, "
      + "so board only {what_to_board(row)}"
  } else if warns_of_short_platform(row) {
    // The zone is safe to board from, but a seat further along the unit may not be.
    "stand in {zone_words(row.standing)}, and keep to {what_to_board(row)}"
  } else {
    "stand in {zone_words(row.standing)}"
  }

  ["{opening}, {instruction}."]
}

// This is never given the units, and names no carriage, zone or end of the train. With no
// disagreement, it's because there was no composition to be had.
pub fn without_positions(plan: Plan, train: u32, start: Size, disagreement: Disagreement?) -> Text {
  ends = trip.destinations(plan, start)
  splits = trip.splits_ahead(plan, start)

  var rows: List<List<Text>> = [["To", "Time", "Advice"]]
  for end in ends {
    call = plan.stops[end].call
    hint = if not call.doors_open {
      "the doors stay shut there"
    } else if splits.get(end) is some(found) {
      "ask which part goes there: the train divides {where_it_divides(plan, found)}"
    } else {
      "the train doesn't divide on the way"
    }

    rows.push([call.name, call.time, hint])
  }

  paragraphs([
    lines([heading(plan.stops[start].call, train)]),
    lines(apology(disagreement)),
    lines(changes(plan, start, ends)),
    unicode.format_table(rows, []),
  ])
}

fn where_it_divides(plan: Plan, splits: Splits) -> Text {
  (first, last) = (plan.stops[splits.first].call.name, plan.stops[splits.last].call.name)
  if splits.first == splits.last { "at {first}" } else { "at {first} and again at {last}" }
}

fn apology(disagreement: Disagreement?) -> List<Text> {
  caution = "Check the signs or ask staff, and ask too whether your platform is short."
  found = disagreement else return [
    "No positions are given, because the train's composition isn't available.",
    caution,
  ]

  detail = match found {
    :revisions(planned, composed) =>
      "The plan is at revision {planned}, and the composition at {composed}."
    :superseded(planned, newest) =>
      "The plan is at revision {planned}, and a service has already been at {newest}."
    :no_units(train) => "The composition has no units for train {train}."
    :unplanned(train) =>
      "The composition has units for train {train}, which the plan doesn't start."
    :wrong_count(station) => "They have different numbers of units at {station}."
  }

  [
    "No positions are given, because the plan and the composition disagree.",
    detail,
    "The stops below may be out of date.",
    caution,
  ]
}

fn paragraphs(texts: [Text]) -> Text { texts.filter(text => not text.is_empty()).join("\n") }

// The names in these come from another server, and mustn't be able to control the terminal.
fn lines(sentences: [Text]) -> Text {
  sentences.map(sentence => printf.replace_control_chars(sentence) + "\n").join("")
}

fn heading(call: Call, train: u32) -> Text {
  "Train {train} at {call.name}, {call.time}, platform {call.platform.name}"
}

// How far each unit goes, in the diagram's order.
fn unit_endings(journey: Journey, start: Size, rows: [Row]) -> List<Text> {
  last = last_stops(journey, rows.map(row => row.end))
  by_unit(journey.spots(start)).map((unit, _) => match last.get(unit) {
    some(at) => "Unit {unit} runs as far as {journey.plan.stops[rows[at].end].call.name}"
      + warning(unit, rows[at])
    none => "Unit {unit} takes no passengers from here."
  })
}

fn warning(unit: u32, row: Row) -> Text {
  if row.choice.offers_some_of(unit) {
    "."
  } else if row.route?.moves[0].to.carriage.id.unit == unit {
    ", but you must move on the way for that stop."
  } else {
    ", but don't board it for that stop."
  }
}

// What happens to the train here and further on.
fn changes(plan: Plan, start: Size, ends: [Size]) -> List<Text> {
  var sentences = List<Text>()
  for stop in [start] + ends {
    call = plan.stops[stop].call
    place = if stop == start { "here" } else { "at {call.name}" }
    if call.arrives.size > 1 {
      trains = call.arrives.map(part => part.train).sorted().map(train => "{train}")
      sentences.push("Trains {trains.join(" and ")} are coupled {place}.")
    }

    if call.departs.size > 1 { sentences.push("The train divides {place}.") }
    for train in call.departs
        .filter(part => part.reverses)
        .filter_map(part => part.train)
        .sorted() {
      sentences.push("Train {train} reverses {place}.")
    }
  }

  sentences
}

// Destinations whose directions read the same share a block.
fn route_blocks(plan: Plan, rows: [Row]) -> Text {
  var blocks = Map<Text, List<Text>>()
  for row in rows {
    route = row.route else continue
    text = lines(directions(route, plan, row.end))
    blocks.get_or_insert(text, []).push(name_and_time(plan.stops[row.end].call))
  }

  paragraphs(blocks.map((text, places) => lines(["For {places.join(", ")}:"]) + text))
}

fn zone_letters(standing: Standing) -> Text {
  if standing.zones.is_empty() { return "-" }
  standing.zones
    .map(zone => if standing.is_shared { "{zone.letter}*" } else { zone.letter })
    .join(" ")
}

fn zone_words(standing: Standing) -> Text {
  require not standing.zones.is_empty()

  letters: List<Text> = standing.zones.map(zone => zone.letter)
  last = letters.size - 1
  if last == 0 { return "zone {letters[0]}" }
  "zone {letters[..last].join(", ")} or {letters[last]}"
}

fn what_to_board(row: Row) -> Text {
  match row.choice {
    :no_carriage if row.route is not none => "none without a move: see below"
    :no_carriage => "none: {why_no_carriage(row.obstacle)}"
    :any_carriage => "any carriage"
    :only(picks) => picks.map(pick => pick_words(pick)).join("; ")
      + if warns_of_short_platform(row) { " (short platform)" } else { "" }
  }
}

fn warns_of_short_platform(row: Row) -> Bool {
  row.choice is :only(_) and row.obstacle is some(:short_platform)
}

fn why_no_carriage(obstacle: Obstacle?) -> Str {
  match obstacle {
    some(:doors_shut) => "the doors stay shut there"
    some(:out_of_reach) => "no carriage from here goes there"
    some(:short_platform) | none => "no open carriage is beside both platforms"
  }
}

fn pick_words(pick: Pick) -> Text {
  numbers = pick.numbers else return "unit {pick.unit}"
  noun = if numbers.size == 1 { "carriage" } else { "carriages" }
  "unit {pick.unit} {noun} {numbers.map(number => "{number}").join(", ")}"
}
