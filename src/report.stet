// The text that a passenger reads.
import unicode
import ./advice { Standing }
import ./choice { by_unit }
import ./diagram
import ./journey { Journey, last_stops }
import ./plan { Plan }
import ./report/directions { route_blocks }
import ./report/layout { lines, paragraphs }
import ./report/words {
  changes, heading, name_and_time, warns_of_short_platform, what_to_board, why_no_carriage,
}
import ./row { Row, rows_for }
import ./trip

pub fn with_positions(journey: Journey, train: u32, start: Size) -> Text {
  plan = journey.plan
  ends = trip.destinations(plan, start)
  spots = journey.spots(start)
  rows = rows_for(journey, start, ends)

  var cells: List<List<Text>> = [["To", "Time", "Zone", "Board"]]
  for row in rows {
    call = plan.stops[row.end].call
    cells.push([call.name, call.time, zone_letters(row.standing), what_to_board(row)])
  }

  var legend = List<Text>()
  if rows.any(row => row.standing.is_shared) {
    legend.push("* A wrong carriage stops in this zone too, so check the numbers as you board.")
  }

  if spots.any(spot => spot.carriage.is_closed) { legend.push("A carriage marked x is closed.") }

  paragraphs([
    lines([heading(plan.stops[start].call, train)]),
    diagram.draw(journey, start),
    lines(unit_endings(journey, start, rows) + changes(plan, start, ends)),
    unicode.format_table(cells, []),
    lines(legend),
    route_blocks(plan, rows),
  ])
}

// The answers for these destinations alone.
pub fn in_brief(journey: Journey, train: u32, start: Size, ends: [Size]) -> Text {
  answers = rows_for(journey, start, ends).map(row => answer(row, journey.plan))
  paragraphs([lines([heading(journey.plan.stops[start].call, train)])] + answers)
}

fn answer(row: Row, plan: Plan) -> Text {
  if row.route is not none { return route_blocks(plan, [row]) }

  instruction = if row.choice is :no_carriage {
    "don't board: {why_no_carriage(row.obstacle)}"
  } else if row.standing.zones.is_empty() {
    "board {what_to_board(row)}"
  } else if row.standing.is_shared {
    // The zone alone could send the passenger into a wrong carriage.
    "stand in {zone_words(row.standing)}, but a wrong carriage stops there too, "
      + "so board only {what_to_board(row)}"
  } else if warns_of_short_platform(row) {
    // The zone is safe to board from, but a seat further along the unit may not be.
    "stand in {zone_words(row.standing)}, and keep to {what_to_board(row)}"
  } else {
    "stand in {zone_words(row.standing)}"
  }

  lines(["For {name_and_time(plan.stops[row.end].call)}, {instruction}."])
}

// How far each unit goes, in the diagram's order.
fn unit_endings(journey: Journey, start: Size, rows: [Row]) -> List<Text> {
  last = last_stops(journey, rows.map(row => row.end))
  by_unit(journey.spots(start)).map((unit, _) => match last.get(unit) {
    some(at) => "Unit {unit} runs as far as {journey.plan.stops[rows[at].end].call.name}"
      + warning(unit, rows[at])
    none => "Unit {unit} takes no passengers from here."
  })
}

fn warning(unit: u32, row: Row) -> Text {
  if row.choice.offers_some_of(unit) {
    "."
  } else if row.route?.moves[0].to.carriage.id.unit == unit {
    ", but you must move on the way for that stop."
  } else {
    ", but don't board it for that stop."
  }
}

fn zone_letters(standing: Standing) -> Text {
  if standing.zones.is_empty() { return "-" }
  standing.zones
    .map(zone => if standing.is_shared { "{zone.letter}*" } else { zone.letter })
    .join(" ")
}

fn zone_words(standing: Standing) -> Text {
  require not standing.zones.is_empty()

  letters: List<Text> = standing.zones.map(zone => zone.letter)
  last = letters.size - 1
  if last == 0 { return "zone {letters[0]}" }
  "zone {letters[..last].join(", ")} or {letters[last]}"
}
