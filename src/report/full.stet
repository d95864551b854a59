// The full advice: a diagram, what each unit does, a row for every destination, and any routes.
import unicode
import ../advice { WaitingZones }
import ../choice { by_unit }
import ../diagram
import ../journey { Journey, last_stops }
import ../row { Row, rows_for }
import ../trip
import ./directions { route_blocks }
import ./layout { lines, paragraphs }
import ./words { changes, heading, what_to_board }

pub fn with_positions(journey: Journey, train: u32, start: Size) -> Text {
  plan = journey.plan
  ends = trip.destinations(plan, start)
  spots = journey.spots(start)
  rows = rows_for(journey, start, ends)

  var cells: List<List<Text>> = [["To", "Time", "Zone", "Board"]]
  for row in rows {
    call = plan.stops[row.end].call
    cells.push([call.name, call.time, zone_letters(row.waiting), what_to_board(row)])
  }

  var legend = List<Text>()
  if rows.any(row => row.waiting.is_shared) {
    legend.push("* A wrong carriage stops in this zone too, so check the numbers as you board.")
  }

  if spots.any(spot => spot.carriage.is_closed) { legend.push("A carriage marked x is closed.") }

  paragraphs([
    lines([heading(plan.stops[start].call, train)]),
    diagram.draw(journey, start),
    lines(unit_endings(journey, start, rows) + changes(plan, start, ends)),
    unicode.format_table(cells, []),
    lines(legend),
    route_blocks(plan, rows),
  ])
}

// How far each unit goes, in the diagram's order.
fn unit_endings(journey: Journey, start: Size, rows: [Row]) -> List<Text> {
  last = last_stops(journey, rows.map(row => row.end))
  by_unit(journey.spots(start)).map((unit, _) => match last.get(unit) {
    some(at) => "Unit {unit} runs as far as {journey.plan.stops[rows[at].end].call.name}"
      + warning(unit, rows[at])
    none => "Unit {unit} takes no passengers from here."
  })
}

fn warning(unit: u32, row: Row) -> Text {
  if row.choice.offers_some_of(unit) {
    "."
  } else if row.route?.moves[0].to.carriage.id.unit == unit {
    ", but you must move on the way for that stop."
  } else {
    ", but don't board it for that stop."
  }
}

fn zone_letters(waiting: WaitingZones) -> Text {
  if waiting.zones.is_empty() { return "-" }
  waiting.zones
    .map(zone => if waiting.is_shared { "{zone.letter}*" } else { zone.letter })
    .join(" ")
}
