// The answer to `--to`: a sentence or a route for each destination that's asked for.
import ../advice { WaitingZones }
import ../journey { Journey }
import ../plan { Plan }
import ../row { Row, rows_for }
import ./directions { route_blocks }
import ./layout { lines, paragraphs }
import ./words { heading, name_and_time, warns_of_short_platform, what_to_board, why_no_carriage }

pub fn in_brief(journey: Journey, train: u32, start: Size, ends: [Size]) -> Text {
  answers = rows_for(journey, start, ends).map(row => answer(row, journey.plan))
  paragraphs([lines([heading(journey.plan.stops[start].call, train)])] + answers)
}

fn answer(row: Row, plan: Plan) -> Text {
  if row.route is not none { return route_blocks(plan, [row]) }

  instruction = if row.choice is :no_carriage {
    "don't board: {why_no_carriage(row.obstacle)}"
  } else if row.waiting.zones.is_empty() {
    "board {what_to_board(row)}"
  } else if row.waiting.is_shared {
    // The zone alone could send the passenger into a wrong carriage.
    "stand in {zone_words(row.waiting)}, but a wrong carriage stops there too, "
      + "so board only {what_to_board(row)}"
  } else if warns_of_short_platform(row) {
    // The zone is safe to board from, but a seat further along the unit may not be.
    "stand in {zone_words(row.waiting)}, and keep to {what_to_board(row)}"
  } else {
    "stand in {zone_words(row.waiting)}"
  }

  lines(["For {name_and_time(plan.stops[row.end].call)}, {instruction}."])
}

fn zone_words(waiting: WaitingZones) -> Text {
  require not waiting.zones.is_empty()

  letters: List<Text> = waiting.zones.map(zone => zone.letter)
  last = letters.size - 1
  if last == 0 { return "zone {letters[0]}" }
  "zone {letters[..last].join(", ")} or {letters[last]}"
}
