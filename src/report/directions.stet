// Routes, put into words.
import ../plan { Plan }
import ../planner { Call }
import ../route { Move, Route }
import ../row { Row }
import ./layout { lines, paragraphs }
import ./words { name_and_time }

// A block for each route that these rows have. Destinations whose directions read the same share
// one.
pub fn route_blocks(plan: Plan, rows: [Row]) -> Text {
  var blocks = Map<Text, List<Text>>()
  for row in rows {
    route = row.route else continue
    text = lines(directions(route, plan, row.end))
    blocks.get_or_insert(text, []).push(name_and_time(plan.stops[row.end].call))
  }

  paragraphs(blocks.map((text, places) => lines(["For {places.join(", ")}:"]) + text))
}

// There's a line for each move.
fn directions(route: Route, plan: Plan, end: Size) -> List<Text> {
  var sentences = List<Text>()
  for at, move in route.moves {
    call = plan.stops[move.stop].call
    sentences.push(match move.kind {
      :board => "  Board {whereabouts(move, call)}."
      :step => "  At {name_and_time(call)}, step out and board {whereabouts(move, call)}."
      :walk => {
        next = plan.stops[route.moves.get(at + 1)?.stop else end].call
        "  Before {name_and_time(next)}, walk through to carriage {move.to.carriage.id.number}."
      }
    })
  }

  sentences
}

fn whereabouts(move: Move, call: Call) -> Text {
  carriage = "unit {move.to.carriage.id.unit} carriage {move.to.carriage.id.number}"
  match call.platform.zones.first_where(zone => move.to.is_centred_in(zone)) {
    some(zone) => "{carriage}, in zone {zone.letter}"
    none => carriage
  }
}
