// A route, put into words.
import ./plan { Call, Plan }
import ./route { Move, Route }

// There's a line for each move.
pub fn directions(route: Route, plan: Plan, end: Size) -> List<Text> {
  var sentences = List<Text>()
  for at, move in route.moves {
    call = plan.stops[move.stop].call
    sentences.push(match move.kind {
      :board => "  Board {whereabouts(move, call)}."
      :step => "  At {name_and_time(call)}, step out and board {whereabouts(move, call)}."
      :walk => {
        next = plan.stops[route.moves.get(at + 1)?.stop else end].call
        "  Before {name_and_time(next)}, walk through to carriage {move.to.carriage.id.number}."
      }
    })
  }

  sentences
}

pub fn name_and_time(call: Call) -> Text { "{call.name} {call.time}" }

fn whereabouts(move: Move, call: Call) -> Text {
  carriage = "unit {move.to.carriage.id.unit} carriage {move.to.carriage.id.number}"
  match call.platform.zones.first_where(zone => move.to.is_centred_in(zone)) {
    some(zone) => "{carriage}, in zone {zone.letter}"
    none => carriage
  }
}
