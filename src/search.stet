// Finds the best route to every later stop, in one pass over the plan.
//
// It keeps just the best route into each carriage. That's enough, because two routes that end in
// one carriage stay in the same order when the same move is added to both.
import ./advice { opens }
import ./journey { Journey }
import ./plan { Call }
import ./platform { Spot }
import ./route { Move, Route }
import ./sweep { best_moves }
import ./train { CarriageId }

const max_steps = 2
const seconds_to_change = 30
const distance_per_second = 200  // A metre, in half centimetres.

// A call, and where the train's carriages stand at it.
pub data Halt { call: Call, spots: List<Spot> }

// The best route to each stop that no carriage goes straight to, if it has one.
pub fn routes(journey: Journey, start: Size) -> Map<Size, Route> {
  var best = best_routes(halts_of(journey), start)
  best.retain((_, route) => route.moves.size > 1)
  best
}

pub fn halts_of(journey: Journey) -> List<Halt> {
  List.filled_by(journey.stands.size, at => {
    Halt { call: journey.plan.stops[at].call, spots: journey.spots(at) }
  })
}

// The best route to each stop that has one. If a carriage goes straight there, it's just to board.
pub fn best_routes(halts: [Halt], start: Size) -> Map<Size, Route> {
  require start < halts.size

  var aboard = Map<CarriageId, Route>(), best = Map<Size, Route>()
  get_in(edit aboard, boardings(halts[start], start), halts[start].spots, start)
  for stop in start + 1..halts.size {
    halt = halts[stop]
    exits = ways_out(halt, aboard)
    if exits.filter_map(exit => exit).min_by(route => route.rank) is some(route) {
      best[stop] = route
    }

    // The exits are all found first, so no route takes two steps at one call.
    get_in(edit aboard, steps(halt, stop, exits), halt.spots, stop)
  }

  best
}

// Each of these lists has a place for each of a halt's carriages, and any route that ends in it.
fn boardings(halt: Halt, stop: Size) -> List<Route?> {
  halt.spots.map(spot => {
    if opens(spot, halt.call) {
      Route.empty().then(Move { kind: :board, stop, from: spot, to: spot })
    } else {
      none
    }
  })
}

fn ways_out(halt: Halt, aboard: Map<CarriageId, Route>) -> List<Route?> {
  halt.spots.map(spot => if opens(spot, halt.call) { aboard.get(spot.carriage.id) } else { none })
}

fn steps(halt: Halt, stop: Size, exits: [Route?]) -> List<Route?> {
  sources: List<Route?> = exits.map(
    exit => if exit is some(route) and route.rank.steps < max_steps { route } else { none }
  )
  middles = halt.spots.map(spot => spot.from + spot.to)
  reach = (halt.call.stands - seconds_to_change) * distance_per_second
  found = best_moves(:step, stop, halt.spots, sources, middles, reach)
  List.filled_by(found.size, at => if opens(halt.spots[at], halt.call) { found[at] } else { none })
}

// Records the routes that get in at a stop, and the best walk from them to each carriage.
fn get_in(edit aboard: Map<CarriageId, Route>, entries: [Route?], spots: [Spot], stop: Size) {
  keep_better(edit aboard, entries, spots)
  keep_better(edit aboard, best_moves(:walk, stop, spots, entries, corridors(spots), 0), spots)
}

fn keep_better(edit aboard: Map<CarriageId, Route>, found: [Route?], spots: [Spot]) {
  for at, spot in spots {
    route = found[at] else continue
    id = spot.carriage.id
    if not (aboard.get(id) is some(known) and known.rank <= route.rank) { aboard[id] = route }
  }
}

// Gives two carriages the same number just if there's a walk between them.
fn corridors(spots: [Spot]) -> List<Int> {
  var numbers = List<Int>()
  for at, spot in spots {
    is_joined = at > 0 and has_gangway(spots[at - 1], spot)
    numbers.push(if is_joined { numbers[at - 1] } else { at })
  }

  numbers
}

fn has_gangway(one: Spot, next: Spot) -> Bool {
  one.carriage.id.unit == next.carriage.id.unit
    and not one.carriage.is_closed
    and not next.carriage.is_closed
}
