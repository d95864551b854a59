// Finds the best route to every later stop, in one pass over the plan.
//
// It keeps just the best route into each carriage. That's enough, because two routes that end in
// one carriage stay in the same order when the same move is added to both.
import ./advice { opens }
import ./journey { Journey }
import ./plan { Call }
import ./platform { Spot }
import ./route { Move, Route, distance }
import ./train { CarriageId }

const max_steps = 2
const seconds_to_change = 30
const distance_per_second = 200  // A metre, in half centimetres.

// A call, and where the train's carriages stand at it.
pub data Halt { call: Call, spots: List<Spot> }

// A route that ends in one of a halt's carriages, which is `at` from the front.
data Way { at: Size, spot: Spot, route: Route }

// The best route to each stop that no carriage goes straight to, if it has one.
pub fn routes(journey: Journey, start: Size) -> Map<Size, Route> {
  var best = best_routes(halts_of(journey), start)
  best.retain((_, route) => route.moves.size > 1)
  best
}

pub fn halts_of(journey: Journey) -> List<Halt> {
  List.filled_by(journey.stands.size, at => {
    Halt { call: journey.plan.stops[at].call, spots: journey.spots(at) }
  })
}

// The best route to each stop that has one. If a carriage goes straight there, it's just to board.
pub fn best_routes(halts: [Halt], start: Size) -> Map<Size, Route> {
  require start < halts.size

  var aboard = Map<CarriageId, Route>(), best = Map<Size, Route>()
  get_in(edit aboard, boardings(halts[start], start), halts[start].spots, start)
  for stop in start + 1..halts.size {
    halt = halts[stop]
    exits = ways_out(halt, aboard)
    if exits.min_by(way => way.route.rank) is some(way) { best[stop] = way.route }

    // The exits are all found first, so no route takes two steps at one call.
    get_in(edit aboard, steps(halt, stop, exits), halt.spots, stop)
  }

  best
}

fn boardings(halt: Halt, stop: Size) -> List<Way> {
  var ways = List<Way>()
  for at, spot in halt.spots {
    if not opens(spot, halt.call) { continue }
    route = Route.empty().then(Move { kind: :board, stop, from: spot, to: spot })
    ways.push(Way { at, spot, route })
  }

  ways
}

fn ways_out(halt: Halt, aboard: Map<CarriageId, Route>) -> List<Way> {
  var ways = List<Way>()
  for at, spot in halt.spots {
    if opens(spot, halt.call) and aboard.get(spot.carriage.id) is some(route) {
      ways.push(Way { at, spot, route })
    }
  }

  ways
}

// The best step into each carriage that has one.
fn steps(halt: Halt, stop: Size, exits: [Way]) -> List<Way> {
  reach = (halt.call.stands - seconds_to_change) * distance_per_second
  var ways = List<Way>()
  for at, to in halt.spots {
    if not opens(to, halt.call) { continue }
    found = best_towards(to, exits, way => {
      way.at != at and way.route.rank.steps < max_steps and distance(way.spot, to) <= reach
    }) else continue

    route = exits[found].route.then(Move { kind: :step, stop, from: exits[found].spot, to })
    ways.push(Way { at, spot: to, route })
  }

  ways
}

// Records the routes that get in at a stop, and the best walk from them to each carriage.
fn get_in(edit aboard: Map<CarriageId, Route>, entries: [Way], spots: [Spot], stop: Size) {
  for way in entries { keep_if_better(edit aboard, way.spot.carriage.id, way.route) }

  corridor = corridors(spots)
  for at, to in spots {
    found = best_towards(to, entries, way => way.at != at and corridor[way.at] == corridor[at])
      else continue
    route = entries[found].route.then(Move { kind: :walk, stop, from: entries[found].spot, to })
    keep_if_better(edit aboard, to.carriage.id, route)
  }
}

// Gives two carriages the same number just if there's a walk between them.
fn corridors(spots: [Spot]) -> List<Size> {
  var numbers = List<Size>()
  for at, spot in spots {
    is_joined = at > 0 and has_gangway(spots[at - 1], spot)
    numbers.push(if is_joined { numbers[at - 1] } else { at })
  }

  numbers
}

fn has_gangway(one: Spot, next: Spot) -> Bool {
  one.carriage.id.unit == next.carriage.id.unit
    and not one.carriage.is_closed
    and not next.carriage.is_closed
}

// Which of the allowed ways would be best after a move to this carriage. This runs for every pair
// of carriages at every stop, so it builds no route.
fn best_towards(to: Spot, ways: [Way], is_allowed: fn(Way) -> Bool) -> Size? {
  var best: Size? = none
  for at, way in ways {
    if is_allowed(way) and not (best is some(found) and is_no_worse_towards(to, ways[found], way)) {
      best = at
    }
  }

  best
}

fn is_no_worse_towards(to: Spot, one: Way, other: Way) -> Bool {
  (a, b) = (one.route.rank, other.route.rank)
  (a.steps, a.walks, a.distance + distance(one.spot, to), a.stops[..], a.carriages[..])
    <= (b.steps, b.walks, b.distance + distance(other.spot, to), b.stops[..], b.carriages[..])
}

fn keep_if_better(edit aboard: Map<CarriageId, Route>, id: CarriageId, route: Route) {
  if not (aboard.get(id) is some(known) and known.rank <= route.rank) { aboard[id] = route }
}
