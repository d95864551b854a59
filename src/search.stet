// Finds the best route to every later stop, in one pass over the plan.
//
// It keeps just the best route into each carriage. That's enough, because two routes that end in
// one carriage stay in the same order when the same move is added to both.
import ./advice { lets_through, opens }
import ./journey { Journey }
import ./platform { Spot }
import ./route { Move, Route, count_of, is_no_worse, middle }
import ./route_rules {
  Halt, can_follow, can_walk, goes_straight, is_allowed, is_carried_along, is_route,
}
import ./sweep { are_in_order, best_moves, is_as_good, is_made, is_matched }
import ./train { CarriageId }

part proofs/search

const max_steps = 2
const seconds_to_change = 30
const distance_per_second = 200  // A metre, in half centimetres.

// The best route to each stop that no carriage goes straight to, if it has one.
pub fn routes(journey: Journey, start: Size) -> Map<Size, Route> {
  spec halts = halts_of(journey)
  claim every end: Size {
    if goes_straight(halts, start, end) {
      not result.has(end)
    } else {
      is_best_route(result.get(end), halts, start, end)
    }
  }

  // Whoever follows a route is never taken off on another line, or left behind.
  claim every end, found in result { is_carried_along(found.moves, journey, end) }

  all_halts = halts_of(journey)
  var best = best_routes(all_halts, start)
  prove every end: Size {
    goes_straight(all_halts, start, end) == (best.get(end) is some(found) and found.moves.size == 1)
  } by {
    straight_is_best(best.get(end), all_halts, start, end)
  }

  prove every end, found in best { is_carried_along(found.moves, journey, end) } by {
    rides_are_carried(found.moves, journey, all_halts, start, end)
  }

  best.retain((_, found) => found.moves.size > 1)
  best
}

pub fn halts_of(journey: Journey) -> List<Halt> {
  claim result.size == journey.formations.size
  claim every at, halt in result {
    halt.call == journey.plan.stops[at].call and halt.spots == journey.spots(at)
  }

  claim every halt in result { are_in_order(halt.spots) }
  claim are_halts_of(result, journey)

  List.filled_by(journey.formations.size, at => {
    Halt { call: journey.plan.stops[at].call, spots: journey.spots(at) }
  })
}

// The best route to each stop that has one. If a carriage goes straight there, it's just to board.
pub fn best_routes(halts: [Halt], start: Size) -> Map<Size, Route> {
  require start < halts.size
  proved require every halt in halts { are_in_order(halt.spots) }
  claim every end: Size { is_best_route(result.get(end), halts, start, end) }

  var aboard = Map<CarriageId, Route>(), best = Map<Size, Route>()
  get_in(edit aboard, boardings(halts, start), halts, start, start)
  for stop in start + 1..halts.size {
    // `aboard` has the best of all the routes whose last move is before this stop.
    invariant is_best_aboard(aboard, halts, start, stop)
    invariant every end: Size {
      if end < stop { is_best_route(best.get(end), halts, start, end) } else { not best.has(end) }
    }

    exits = ways_out(aboard, halts, start, stop)
    if best_exit(exits, halts, start, stop) is some(found) { best[stop] = found }

    // The exits are all found first, so no route takes two steps at one call.
    get_in(edit aboard, steps(exits, halts, start, stop), halts, start, stop)
  }

  best
}

// It's a route, and no route is better. It's none just if there's no route.
pub spec fn is_best_route(found: Route?, halts: [Halt], start: Int, end: Int) -> Bool {
  (if found is some(best) { is_route(best.moves, halts, start, end) }) and every moves: List<Move> {
    if is_route(moves, halts, start, end) { found is some(best) and is_no_worse(best.moves, moves) }
  }
}

// ## The work at one stop
//
// Each `[Route?]` from here on has a place for each of the halt's carriages, with the best route of
// its kind that ends in that carriage, if there's one.
//
// The code doesn't read `_start`, `_halts` or `_stop`. They're passed so that a function's claim
// can say which routes its answer is the best of: those from that start, over those halts, to that
// stop.

// The routes that just board here.
fn boardings(halts: [Halt], stop: Size) -> List<Route?> {
  proved require stop < halts.size
  claim are_best_entries(result, halts, stop, stop)

  halt = halts[stop]
  halt.spots.map(spot => {
    if opens(spot, halt.call) {
      Route.empty().then(Move { kind: :board, stop, from: spot, to: spot })
    } else {
      none
    }
  })
}

// The routes that can get off here.
fn ways_out(
  aboard: Map<CarriageId, Route>,
  halts: [Halt],
  _start: Size,
  stop: Size,
) -> List<Route?> {
  proved require stop < halts.size and is_best_aboard(aboard, halts, _start, stop)
  claim are_best_exits(result, halts, _start, stop)

  halt = halts[stop]
  halt.spots.map(spot => if opens(spot, halt.call) { aboard.get(spot.carriage.id) } else { none })
}

fn best_exit(exits: [Route?], _halts: [Halt], _start: Size, _stop: Size) -> Route? {
  proved require are_best_exits(exits, _halts, _start, _stop)
  claim is_best_route(result, _halts, _start, _stop)

  var best: Route? = none
  for at, exit in exits {
    invariant best is none or any earlier in 0..at { exits[earlier] == best }

    best = sweep.better(best, exit)
  }

  best
}

// The routes that get off here, and step into another carriage.
fn steps(exits: [Route?], halts: [Halt], _start: Size, stop: Size) -> List<Route?> {
  proved require _start < stop
    and are_best_exits(exits, halts, _start, stop)
    and are_in_order(halts[stop].spots)
  claim are_best_entries(result, halts, _start, stop)

  halt = halts[stop]
  sources: List<Route?> = exits.map(
    exit => if exit is some(found) and found.rank.steps < max_steps { found } else { none }
  )

  // For a step, a mark is where a carriage's middle is, and the reach is how far there's time to
  // walk. Both are in half centimetres. The reach is negative if there's no time to get out and in.
  middles = halt.spots.map(spot => spot.from + spot.to)
  reach = (halt.call.dwell_seconds - seconds_to_change) * distance_per_second
  stepped = best_moves(:step, stop, halt.spots, sources, marks: middles, reach: reach)
  prove every to, spot in halt.spots {
    is_best(
      if lets_through(spot, halt.call) { stepped[to] } else { none },
      :entered(spot: spot, stop: stop),
      halts,
      _start,
    )
  } by {
    steps_are_best(stepped[to], to, exits, sources, middles, reach, halts, _start, stop)
  }

  List.filled_by(stepped.size, at => if opens(halt.spots[at], halt.call) {
    stepped[at]
  } else {
    none
  })
}

// The routes that get in here, and then walk to another carriage.
fn walks(entries: [Route?], halts: [Halt], _start: Size, stop: Size) -> List<Route?> {
  proved require are_best_entries(entries, halts, _start, stop) and are_in_order(halts[stop].spots)
  claim are_best_walks(result, halts, _start, stop)

  spots = halts[stop].spots

  // For a walk, a mark is a corridor's number, and no distance. A walk may be of any length but
  // can't leave its corridor, so a reach of 0 allows just the carriages with the same number.
  marks = corridors(spots)
  walked = best_moves(:walk, stop, spots, entries, marks, reach: 0)
  prove every to, spot in spots {
    is_best(walked[to], :walked(spot: spot, stop: stop), halts, _start)
  } by {
    walks_are_best(walked[to], to, entries, marks, halts, _start, stop)
  }

  walked
}

// Records the routes that get in at a stop, and the best walk from them to each carriage.
fn get_in(
  edit aboard: Map<CarriageId, Route>,
  entries: [Route?],
  halts: [Halt],
  start: Size,
  stop: Size,
) {
  proved require are_best_entries(entries, halts, start, stop) and are_in_order(halts[stop].spots)
  proved require is_best_aboard(aboard, halts, start, stop)
  claim is_best_aboard(aboard, halts, start, stop + 1)

  spec before = aboard
  walked = walks(entries, halts, start, stop)
  keep_better(edit aboard, entries, halts[stop].spots)
  spec between = aboard
  keep_better(edit aboard, walked, halts[stop].spots)
  prove every id: CarriageId {
    is_best(aboard.get(id), :aboard(id: id, stop: stop + 1), halts, start)
  } by {
    stays_best(
      id,
      before.get(id),
      between.get(id),
      aboard.get(id),
      entries,
      walked,
      halts,
      start,
      stop,
    )
  }
}

fn keep_better(edit aboard: Map<CarriageId, Route>, found: [Route?], spots: [Spot]) {
  proved require found.size == spots.size
  claim every id: CarriageId {
    is_kept(id, (old aboard).get(id), aboard.get(id), found, spots, spots.size)
  }

  for at, spot in spots {
    invariant every id: CarriageId {
      is_kept(id, (old aboard).get(id), aboard.get(id), found, spots, at)
    }

    offered = found[at] else continue
    id = spot.carriage.id
    if aboard.get(id) is some(known) {
      proof route.ranks_agree(known, offered)
      proof route.ranks_agree(offered, known)
      if known.rank <= offered.rank { continue }
    }

    aboard[id] = offered
  }
}

// Gives two carriages the same number just if there's a walk between them.
fn corridors(spots: [Spot]) -> List<Int> {
  proved require are_in_order(spots)
  claim sweep.is_monotonic(result) and are_corridors(result, spots)

  var numbers = List<Int>()
  for at, spot in spots {
    invariant numbers.size == at and every done in 0..at { numbers[done] <= done }
    invariant every last in 0..at {
      every first in 0..last {
        numbers[first] <= numbers[last]
          and (numbers[first] == numbers[last]) == is_corridor(spots, first, last)
      }
    }

    is_joined = at > 0 and has_gangway(spots[at - 1], spot)
    numbers.push(if is_joined { numbers[at - 1] } else { at })
  }

  numbers
}

fn has_gangway(one: Spot, next: Spot) -> Bool {
  one.carriage.id.unit == next.carriage.id.unit
    and not one.carriage.is_closed
    and not next.carriage.is_closed
}
