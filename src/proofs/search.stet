// Why keeping the best route into each carriage is enough to find the best route to each stop.
part of search

// What a route may have got as far as. `aboard` is to be in a carriage on the way to a stop.
spec type Goal =
  | aboard(id: CarriageId, stop: Int)
  | entered(spot: Spot, stop: Int)
  | walked(spot: Spot, stop: Int)

spec fn meets(moves: [Move], goal: Goal, halts: [Halt], start: Int) -> Bool {
  can_follow(moves, halts, start) and {
    last = moves[moves.size - 1]
    match goal {
      :aboard(id, stop) => last.to.carriage.id == id and last.stop < stop
      :entered(spot, stop) => last.to == spot and last.stop == stop and last.kind is not :walk
      :walked(spot, stop) => last.to == spot and last.stop == stop and last.kind is :walk
    }
  }
}

spec fn is_best(found: Route?, goal: Goal, halts: [Halt], start: Int) -> Bool {
  (if found is some(best) { meets(best.moves, goal, halts, start) }) and every moves: List<Move> {
    if meets(moves, goal, halts, start) { found is some(best) and is_no_worse(best.moves, moves) }
  }
}

spec fn is_best_aboard(
  aboard: Map<CarriageId, Route>,
  halts: [Halt],
  start: Int,
  stop: Int,
) -> Bool {
  every id: CarriageId {
    is_best(aboard.get(id), :aboard(id: id, stop: stop), halts, start)
  }
}

spec fn are_best_exits(exits: [Route?], halts: [Halt], start: Int, stop: Int) -> Bool {
  0 <= stop < halts.size
    and exits.size == halts[stop].spots.size
    and every at, spot in halts[stop].spots {
      if lets_through(spot, halts[stop].call) {
        is_best(exits[at], :aboard(id: spot.carriage.id, stop: stop), halts, start)
      } else {
        exits[at] is none
      }
    }
}

spec fn are_best_entries(entries: [Route?], halts: [Halt], start: Int, stop: Int) -> Bool {
  0 <= stop < halts.size
    and entries.size == halts[stop].spots.size
    and every at, spot in halts[stop].spots {
      is_best(entries[at], :entered(spot: spot, stop: stop), halts, start)
    }
}

spec fn are_best_walks(walks: [Route?], halts: [Halt], start: Int, stop: Int) -> Bool {
  0 <= stop < halts.size
    and walks.size == halts[stop].spots.size
    and every at, spot in halts[stop].spots {
      is_best(walks[at], :walked(spot: spot, stop: stop), halts, start)
    }
}

// The same move keeps two routes in their order, and can follow the better if it can the worse.
proof fn can_replace(better: [Move], moves: [Move], halts: [Halt], start: Int) {
  require moves.size > 1, can_follow(moves, halts, start), can_follow(better, halts, start)
  require is_no_worse(better, moves[..moves.size - 1])
  claim is_no_worse(better + [moves[moves.size - 1]], moves)
  claim count_of(:step, better) <= count_of(:step, moves[..moves.size - 1])

  spec (earlier, last) = (moves[..moves.size - 1], moves[moves.size - 1])
  route.goes_on(better, last, earlier, last)
}

spec fn is_kept(
  id: CarriageId,
  before: Route?,
  after: Route?,
  found: [Route?],
  spots: [Spot],
  done: Int,
) -> Bool {
  0 <= done <= spots.size == found.size
    and is_as_good(after, before)
    and (after == before
      or any at in 0..done { spots[at].carriage.id == id and after == found[at] })
    and every at in 0..done {
      if spots[at].carriage.id == id { is_as_good(after, found[at]) }
    }
}

spec fn is_corridor(spots: [Spot], first: Int, last: Int) -> Bool {
  0 <= first <= last < spots.size and every at in first..=last {
    spots[at].carriage.id.unit == spots[first].carriage.id.unit and not spots[at].carriage.is_closed
  }
}

spec fn are_corridors(marks: [Int], spots: [Spot]) -> Bool {
  marks.size == spots.size and every to in 0..spots.size {
    every from in 0..spots.size {
      if from != to {
        (marks[from] == marks[to]) == can_walk(spots[from], spots[to], spots)
      }
    }
  }
}

// A route that ends in a step is no better than the same step from the best exit.
proof fn steps_are_best(
  found: Route?,
  to: Int,
  exits: [Route?],
  sources: [Route?],
  middles: [Int],
  reach: Int,
  halts: [Halt],
  start: Int,
  stop: Size,
) {
  require start < stop, are_best_exits(exits, halts, start, stop), are_in_order(halts[stop].spots)

  spec halt = halts[stop]

  require 0 <= to < halt.spots.size
  require reach == (halt.call.dwell_seconds - seconds_to_change) * distance_per_second
  require sources.size == middles.size == halt.spots.size
  require every at, spot in halt.spots { middles[at] == middle(spot) }
  require every at, exit in exits {
    sources[at] == if exit is some(way) and count_of(:step, way.moves) < 2 { exit } else { none }
  }

  require sweep.is_best_move(found, to, :step, stop, halt.spots, sources, middles, reach)

  claim is_best(
    if lets_through(halt.spots[to], halt.call) { found } else { none },
    :entered(spot: halt.spots[to], stop: stop),
    halts,
    start,
  )

  spec goal = Goal.entered(spot: halt.spots[to], stop: stop)
  prove every from in 0..halt.spots.size {
    move = Move { kind: :step, stop, from: halt.spots[from], to: halt.spots[to] }
    if found is some(best)
        and lets_through(halt.spots[to], halt.call)
        and from != to
        and sweep.is_within(middles[from], middles[to], reach)
        and is_made(best, sources[from], move) {
      meets(best.moves, goal, halts, start)
    }
  }

  prove every moves: List<Move> {
    if meets(moves, goal, halts, start) {
      lets_through(halt.spots[to], halt.call)
        and found is some(best)
        and is_no_worse(best.moves, moves)
    }
  } by {
    spec (earlier, last) = (moves[..moves.size - 1], moves[moves.size - 1])
    comes_apart(moves, halts, start)
    if halt.spots.find(last.from) is some(from) {
      if exits[from] is some(source) { can_replace(source.moves, moves, halts, start) }
      prove is_matched(found, sources[from], last)
    }
  }
}

// A route that ends in a walk is no better than the same walk from the best entry.
proof fn walks_are_best(
  found: Route?,
  to: Int,
  entries: [Route?],
  marks: [Int],
  halts: [Halt],
  start: Int,
  stop: Size,
) {
  require are_best_entries(entries, halts, start, stop), are_in_order(halts[stop].spots)

  spec spots = halts[stop].spots

  require 0 <= to < spots.size, are_corridors(marks, spots)
  require sweep.is_best_move(found, to, :walk, stop, spots, entries, marks, 0)

  claim is_best(found, :walked(spot: spots[to], stop: stop), halts, start)

  spec goal = Goal.walked(spot: spots[to], stop: stop)
  prove every from in 0..spots.size {
    move = Move { kind: :walk, stop, from: spots[from], to: spots[to] }
    if found is some(best)
        and from != to
        and marks[from] == marks[to]
        and is_made(best, entries[from], move) {
      meets(best.moves, goal, halts, start)
    }
  }

  prove every moves: List<Move> {
    if meets(moves, goal, halts, start) { found is some(best) and is_no_worse(best.moves, moves) }
  } by {
    spec (earlier, last) = (moves[..moves.size - 1], moves[moves.size - 1])
    if spots.find(last.from) is some(from) {
      beats(entries[from], earlier, :entered(spot: last.from, stop: stop), halts, start)
      if entries[from] is some(source) { can_replace(source.moves, moves, halts, start) }
    }
  }
}

proof fn beats(found: Route?, moves: List<Move>, goal: Goal, halts: [Halt], start: Int) {
  require is_best(found, goal, halts, start), meets(moves, goal, halts, start)
  claim found is some(best)
    and meets(best.moves, goal, halts, start)
    and is_no_worse(best.moves, moves)
}

proof fn adds_on(earlier: [Move], last: Move, halts: [Halt], start: Int) {
  claim can_follow(earlier + [last], halts, start)
    == (last.stop < halts.size
      and is_allowed(last, halts[last.stop])
      and if earlier.size == 0 {
        last.kind is :board and last.stop == start
      } else {
        can_follow(earlier, halts, start) and route_rules.comes_next(last, earlier)
      })
}

proof fn comes_apart(moves: [Move], halts: [Halt], start: Int) {
  require can_follow(moves, halts, start)

  spec (earlier, last) = (moves[..moves.size - 1], moves[moves.size - 1])
  claim is_allowed(last, halts[last.stop])
  claim if earlier.size == 0 {
    last.kind is :board and last.stop == start
  } else {
    can_follow(earlier, halts, start) and route_rules.comes_next(last, earlier)
  }
}

// A route's last move is at an earlier stop, or is an entry or a walk at this one.
proof fn stays_best(
  id: CarriageId,
  before: Route?,
  between: Route?,
  after: Route?,
  entries: [Route?],
  walked: [Route?],
  halts: [Halt],
  start: Int,
  stop: Int,
) {
  require are_best_entries(entries, halts, start, stop), are_best_walks(walked, halts, start, stop)

  spec spots = halts[stop].spots

  require is_best(before, :aboard(id: id, stop: stop), halts, start)
  require is_kept(id, before, between, entries, spots, spots.size)
  require is_kept(id, between, after, walked, spots, spots.size)

  claim is_best(after, :aboard(id: id, stop: stop + 1), halts, start)

  prove every moves: List<Move> {
    if meets(moves, :aboard(id: id, stop: stop + 1), halts, start) {
      after is some(best) and is_no_worse(best.moves, moves)
    }
  }
}

// Just boarding ranks before any route that has a move.
proof fn straight_is_best(found: Route?, halts: [Halt], start: Size, end: Size) {
  require is_best_route(found, halts, start, end)
  claim goes_straight(halts, start, end) == (found is some(best) and best.moves.size == 1)
  claim if found is some(best) { best.moves.size > 0 }

  if start < end < halts.size {
    prove every spot in halts[start].spots {
      if lets_through(spot, halts[start].call) and any later in halts[end].spots {
        later.carriage.id == spot.carriage.id and lets_through(later, halts[end].call)
      } {
        found is some(best) and best.moves.size == 1
      }
    } by {
      spec board = Move { kind: :board, stop: start, from: spot, to: spot }
      adds_on([], board, halts, start)
    }
  }
}

spec fn are_halts_of(halts: [Halt], journey: Journey) -> Bool {
  halts.size == journey.formations.size and every at, halt in halts {
    every spot in halt.spots { journey.copies_at(spot.carriage.id, at) > 0 }
  }
}

proof fn rides_are_carried(moves: [Move], whole: Journey, halts: [Halt], start: Int, end: Int) {
  require are_halts_of(halts, whole), can_follow(moves, halts, start)

  spec last = moves[moves.size - 1]

  require last.stop < end < halts.size, whole.copies_at(last.to.carriage.id, end) > 0

  claim is_carried_along(moves, whole, end)

  journey.is_carried(whole, last.to.carriage.id, last.stop, end)
  steps_are_carried(moves, whole, halts, start)
}

proof fn steps_are_carried(moves: [Move], whole: Journey, halts: [Halt], start: Int) {
  require are_halts_of(halts, whole), can_follow(moves, halts, start)
  claim every at in 0..moves.size - 1 {
    moves[at + 1].kind is :walk
      or whole.carries(moves[at].to.carriage.id, moves[at].stop, moves[at + 1].stop)
  }

  decreases moves.size

  spec (earlier, last) = (moves[..moves.size - 1], moves[moves.size - 1])
  if earlier.last() is some(before) {
    steps_are_carried(earlier, whole, halts, start)
    if last.kind is :step {
      journey.is_carried(whole, before.to.carriage.id, before.stop, last.stop)
    }
  }
}
