// What counts as a route, in the words of README.md. The search is proved against this.
import ./advice { lets_through }
import ./journey { Journey }
import ./planner { Call }
import ./platform { Spot }
import ./route { Move, boards_once, count_of, gap, middle }

// A call, and where the train's carriages stand at it.
pub data Halt { call: Call, spots: List<Spot> }

// It begins at `start`, and ends in a carriage that can be left at `end`.
pub spec fn is_route(moves: [Move], halts: [Halt], start: Int, end: Int) -> Bool {
  can_follow(moves, halts, start)
    and moves[moves.size - 1].stop < end < halts.size
    and any spot in halts[end].spots {
      spot.carriage.id == moves[moves.size - 1].to.carriage.id
        and lets_through(spot, halts[end].call)
    }
}

// Each move is allowed, and goes from the carriage that the one before it went to. Two walks in a
// row count as one.
pub spec fn can_follow(moves: [Move], halts: [Halt], start: Int) -> Bool {
  opaque

  claim if result {
    moves.size > 0 and boards_once(moves) and start <= moves[moves.size - 1].stop < halts.size
  }

  last = moves.last() else return false
  if last.stop >= halts.size or not is_allowed(last, halts[last.stop]) { return false }

  earlier = moves[..moves.size - 1]
  if earlier.size == 0 { return last.kind is :board and last.stop == start }
  can_follow(earlier, halts, start) and comes_next(last, earlier)
}

pub spec fn comes_next(move: Move, earlier: [Move]) -> Bool {
  before = earlier.last() else return false
  match move.kind {
    :board => false
    :step => before.stop < move.stop
      and before.to.carriage.id == move.from.carriage.id
      and count_of(:step, earlier) < 2
    :walk => before.stop == move.stop and before.to == move.from and before.kind is not :walk
  }
}

pub spec fn is_allowed(move: Move, halt: Halt) -> Bool {
  halt.spots.has(move.from) and halt.spots.has(move.to) and match move.kind {
    :board => move.from == move.to and lets_through(move.to, halt.call)
    :step => move.from != move.to
      and lets_through(move.from, halt.call)
      and lets_through(move.to, halt.call)
      and has_time_for(move, halt.call)
    :walk => move.from != move.to and can_walk(move.from, move.to, halt.spots)
  }
}

// The search has its own copy of these numbers, so that one slip can't change both.
const seconds_to_get_out_and_in = 30
const half_centimetres_a_second = 200  // A metre a second.

// Each side is the distance that's walked in that time, so that nothing is divided or rounded.
pub spec fn has_time_for(step: Move, call: Call) -> Bool {
  half_centimetres_a_second * seconds_to_get_out_and_in + gap(step.from, step.to)
    <= half_centimetres_a_second * call.dwell_seconds
}

// These two carriages and all between them are open, and in one unit.
pub spec fn can_walk(from: Spot, to: Spot, spots: [Spot]) -> Bool {
  every spot in spots {
    if min(middle(from), middle(to)) <= middle(spot) <= max(middle(from), middle(to)) {
      spot.carriage.id.unit == from.carriage.id.unit and not spot.carriage.is_closed
    }
  }
}

// A carriage can be boarded at one stop and left at the other, so the table offers it.
pub spec fn goes_straight(halts: [Halt], start: Int, end: Int) -> Bool {
  0 <= start < end < halts.size and any spot in halts[start].spots {
    lets_through(spot, halts[start].call) and any later in halts[end].spots {
      later.carriage.id == spot.carriage.id and lets_through(later, halts[end].call)
    }
  }
}

// Unless a walk comes next, the carriage that a move leads to goes on to the next step or the end.
pub spec fn is_carried_along(moves: [Move], journey: Journey, end: Int) -> Bool {
  every at, move in moves {
    if at == moves.size - 1 {
      journey.carries(move.to.carriage.id, move.stop, end)
    } else {
      moves[at + 1].kind is :walk
        or journey.carries(move.to.carriage.id, move.stop, moves[at + 1].stop)
    }
  }
}
