// How the order of routes fares when a move is added to them.
part of route

pub proof fn ranks_agree(one: Route, other: Route) {
  claim (one.rank <= other.rank) == is_no_worse(one.moves, other.moves)
}

pub proof fn is_transitive(a: [Move], b: [Move], c: [Move]) {
  about is_no_worse(a, b), is_no_worse(b, c)
  claim if is_no_worse(a, b) and is_no_worse(b, c) { is_no_worse(a, c) }
}

pub proof fn grows(moves: [Move], move: Move) {
  claim count_of(:step, moves + [move])
    == count_of(:step, moves) + if move.kind is :step { 1 } else { 0 }
  claim count_of(:walk, moves + [move])
    == count_of(:walk, moves) + if move.kind is :walk { 1 } else { 0 }
  claim length(moves + [move]) == length(moves) + gap(move.from, move.to)
  claim step_stops(moves + [move])
    == if move.kind is :step { step_stops(moves) + [move.stop] } else { step_stops(moves) }
  claim named(moves + [move]) == named(moves) + [move.to.carriage.id]
}

// Two routes that go on to one carriage in the same way compare as they did, but for the distance.
pub proof fn goes_on(one: [Move], first: Move, other: [Move], second: Move) {
  require boards_once(one), boards_once(other)
  require first.kind == second.kind, first.stop == second.stop, first.to == second.to
  require (
    count_of(:step, one),
    count_of(:walk, one),
    length(one) + gap(first.from, first.to),
    step_stops(one),
    named(one),
  )
    <= (
      count_of(:step, other),
      count_of(:walk, other),
      length(other) + gap(second.from, second.to),
      step_stops(other),
      named(other),
    )
  claim is_no_worse(one + [first], other + [second])

  grows(one, first)
  grows(other, second)
}
