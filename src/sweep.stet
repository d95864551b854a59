// The best move into each carriage at one stop, by a sweep along the train each way. Comparing
// every pair of carriages would take over half of the 10 seconds that the largest run may.
import ./platform { Spot }
import ./route { Kind, Move, Rank, Route, boards_once, distance, gap, is_no_worse, middle }

part proofs/sweep

// For each carriage, the best route that adds a move to it to one of the sources. There's a move
// between two carriages if their marks differ by `reach` at most. The caller chooses what a mark
// means, which lets one sweep find both steps and walks. Marks only say which moves are allowed,
// and a move's length always comes from `spots`.
pub fn best_moves(
  kind: Kind,
  stop: Size,
  spots: [Spot],
  sources: [Route?],
  marks: [Int],
  reach: Int,
) -> List<Route?> {
  proved require sources.size == spots.size == marks.size
  proved require are_in_order(spots) and is_monotonic(marks) and all_board_once(sources)
  claim result.size == spots.size
  claim every to in 0..spots.size {
    is_best_move(result[to], to, kind, stop, spots, sources, marks, reach)
  }

  rearward = moves_one_way(kind, stop, spots, sources, marks, reach)
  forward = moves_one_way(kind, stop, spots.reversed(), sources.reversed(), marks.reversed(), reach)
  spec last = spots.size - 1
  prove every to in 0..spots.size {
    every from in to + 1..spots.size {
      if is_within(marks[from], marks[to], reach) {
        is_matched(forward[last - to], sources[from], Move {
          kind,
          stop,
          from: spots[from],
          to: spots[to],
        })
      }
    }
  }

  List.filled_by(spots.size, at => better(rearward[at], forward[spots.size - 1 - at]))
}

// It's a source and a move that's within reach, and no other such route is better.
pub spec fn is_best_move(
  found: Route?,
  to: Int,
  kind: Kind,
  stop: Size,
  spots: [Spot],
  sources: [Route?],
  marks: [Int],
  reach: Int,
) -> Bool {
  0 <= to < spots.size
    and spots.size == sources.size == marks.size
    and (if found is some(best) {
      any from in 0..spots.size {
        from != to
          and is_within(marks[from], marks[to], reach)
          and is_made(best, sources[from], Move { kind, stop, from: spots[from], to: spots[to] })
      }
    })
    and every from in 0..spots.size {
      if from != to and is_within(marks[from], marks[to], reach) {
        is_matched(found, sources[from], Move { kind, stop, from: spots[from], to: spots[to] })
      }
    }
}

pub spec fn is_made(found: Route, source: Route?, move: Move) -> Bool {
  source is some(route) and found.moves == route.moves + [move]
}

pub spec fn is_matched(found: Route?, source: Route?, move: Move) -> Bool {
  if source is some(route) {
    found is some(best) and is_no_worse(best.moves, route.moves + [move])
  }
}

pub spec fn is_as_good(one: Route?, other: Route?) -> Bool {
  if other is some(second) {
    one is some(first) and is_no_worse(first.moves, second.moves)
  }
}

pub spec fn is_within(one: Int, other: Int, reach: Int) -> Bool { (one - other).abs() <= reach }

pub spec fn all_board_once(sources: [Route?]) -> Bool {
  every source in sources {
    if source is some(route) { boards_once(route.moves) }
  }
}

pub spec fn are_in_order(spots: [Spot]) -> Bool {
  (every at in 0..spots.size {
    every before in 0..at { middle(spots[before]) < middle(spots[at]) }
  })
    or every at in 0..spots.size {
      every before in 0..at { middle(spots[before]) > middle(spots[at]) }
    }
}

pub spec fn is_monotonic(marks: [Int]) -> Bool {
  (every at in 0..marks.size {
    every before in 0..at { marks[before] <= marks[at] }
  })
    or every at in 0..marks.size {
      every before in 0..at { marks[before] >= marks[at] }
    }
}

// One of the two sweeps of `best_moves`. For each carriage, it finds the best route that moves into
// it from an earlier place in the lists.
fn moves_one_way(
  kind: Kind,
  stop: Size,
  spots: [Spot],
  sources: [Route?],
  marks: [Int],
  reach: Int,
) -> List<Route?> {
  proved require sources.size == spots.size == marks.size
  proved require are_in_order(spots) and is_monotonic(marks) and all_board_once(sources)
  claim result.size == spots.size
  claim every to in 0..spots.size {
    if result[to] is some(found) {
      any from in 0..to {
        is_within(marks[from], marks[to], reach)
          and is_made(found, sources[from], Move { kind, stop, from: spots[from], to: spots[to] })
      }
    }
  }

  claim every to in 0..spots.size {
    every from in 0..to {
      if is_within(marks[from], marks[to], reach) {
        is_matched(result[to], sources[from], Move { kind, stop, from: spots[from], to: spots[to] })
      }
    }
  }

  // With its head start taken off, a source compares the same way wherever it's going.
  ranks = List.filled_by(spots.size, at => sources[at].map(route => {
    Rank { ..route.rank, distance: route.rank.distance - distance(spots[0], spots[at]) }
  }))

  lowest = lowest_before(ranks, marks, reach)
  prove every to in 0..spots.size {
    every from in 0..to {
      if is_within(marks[from], marks[to], reach) and sources[from] is some(other) {
        lowest[to] is some(chosen)
          and sources[chosen] is some(one)
          and is_no_worse(
            one.moves + [Move { kind, stop, from: spots[chosen], to: spots[to] }],
            other.moves + [Move { kind, stop, from: spots[from], to: spots[to] }],
          )
      }
    }
  } by {
    if sources[from] is some(other)
        and lowest[to] is some(chosen)
        and sources[chosen] is some(one) {
      prove gap(spots[chosen], spots[to]) == gap(spots[0], spots[to]) - gap(spots[0], spots[chosen])
      prove gap(spots[from], spots[to]) == gap(spots[0], spots[to]) - gap(spots[0], spots[from])
      route.goes_on(
        one.moves,
        Move { kind, stop, from: spots[chosen], to: spots[to] },
        other.moves,
        Move { kind, stop, from: spots[from], to: spots[to] },
      )
    }
  }

  List.filled_by(spots.size, at => {
    from = try lowest[at]
    (try sources[from]).then(Move { kind, stop, from: spots[from], to: spots[at] })
  })
}

pub fn better(one: Route?, other: Route?) -> Route? {
  claim result == one or result == other
  claim is_as_good(result, one) and is_as_good(result, other)

  if one is some(first) and other is some(second) and second.rank < first.rank {
    other
  } else {
    one else other
  }
}

// For each place, where the lowest rank is among the earlier places whose marks are within reach of
// its own. The marks either never fall or never rise.
fn lowest_before(ranks: [Rank?], marks: [Int], reach: Int) -> List<Size?> {
  require ranks.size == marks.size
  proved require is_monotonic(marks)
  claim result.size == ranks.size
  claim every at, found in result { is_lowest_before(found, at, ranks, marks, reach) }

  // The stack's first place has the lowest rank so far, and each other has the lowest since then.
  var stack = List<Size>(), lowest = List<Size?>()
  for at in 0..marks.size {
    lowest.push(first_within_reach(stack, at, ranks, marks, reach))
    add_to_stack(edit stack, at, ranks)
  }

  lowest
}

// Ranks don't fall along the stack, so its first place within reach has the lowest. The code
// doesn't read `_ranks`, which is passed so that the claim can say that.
fn first_within_reach(stack: [Size], at: Size, _ranks: [Rank?], marks: [Int], reach: Int) -> Size? {
  proved require at < _ranks.size == marks.size
    and is_monotonic(marks)
    and is_stacked(stack, at, _ranks)
  claim is_lowest_before(result, at, _ranks, marks, reach)

  level = stack.partition_point(place => (marks[at] - marks[place]).abs() > reach)
  prove level == stack.size or is_within(marks[stack[level]], marks[at], reach)

  stack.get(level)
}

fn add_to_stack(edit stack: List<Size>, at: Size, ranks: [Rank?]) {
  proved require at < ranks.size and is_stacked(stack, at, ranks)
  claim is_stacked(stack, at + 1, ranks)

  rank = ranks[at] else return
  kept = stack.find_last_where(place => ranks[place] is some(other) and other < rank)
  stack.truncate(if kept is some(last) { last + 1 } else { 0 })
  stack.push(at)
}
