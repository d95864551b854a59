// The best move into each carriage at one stop, by a sweep along the train each way. Comparing
// every pair of carriages would take over half of the 10 seconds that the largest run may.
import ./platform { Spot }
import ./route { Kind, Move, Rank, Route, distance }

// For each carriage, the best route that adds a move to it to one of the sources. There's a move
// between two carriages if their marks are within reach of each other.
pub fn best_moves(
  kind: Kind,
  stop: Size,
  spots: [Spot],
  sources: [Route?],
  marks: [Int],
  reach: Int,
) -> List<Route?> {
  rearward = moves_one_way(kind, stop, spots, sources, marks, reach)
  forward = moves_one_way(kind, stop, spots.reversed(), sources.reversed(), marks.reversed(), reach)
  List.filled_by(spots.size, at => better(rearward[at], forward[spots.size - 1 - at]))
}

// The same, for just the moves that go to a later place in the lists.
fn moves_one_way(
  kind: Kind,
  stop: Size,
  spots: [Spot],
  sources: [Route?],
  marks: [Int],
  reach: Int,
) -> List<Route?> {
  // With its head start taken off, a source compares the same way wherever it's going.
  ranks = List.filled_by(spots.size, at => sources[at].map(route => {
    Rank { ..route.rank, distance: route.rank.distance - distance(spots[0], spots[at]) }
  }))

  lowest = lowest_before(ranks, marks, reach)
  List.filled_by(spots.size, at => {
    from = try lowest[at]
    (try sources[from]).then(Move { kind, stop, from: spots[from], to: spots[at] })
  })
}

fn better(one: Route?, other: Route?) -> Route? {
  if one is some(first) and other is some(second) and second.rank < first.rank {
    other
  } else {
    one else other
  }
}

// For each place, where the lowest rank is among the earlier places whose marks are within reach of
// its own. The marks either never fall or never rise.
fn lowest_before(ranks: [Rank?], marks: [Int], reach: Int) -> List<Size?> {
  require ranks.size == marks.size

  // The queue has the places that may yet be the lowest, and their ranks rise along it.
  var queue = Deque<Size>(), lowest = List<Size?>()
  for at, mark in marks {
    while queue.first() is some(first) and (mark - marks[first]).abs() > reach {
      _ = queue.pop_front()
    }

    lowest.push(queue.first())
    rank = ranks[at] else continue
    while queue.last() is some(last) and ranks[last] is some(other) and rank <= other {
      _ = queue.pop_back()
    }

    queue.push_back(at)
  }

  lowest
}
