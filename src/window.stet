// The lowest rank in a window that slides along the train. Comparing every pair of carriages at
// every stop would take over half of the 10 seconds that the largest run may.
import ./route { Rank }

// For each place, where the lowest rank is among the earlier places whose marks are within reach of
// its own. The marks either never fall or never rise.
pub fn lowest_before(ranks: [Rank?], marks: [Int], reach: Int) -> List<Size?> {
  require ranks.size == marks.size

  // The queue has the places that may yet be the lowest, and their ranks rise along it.
  var queue = Deque<Size>(), lowest = List<Size?>()
  for at, mark in marks {
    while queue.first() is some(first) and (mark - marks[first]).abs() > reach {
      _ = queue.pop_front()
    }

    lowest.push(queue.first())
    rank = ranks[at] else continue
    while queue.last() is some(last) and ranks[last] is some(other) and rank <= other {
      _ = queue.pop_back()
    }

    queue.push_back(at)
  }

  lowest
}
