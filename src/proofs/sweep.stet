// What the stack holds as the sweep goes along, and what it's asked for.
part of sweep

spec fn is_lowest_before(found: Size?, at: Int, ranks: [Rank?], marks: [Int], reach: Int) -> Bool {
  0 <= at < ranks.size == marks.size
    and (if found is some(place) {
      place < at and is_within(marks[place], marks[at], reach) and ranks[place] is not none
    })
    and every other in 0..at {
      if ranks[other] is not none and is_within(marks[other], marks[at], reach) {
        found is some(place) and is_no_higher(ranks, place, other)
      }
    }
}

spec fn is_no_higher(ranks: [Rank?], one: Int, other: Int) -> Bool {
  0 <= one < ranks.size
    and 0 <= other < ranks.size
    and ranks[one] is some(a)
    and ranks[other] is some(b)
    and a <= b
}

spec fn is_stacked(stack: [Size], done: Int, ranks: [Rank?]) -> Bool {
  done <= ranks.size
    and (every level, place in stack {
      place < done and ranks[place] is not none and every below in 0..level { stack[below] < place }
    })
    and every level in 0..=stack.size {
      every other in 0..done {
        if ranks[other] is not none and (level == 0 or stack[level - 1] < other) {
          level < stack.size and is_no_higher(ranks, stack[level], other)
        }
      }
    }
}
