// Where a passenger boards, and where the train goes from there. Both need only the plan.
import unicode
import ./plan { Plan }
import ./planner { Call }
import ./time_of_day { Time }

part proofs/trip

pub type NoBoarding = no_call | ends_here | doors_shut | several(times: List<Time>)

// Finds the stop at which this train can be boarded at a station, which is given by its code or its
// name. If there are several, it takes a time to choose one.
pub fn boarding_stop(plan: Plan, train: u32, station: Str, time: Time?) -> Size {
  claim if succeeds {
    result < plan.stops.size and can_board(plan.stops[result].call, train, station, time)
  }

  // It never chooses between different times, and otherwise only refuses if there's no such stop.
  claim if succeeds {
    every stop in plan.stops {
      if can_board(stop.call, train, station, time) {
        stop.call.time == plan.stops[result].call.time
      }
    }
  }

  claim if fails {
    every one in plan.stops {
      if can_board(one.call, train, station, time) {
        any other in plan.stops {
          can_board(other.call, train, station, time) and other.call.time != one.call.time
        }
      }
    }
  }

  var found: Size? = none, times = List<Time>(), refusal = NoBoarding.no_call
  for at, stop in plan.stops {
    invariant (found is none) == (times.size == 0) and times.all_distinct(each => each)
    invariant if found is some(first) {
      first < at and can_board(plan.stops[first].call, train, station, time)
    }

    invariant every earlier in plan.stops[..at] {
      if can_board(earlier.call, train, station, time) { times.has(earlier.call.time) }
    }

    call = stop.call
    if not has_train(call, train) or not is_at(call, station) { continue }
    if time is some(wanted) and call.time != wanted { continue }

    if call.departs.all(part => part.train is none) {
      refusal = :ends_here
    } else if not call.doors_open {
      refusal = :doors_shut
    } else {
      found = found else at
      times.push_unique(call.time)
    }
  }

  if times.size > 1 { fail NoBoarding.several(times: times) }
  found else fail refusal
}

spec fn can_board(call: Call, train: u32, station: Str, time: Time?) -> Bool {
  (plan.arrives_at(train, call) or plan.departs_from(train, call))
    and is_at(call, station)
    and (time is none or time == call.time)
    and call.doors_open
    and any part in call.departs { part.train is not none }
}

// The calls that the plan has under this train's number.
pub fn calls_of(plan: Plan, train: u32) -> List<Call> {
  plan.stops.filter(stop => has_train(stop.call, train)).map(stop => stop.call)
}

fn has_train(call: Call, train: u32) -> Bool {
  call.arrives.any(part => part.train == train) or call.departs.any(part => part.train == train)
}

fn is_at(call: Call, station: Str) -> Bool { has_key(call, unicode.name_key(station)) }

fn has_key(call: Call, key: Str) -> Bool {
  unicode.name_key(call.station) == key or unicode.name_key(call.name) == key
}

// The later stops that any part of the train goes on to, in the plan's order.
pub fn destinations(plan: Plan, start: Size) -> List<Size> {
  claim every end: Size { result.has(end) == plan.leads_to(start, end) }
  claim every at in 0..result.size {
    every before in 0..at { result[before] < result[at] }
  }

  var reached = Set.of([start]), later = List<Size>()
  for at, stop in plan.stops {
    invariant every end: Size { later.has(end) == (end < at and plan.leads_to(start, end)) }
    invariant every end: Size { reached.has(end) == (end == start or later.has(end)) }

    if stop.sources.any(link => link is some(source) and reached.has(source.stop)) {
      reached.add(at)
      later.push(at)
    }
  }

  later
}

// The destinations that have this code or name, in the plan's order.
pub fn destinations_at(plan: Plan, start: Size, station: Str) -> List<Size> {
  claim every end: Size {
    result.has(end) == (plan.leads_to(start, end) and is_at(plan.stops[end].call, station))
  }

  claim every at in 0..result.size {
    every before in 0..at { result[before] < result[at] }
  }

  key = unicode.name_key(station)
  destinations(plan, start).filter(end => has_key(plan.stops[end].call, key))
}

spec fn is_reached(plan: Plan, start: Int, stop: Int) -> Bool {
  stop == start or plan.leads_to(start, stop)
}

// The first and the last stop where the train divides on some way. They may be the same.
pub data Splits { first: Size, last: Size }

// This has the destinations that the train divides on its way to.
pub fn splits_ahead(plan: Plan, start: Size) -> Map<Size, Splits> {
  claim every end: Size { are_outer_splits(result.get(end), plan, start, end) }

  var splits = Map<Size, Splits>(), reached = Set.of([start])
  ends = destinations(plan, start)
  for done, end in ends {
    invariant every stop: Size {
      reached.has(stop) == (stop == start or ends[..done].has(stop))
    }

    invariant every stop: Size {
      if reached.has(stop) {
        are_outer_splits(splits.get(stop), plan, start, stop)
      } else {
        not splits.has(stop)
      }
    }

    if splits_before(plan, start, end, reached, splits) is some(found) { splits[end] = found }
    reached.add(end)
  }

  prove every end in 0..plan.stops.size {
    every split in 0..plan.stops.size {
      if is_split_between(plan, start, split, end) { plan.leads_to(start, end) }
    }
  } by {
    leads_on(plan, start, split, end)
  }

  splits
}

fn splits_before(
  plan: Plan,
  start: Size,
  end: Size,
  reached: Set<Size>,
  splits: Map<Size, Splits>,
) -> Splits? {
  proved require end < plan.stops.size
  proved require every stop in 0..end { reached.has(stop) == is_reached(plan, start, stop) }
  proved require every stop in 0..end {
    if reached.has(stop) { are_outer_splits(splits.get(stop), plan, start, stop) }
  }

  claim are_outer_splits(result, plan, start, end)

  prove every split in 0..plan.stops.size {
    is_split_between(plan, start, split, end) == comes_by_a_source(plan, start, split, end)
  } by {
    splits_come_by_sources(plan, start, split, end)
  }

  sources = plan.stops[end].sources.filter_map(link => link?.stop).filter(at => reached.has(at))
  before = sources.filter_map(at => {
    if plan.stops[at].call.departs.size > 1 {
      Splits { first: splits.get(at)?.first else at, last: at }
    } else {
      splits.get(at)
    }
  })

  prove every at in sources { at < end and is_reached(plan, start, at) }
  prove every at in sources {
    any link in plan.stops[end].sources { link is some(source) and source.stop == at }
  }

  prove every each in before { comes_by_a_source(plan, start, each.first, end) }
  prove every each in before { comes_by_a_source(plan, start, each.last, end) }

  // Any split on the way came by one of the sources, and so lies between that source's two.
  prove every split in 0..plan.stops.size {
    if comes_by_a_source(plan, start, split, end) {
      any each in before { each.first <= split <= each.last }
    }
  }

  first = try before.map(each => each.first).min()
  last = try before.map(each => each.last).max()
  Splits { first, last }
}

// Both are splits on the way, and every other is between them.
spec fn are_outer_splits(splits: Splits?, plan: Plan, start: Int, end: Int) -> Bool {
  (splits is none
      or splits is some(found)
        and is_split_between(plan, start, found.first, end)
        and is_split_between(plan, start, found.last, end))
    and every split in 0..plan.stops.size {
      if is_split_between(plan, start, split, end) {
        splits is some(found) and found.first <= split <= found.last
      }
    }
}

spec fn is_split_between(plan: Plan, start: Int, split: Int, end: Int) -> Bool {
  is_reached(plan, start, split)
    and plan.leads_to(split, end)
    and plan.stops[split].call.departs.size > 1
}
