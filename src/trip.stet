// Where a passenger boards, and where the train goes from there. Both need only the plan.
import unicode
import ./plan { Call, Plan, Time }

pub type NoBoarding = no_call | ends_here | doors_shut | several(times: List<Time>)

// Finds the stop at which this train can be boarded at a station, which is given by its code or its
// name. If there are several, it takes a time to choose one.
pub fn boarding_stop(plan: Plan, train: u32, station: Str, time: Time?) -> Size {
  claim if succeeds { result < plan.stops.size }

  var found: Size? = none, times = List<Time>(), refusal = NoBoarding.no_call
  for at, stop in plan.stops {
    call = stop.call
    if not has_train(call, train) or not is_at(call, station) { continue }
    if time is some(wanted) and call.time != wanted { continue }

    if call.departs.all(part => part.train is none) {
      refusal = :ends_here
    } else if not call.doors_open {
      refusal = :doors_shut
    } else {
      found = found else at
      times.push_unique(call.time)
    }
  }

  if times.size > 1 { fail NoBoarding.several(times: times) }
  found else fail refusal
}

// The calls that the plan has under this train's number.
pub fn calls_of(plan: Plan, train: u32) -> List<Call> {
  plan.stops.filter(stop => has_train(stop.call, train)).map(stop => stop.call)
}

fn has_train(call: Call, train: u32) -> Bool {
  call.arrives.any(part => part.train == train) or call.departs.any(part => part.train == train)
}

fn is_at(call: Call, station: Str) -> Bool {
  key = unicode.name_key(station)
  unicode.name_key(call.station) == key or unicode.name_key(call.name) == key
}

// The later stops that any part of the train goes on to, in the plan's order.
pub fn destinations(plan: Plan, start: Size) -> List<Size> {
  var reached = Set.of([start]), later = List<Size>()
  for at, stop in plan.stops {
    if stop.sources.any(link => link is some(source) and reached.has(source.stop)) {
      reached.add(at)
      later.push(at)
    }
  }

  later
}

// For each destination that the train divides on its way to, the last stop where it does.
pub fn last_splits(plan: Plan, start: Size) -> Map<Size, Size> {
  var splits = Map<Size, Size>(), reached = Set.of([start])
  for end in destinations(plan, start) {
    sources = plan.stops[end].sources.filter_map(link => link?.stop).filter(at => reached.has(at))
    before = sources.filter_map(at => {
      if plan.stops[at].call.departs.size > 1 { at } else { splits.get(at) }
    })

    if before.max() is some(split) { splits[end] = split }
    reached.add(end)
  }

  splits
}
