// Makes a Plan from the planner's calls, or says why there's none. It's a part of plan.stet, since
// only that module can make a Plan.
part of plan

// Each case holds the train's number.
pub type Flaw = arrives_from_nowhere(u32) | departs_twice(u32) | never_arrives(u32)

Flaw is Shown {
  fn text(self) -> LogLine {
    match self {
      :arrives_from_nowhere(train) => "train {train} arrives again without having departed"
      :departs_twice(train) => "train {train} departs again without having arrived"
      :never_arrives(train) => "train {train} departs and never arrives"
    }
  }
}

// Joins each departure to the one arrival that it leads to, so that no unit can be in two places.
pub fn link(take listing: Listing) -> Plan {
  claim if succeeds {
    result.revision == listing.revision
      and result.stops.size == listing.calls.size
      and every at, stop in result.stops { identical(stop.call, listing.calls[at]) }
  }

  spec calls = listing.calls
  var stops = List<Stop>(), under_way = Map<u32, Source>(), seen = Set<u32>()
  for done, call in take listing.calls {
    invariant stops.size == done and every at, stop in stops { identical(stop.call, calls[at]) }
    invariant every at, stop in stops { is_linked(stop, stops[..at]) and has_no_repeat(stop.call) }
    invariant is_tracked(under_way, seen, stops)
    invariant is_awaited(under_way, stops)

    sources = arrive(call, edit under_way, edit seen)
    depart(call, stops.size, edit under_way)
    stops.push(Stop { call, sources })
  }

  if under_way.keys().first() is some(train) { fail Flaw.never_arrives(train) }
  check_times(stops)
  Plan { revision: listing.revision, stops }
}

// A train that has been seen is under way from its last call, if it departed from there.
spec fn is_tracked(under_way: Map<u32, Source>, seen: Set<u32>, stops: [Stop]) -> Bool {
  every train: u32 {
    if under_way.has(train) or not seen.has(train) { is_origin(under_way.get(train), train, stops) }
  }
}

// Each departure has arrived, or is still under way.
spec fn is_awaited(under_way: Map<u32, Source>, stops: [Stop]) -> Bool {
  every at, stop in stops {
    every departure, part in stop.call.departs {
      if part.train is some(train) {
        is_source(under_way.get(train), at, departure) or has_arrived(at, departure, stops)
      }
    }
  }
}

// Returns where each of the call's arrivals comes from.
fn arrive(call: Call, edit under_way: Map<u32, Source>, edit seen: Set<u32>) -> List<Source?> {
  claim if succeeds {
    result.size == call.arrives.size and every at, arrival in call.arrives {
      result[at] == (old under_way).get(arrival.train)
        and (result[at] is not none or not (old seen).has(arrival.train))
    }
  }

  claim if succeeds { call.arrives.all_distinct(part => part.train) }
  claim if succeeds {
    every train: u32 {
      seen.has(train) == ((old seen).has(train) or arrives_at(train, call))
        and under_way.get(train)
          == if arrives_at(train, call) { none } else { (old under_way).get(train) }
    }
  }

  var sources = List<Source?>()
  for done, arrival in call.arrives {
    invariant sources.size == done and every at in 0..done {
      sources[at] == (old under_way).get(call.arrives[at].train)
        and (sources[at] is not none or not (old seen).has(call.arrives[at].train))
    }

    invariant call.arrives[..done].all_distinct(part => part.train)
    invariant every train: u32 {
      is_done = any at in 0..done { call.arrives[at].train == train }
      seen.has(train) == ((old seen).has(train) or is_done)
        and under_way.get(train) == if is_done { none } else { (old under_way).get(train) }
    }

    source = under_way.swap_remove(arrival.train)
    if source is none and seen.has(arrival.train) { fail Flaw.arrives_from_nowhere(arrival.train) }

    seen.add(arrival.train)
    sources.push(source)
  }

  sources
}

fn depart(call: Call, stop: Size, edit under_way: Map<u32, Source>) {
  claim if succeeds {
    every at, part in call.departs {
      if part.train is some(train) {
        not (old under_way).has(train) and is_source(under_way.get(train), stop, at)
      }
    }
  }

  claim if succeeds {
    every train: u32 {
      departs_from(train, call) or under_way.get(train) == (old under_way).get(train)
    }
  }

  for departure, part in call.departs {
    invariant every train: u32 {
      (any at in 0..departure { call.departs[at].train == train })
        or under_way.get(train) == (old under_way).get(train)
    }

    train = part.train else continue
    if under_way.has(train) { fail Flaw.departs_twice(train) }
    under_way[train] = Source { stop, departure }
  }
}
