// The stopping plan of a train, and of every train that it's coupled to or split into.
import ./plan/twelve_hours { check_times, is_in_time }
import ./planner { Call, Listing }

// One of the departures of an earlier stop.
pub data Source { stop: Size, departure: Size }

// `sources` says where each of the call's arrivals comes from, or is none for one that starts here.
pub data Stop { call: Call, sources: List<Source?> }

pub type Plan { pub readonly revision: Int, pub readonly stops: List<Stop> }
  claim every at, stop in @stops { is_linked(stop, @stops[..at]) and has_no_repeat(stop.call) }

  // No departure leads nowhere.
  claim every at, stop in @stops {
    every departure, part in stop.call.departs {
      part.train is none or has_arrived(at, departure, @stops)
    }
  }

  // Each departure arrives within the next 12 hours.
  claim every stop in @stops {
    every link in stop.sources { is_in_time(link, stop.call, @stops) }
  }

// Each arrival comes from the latest departure under its number, which hasn't arrived anywhere
// else. It only starts here if no earlier call has that number.
pub spec fn is_linked(stop: Stop, earlier: [Stop]) -> Bool {
  stop.sources.size == stop.call.arrives.size
    and every part, link in stop.sources { is_origin(link, stop.call.arrives[part].train, earlier) }
}

pub spec fn is_origin(link: Source?, train: u32, stops: [Stop]) -> Bool {
  match link {
    some(source) =>
      is_departure_of(train, source, stops) and is_unseen_from(source.stop + 1, train, stops)
    none => is_unseen_from(0, train, stops)
  }
}

pub spec fn is_departure_of(train: u32, source: Source, stops: [Stop]) -> Bool {
  source.stop < stops.size
    and source.departure < stops[source.stop].call.departs.size
    and stops[source.stop].call.departs[source.departure].train == train
}

pub spec fn is_unseen_from(first: Int, train: u32, stops: [Stop]) -> Bool {
  every at, stop in stops {
    at < first or not (arrives_at(train, stop.call) or departs_from(train, stop.call))
  }
}

pub spec fn arrives_at(train: u32, call: Call) -> Bool {
  any part in call.arrives { part.train == train }
}

pub spec fn departs_from(train: u32, call: Call) -> Bool {
  any part in call.departs { part.train == train }
}

spec fn has_arrived(from: Int, departure: Int, stops: [Stop]) -> Bool {
  any stop in stops {
    any link in stop.sources { is_source(link, from, departure) }
  }
}

spec fn is_source(link: Source?, stop: Int, departure: Int) -> Bool {
  link is some(source) and source.stop == stop and source.departure == departure
}

// No two parts arrive under one number, and no two depart under one.
pub spec fn has_no_repeat(call: Call) -> Bool {
  call.arrives.all_distinct(part => part.train) and every at, part in call.departs {
    every before in 0..at {
      part.train is none or call.departs[before].train != part.train
    }
  }
}

pub spec fn Plan.has_call_for(self, train: u32) -> Bool {
  any stop in @stops {
    arrives_at(train, stop.call) or departs_from(train, stop.call)
  }
}

// There's a chain of departures and arrivals from one stop to the other.
pub spec fn Plan.leads_to(self, start: Int, end: Int) -> Bool {
  decreases end

  0 <= start < end < @stops.size and any link in @stops[end].sources {
    link is some(source)
      and source.stop < end
      and (source.stop == start or @leads_to(start, source.stop))
  }
}

// Each case holds the train's number.
pub type Flaw = arrives_from_nowhere(u32) | departs_twice(u32) | never_arrives(u32)

Flaw is Shown {
  fn text(self) -> LogLine {
    match self {
      :arrives_from_nowhere(train) => "train {train} arrives again without having departed"
      :departs_twice(train) => "train {train} departs again without having arrived"
      :never_arrives(train) => "train {train} departs and never arrives"
    }
  }
}

// Joins each departure to the one arrival that it leads to, so that no unit can be in two places.
pub fn link(take listing: Listing) -> Plan {
  claim if succeeds {
    result.revision == listing.revision
      and result.stops.size == listing.calls.size
      and every at, stop in result.stops { identical(stop.call, listing.calls[at]) }
  }

  spec calls = listing.calls
  var stops = List<Stop>(), under_way = Map<u32, Source>(), seen = Set<u32>()
  for done, call in take listing.calls {
    invariant stops.size == done and every at, stop in stops { identical(stop.call, calls[at]) }
    invariant every at, stop in stops { is_linked(stop, stops[..at]) and has_no_repeat(stop.call) }
    invariant is_tracked(under_way, seen, stops)
    invariant is_awaited(under_way, stops)

    sources = arrive(call, edit under_way, edit seen)
    depart(call, stops.size, edit under_way)
    stops.push(Stop { call, sources })
  }

  if under_way.keys().first() is some(train) { fail Flaw.never_arrives(train) }
  check_times(stops)
  Plan { revision: listing.revision, stops }
}

// A train that has been seen is under way from its last call, if it departed from there.
spec fn is_tracked(under_way: Map<u32, Source>, seen: Set<u32>, stops: [Stop]) -> Bool {
  every train: u32 {
    if under_way.has(train) or not seen.has(train) { is_origin(under_way.get(train), train, stops) }
  }
}

// Each departure has arrived, or is still under way.
spec fn is_awaited(under_way: Map<u32, Source>, stops: [Stop]) -> Bool {
  every at, stop in stops {
    every departure, part in stop.call.departs {
      if part.train is some(train) {
        is_source(under_way.get(train), at, departure) or has_arrived(at, departure, stops)
      }
    }
  }
}

// Returns where each of the call's arrivals comes from.
fn arrive(call: Call, edit under_way: Map<u32, Source>, edit seen: Set<u32>) -> List<Source?> {
  claim if succeeds {
    result.size == call.arrives.size and every at, arrival in call.arrives {
      result[at] == (old under_way).get(arrival.train)
        and (result[at] is not none or not (old seen).has(arrival.train))
    }
  }

  claim if succeeds { call.arrives.all_distinct(part => part.train) }
  claim if succeeds {
    every train: u32 {
      seen.has(train) == ((old seen).has(train) or arrives_at(train, call))
        and under_way.get(train)
          == if arrives_at(train, call) { none } else { (old under_way).get(train) }
    }
  }

  var sources = List<Source?>()
  for done, arrival in call.arrives {
    invariant sources.size == done and every at in 0..done {
      sources[at] == (old under_way).get(call.arrives[at].train)
        and (sources[at] is not none or not (old seen).has(call.arrives[at].train))
    }

    invariant call.arrives[..done].all_distinct(part => part.train)
    invariant every train: u32 {
      is_done = any at in 0..done { call.arrives[at].train == train }
      seen.has(train) == ((old seen).has(train) or is_done)
        and under_way.get(train) == if is_done { none } else { (old under_way).get(train) }
    }

    source = under_way.swap_remove(arrival.train)
    if source is none and seen.has(arrival.train) { fail Flaw.arrives_from_nowhere(arrival.train) }

    seen.add(arrival.train)
    sources.push(source)
  }

  sources
}

fn depart(call: Call, stop: Size, edit under_way: Map<u32, Source>) {
  claim if succeeds {
    every at, part in call.departs {
      if part.train is some(train) {
        not (old under_way).has(train) and is_source(under_way.get(train), stop, at)
      }
    }
  }

  claim if succeeds {
    every train: u32 {
      departs_from(train, call) or under_way.get(train) == (old under_way).get(train)
    }
  }

  for departure, part in call.departs {
    invariant every train: u32 {
      (any at in 0..departure { call.departs[at].train == train })
        or under_way.get(train) == (old under_way).get(train)
    }

    train = part.train else continue
    if under_way.has(train) { fail Flaw.departs_twice(train) }
    under_way[train] = Source { stop, departure }
  }
}
