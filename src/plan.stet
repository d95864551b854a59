// The stopping plan of a train, and of every train that it's coupled to or split into.
//
// Four types describe one call. The lists of them are all in the planner's order, so one index,
// usually named `stop`, `start` or `end`, finds the same call in each.
// - A Call (planner.stet) is what the planner says of it: the station, the time, the platform, and
//   the train numbers that arrive and depart.
// - A Stop (here) is that Call, with the earlier departure that each arrival comes from.
// - A Formation (journey.stet) has the units in each part that arrives and departs. It needs the
//   composition, so a Journey keeps these beside the Plan's stops.
// - A Halt (route_rules.stet) is the Call, with that Formation's carriages laid along the platform.
//   It's all that a route needs to know of a call.
import ./plan/twelve_hours { check_times, is_in_time }
import ./planner { Call, Listing }

part plan/linking

// One of the departures of an earlier stop.
pub data Source { stop: Size, departure: Size }

// `sources` says where each of the call's arrivals comes from, or is none for one that starts here.
pub data Stop { call: Call, sources: List<Source?> }

pub type Plan { pub readonly revision: Int, pub readonly stops: List<Stop> }
  claim every at, stop in @stops { is_linked(stop, @stops[..at]) and has_no_repeat(stop.call) }

  // No departure leads nowhere.
  claim every at, stop in @stops {
    every departure, part in stop.call.departs {
      part.train is none or has_arrived(at, departure, @stops)
    }
  }

  // Each departure arrives within the next 12 hours.
  claim every stop in @stops {
    every link in stop.sources { is_in_time(link, stop.call, @stops) }
  }

// Each arrival comes from the latest departure under its number, which hasn't arrived anywhere
// else. It only starts here if no earlier call has that number.
pub spec fn is_linked(stop: Stop, earlier: [Stop]) -> Bool {
  stop.sources.size == stop.call.arrives.size
    and every part, link in stop.sources { is_origin(link, stop.call.arrives[part].train, earlier) }
}

pub spec fn is_origin(link: Source?, train: u32, stops: [Stop]) -> Bool {
  match link {
    some(source) =>
      is_departure_of(train, source, stops) and is_unseen_from(source.stop + 1, train, stops)
    none => is_unseen_from(0, train, stops)
  }
}

pub spec fn is_departure_of(train: u32, source: Source, stops: [Stop]) -> Bool {
  source.stop < stops.size
    and source.departure < stops[source.stop].call.departs.size
    and stops[source.stop].call.departs[source.departure].train == train
}

pub spec fn is_unseen_from(first: Int, train: u32, stops: [Stop]) -> Bool {
  every at, stop in stops {
    at < first or not (arrives_at(train, stop.call) or departs_from(train, stop.call))
  }
}

pub spec fn arrives_at(train: u32, call: Call) -> Bool {
  any part in call.arrives { part.train == train }
}

pub spec fn departs_from(train: u32, call: Call) -> Bool {
  any part in call.departs { part.train == train }
}

spec fn has_arrived(from: Int, departure: Int, stops: [Stop]) -> Bool {
  any stop in stops {
    any link in stop.sources { is_source(link, from, departure) }
  }
}

spec fn is_source(link: Source?, stop: Int, departure: Int) -> Bool {
  link is some(source) and source.stop == stop and source.departure == departure
}

// No two parts arrive under one number, and no two depart under one.
pub spec fn has_no_repeat(call: Call) -> Bool {
  call.arrives.all_distinct(part => part.train) and every at, part in call.departs {
    every before in 0..at {
      part.train is none or call.departs[before].train != part.train
    }
  }
}

pub spec fn Plan.has_call_for(self, train: u32) -> Bool {
  any stop in @stops {
    arrives_at(train, stop.call) or departs_from(train, stop.call)
  }
}

// There's a chain of departures and arrivals from one stop to the other.
pub spec fn Plan.leads_to(self, start: Int, end: Int) -> Bool {
  decreases end

  0 <= start < end < @stops.size and any link in @stops[end].sources {
    link is some(source)
      and source.stop < end
      and (source.stop == start or @leads_to(start, source.stop))
  }
}
