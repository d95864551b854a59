// The stopping plan of a train, and of every train that it's coupled to or split into.
import json { Json }
import ./platform { Facing, Platform }

pub type Time = Text where is_time(it), "must be a time such as 09:45"

fn is_time(text: Str) -> Bool {
  (hours, some(minutes)) = text.cut(':') else return false
  hours.size == 2
    and minutes.size == 2
    and hours.parse_digits(10) is some(hour)
    and hour < 24
    and minutes.parse_digits(10) is some(minute)
    and minute < 60
}

// An opposite part comes in facing the other way from the train that it becomes part of.
pub data Arrival { train: u32, is_opposite: Bool = false }
Arrival is Json { is_opposite as "opposite" }

// A part with no train number is left behind, and one with no count is the whole train.
pub data Departure { train: u32?, units: UnitCount?, reverses: Bool = false }
Departure is Json

pub type UnitCount = u32 where it > 0

// At a call, the parts that arrive are coupled, then the doors open, and then the parts that depart
// are split. Both lists go from the front to the rear of the train as it stands.
pub data Call {
  station: Text,
  name: Text,
  time: Time,
  platform: Platform,
  front: i32,
  facing: Facing,
  doors_open: Bool = true,
  arrives: List<Arrival>,
  departs: List<Departure> = [],
}
  where not arrives.is_empty(), "must have a train that arrives",
    departs.size <= 1 or departs.all(part => part.units is not none),
    "must say how many units each part of a split has"

Call is Json { front as "front_cm" }

// A plan as the planner sends it. Each train's calls are in the order that it makes them.
pub data Listing { train: u32, revision: Int, calls: List<Call> }
pub Listing is Json

// One of the departures of an earlier stop.
pub data Source { stop: Size, departure: Size }

// `sources` says where each of the call's arrivals comes from, or is none for one that starts here.
pub data Stop { call: Call, sources: List<Source?> }

pub type Plan { pub readonly revision: Int, pub readonly stops: List<Stop> }
  claim every at, stop in @stops { is_linked(stop, @stops[..at]) }

// Each arrival comes from an earlier departure under the same train number.
pub spec fn is_linked(stop: Stop, earlier: [Stop]) -> Bool {
  stop.sources.size == stop.call.arrives.size and every part, link in stop.sources {
    if link is some(source) {
      is_departure_of(stop.call.arrives[part].train, source, earlier)
    }
  }
}

pub spec fn is_departure_of(train: u32, source: Source, stops: [Stop]) -> Bool {
  source.stop < stops.size
    and source.departure < stops[source.stop].call.departs.size
    and stops[source.stop].call.departs[source.departure].train == train
}

// Each case holds the train's number.
pub type Flaw = arrives_from_nowhere(u32) | departs_twice(u32) | never_arrives(u32)

Flaw is Shown {
  fn text(self) -> LogLine {
    match self {
      :arrives_from_nowhere(train) => "train {train} arrives again without having departed"
      :departs_twice(train) => "train {train} departs again without having arrived"
      :never_arrives(train) => "train {train} departs and never arrives"
    }
  }
}

// Joins each departure to the one arrival that it leads to, so that no unit can be in two places.
pub fn link(take listing: Listing) -> Plan {
  var stops = List<Stop>(), under_way = Map<u32, Source>(), seen = Set<u32>()
  for call in take listing.calls {
    invariant every train, source in under_way { is_departure_of(train, source, stops) }

    var sources = List<Source?>()
    for arrival in call.arrives {
      source = under_way.swap_remove(arrival.train)
      if source is none and seen.has(arrival.train) {
        fail Flaw.arrives_from_nowhere(arrival.train)
      }

      seen.add(arrival.train)
      sources.push(source)
    }

    for departure, part in call.departs {
      train = part.train else continue
      if under_way.has(train) { fail Flaw.departs_twice(train) }
      under_way[train] = Source { stop: stops.size, departure }
    }

    stops.push(Stop { call, sources })
  }

  if under_way.keys().first() is some(train) { fail Flaw.never_arrives(train) }
  Plan { revision: listing.revision, stops }
}
