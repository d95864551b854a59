// What the planner sends, as its JSON is read. plan.stet links these calls into a Plan.
import json { Json }
import ./platform { Facing, Name, Platform }
import ./time_of_day { Time }

// An opposite part comes in facing the other way from the train that it becomes part of.
pub data Arrival { train: u32, is_opposite: Bool = false }
Arrival is Json { is_opposite as "opposite" }

// A part with no train number is left behind, and one with no count is the whole train.
pub data Departure { train: u32?, units: UnitCount?, reverses: Bool = false }
Departure is Json

pub type UnitCount = u32 where it > 0

pub type Seconds = Int where 0 <= it <= 86_400, "must be from 0 to 86,400"

// At a call, the parts that arrive are coupled, then the doors open, and then the parts that depart
// are split. Both lists go from the front to the rear of the train as it stands.
// plan.stet says how a Call relates to a Stop, a Formation and a Halt.
pub data Call {
  station: Name,
  name: Name,
  time: Time,
  platform: Platform,
  front: i32,
  facing: Facing,
  doors_open: Bool = true,
  dwell_seconds: Seconds = 0,  // How long the train stands.
  arrives: List<Arrival>,
  departs: List<Departure> = [],
}
  where not arrives.is_empty(), "must have a train that arrives",
    departs.size <= 1 or departs.all(part => part.units is not none),
    "must say how many units each part of a split has"

Call is Json {
  front as "front_cm"
  dwell_seconds as "stands_s"
}

// A plan as the planner sends it. Each train's calls are in the order that it makes them.
pub data Listing { train: u32, revision: Int, calls: List<Call> }
  where calls.size <= 1000, "must have 1,000 calls at most"

pub Listing is Json
