// Journeys for the tests to share.
import json
import ./composition { Composition, ListedCarriage, ListedTrain, ListedUnit }
import ./journey { Journey }
import ./plan { Plan }
import ./planner { Arrival, Call, Departure, Listing }
import ./platform { Platform, Zone }
import ./time_of_day { Time }
import ./train { Centimetres }

// A 200 m platform with the zones A to D, of 50 m each.
pub fn long_platform() -> Platform {
  zones = List.filled_by(4, at => {
    Zone { letter: "ABCD"[at..at + 1], from: u32(at * 5000), to: u32(at * 5000 + 5000) }
  })

  Platform { name: "1", length: 20_000, zones }
}

// The train stops with its front at the start of a long platform.
pub fn call(name: Str, arrives: [u32], departs: [Departure]) -> Call {
  Call {
    station: name.first_bytes(2).upper_ascii(),
    name,
    time: "10:00",
    platform: long_platform(),
    front: 0,
    facing: :start,
    arrives: arrives.map(train => Arrival { train }),
    departs,
  }
}

// Train 1 calls here and goes on, at a platform with no zones.
pub fn plain_call(name: Str, time: Time, length: Centimetres) -> Call {
  platform = Platform { name: "1", length }
  Call { ..call(name, [1], [whole(1)]), time, platform }
}

pub fn whole(train: u32) -> Departure { Departure { train, units: none } }

pub fn part(train: u32?, units: planner.UnitCount) -> Departure { Departure { train, units } }

pub fn plan_of(calls: [Call]) -> Plan { plan.link(Listing { train: 1, revision: 7, calls }) }

pub fn one_hop() -> List<Call> { [call("Zwolle", [1], [whole(1)]), call("Meppel", [1], [])] }

// Train 2 joins the rear of train 1 at Gouda. They reverse at Utrecht and divide at Zwolle, where
// the front goes on as train 3.
pub fn northbound() -> List<Call> {
  [
    call("Rotterdam", [1], [whole(1)]),
    call("Den Haag", [2], [whole(2)]),
    call("Gouda", [1, 2], [whole(1)]),
    call("Utrecht", [1], [Departure { ..whole(1), reverses: true }]),
    call("Zwolle", [1], [part(3, 1), part(1, 1)]),
    call("Leeuwarden", [3], []),
    call("Groningen", [1], []),
  ]
}

// Its carriages are 25 m long, and numbered from 1 at the front.
pub fn unit(number: u32, size: Size) -> ListedUnit {
  carriages = List.filled_by(size, at => ListedCarriage { number: u32(at + 1), length: 2500 })
  ListedUnit { number, carriages }
}

// The units of trains 1, 2 and so on.
fn listing_of(trains: [List<ListedUnit>], revision: Int) -> composition.Listing {
  starts = List.filled_by(trains.size, at => ListedTrain { train: u32(at + 1), units: trains[at] })
  composition.Listing { train: 1, revision, starts }
}

pub fn composition_of(trains: [List<ListedUnit>], revision: Int = 7) -> Composition {
  composition.gather(listing_of(trains, revision))
}

pub fn journey_of(calls: [Call], trains: [List<ListedUnit>]) -> Journey {
  journey.follow(plan_of(calls), composition_of(trains))
}

// ## What the services would send

pub fn plan_json(calls: [Call], revision: Int = 7, train: u32 = 1) -> Text {
  json.encode(Listing { train, revision, calls })
}

pub fn composition_json(trains: [List<ListedUnit>], revision: Int = 7) -> Text {
  json.encode(listing_of(trains, revision))
}
