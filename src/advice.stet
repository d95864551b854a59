// Which carriages to board for a destination, and where to stand for them.
import ./choice { Choice, has_unit, summarize }
import ./journey { Journey, is_carried, stand_apart }
import ./planner { Call }
import ./platform { Spot, Zone }
import ./train { CarriageId }

// Where to wait on the platform. If the zones are shared, a carriage that's wrong for the
// destination reaches into each of them.
pub data WaitingZones { zones: List<Zone>, is_shared: Bool }

// `spots` are the carriages to board and `wrong` are the rest, as they stand at the boarding stop.
pub data Advice { spots: List<Spot>, wrong: List<Spot>, choice: Choice, waiting: WaitingZones }

pub fn advise(journey: Journey, start: Size, end: Size) -> Advice {
  require start < end < journey.plan.stops.size
  spec here = journey.plan.stops[start].call
  spec there = journey.plan.stops[end].call

  // A carriage is offered if, and only if, it can be boarded here and left there.
  claim every spot in result.spots { journey.spots(start).has(spot) }
  claim every spot in journey.spots(start) {
    result.spots.has(spot)
      == (lets_through(spot, here) and any later in journey.spots(end) {
        later.carriage.id == spot.carriage.id and lets_through(later, there)
      })
  }

  // Whoever boards an offered carriage, and stays in it, is taken there.
  claim every spot in result.spots { journey.carries(spot.carriage.id, start, end) } by {
    is_carried(journey, spot.carriage.id, start, end)
  }

  claim every spot in result.wrong { journey.spots(start).has(spot) }
  claim every spot in journey.spots(start) { result.wrong.has(spot) != result.spots.has(spot) }

  // What the passenger is told to board covers the offered carriages, and no other.
  claim every spot in journey.spots(start) {
    result.choice.allows(spot.carriage.id) == result.spots.has(spot)
  }

  claim (result.choice is :no_carriage) == result.spots.is_empty()

  // A unit counts as offered just if one of its carriages is.
  claim every spot in journey.spots(start) {
    unit = spot.carriage.id.unit
    result.choice.offers_some_of(unit) == has_unit(result.spots, unit)
  }

  // Whoever stands in a zone that isn't shared can't step into a wrong carriage.
  claim if not result.waiting.is_shared {
    every zone in result.waiting.zones {
      every spot in journey.spots(start) {
        result.spots.has(spot) or spot.to <= zone.from or zone.to <= spot.from
      }
    }
  }

  // Every zone that's worth standing in is named, and no other.
  claim are_best_zones(result.waiting, here.platform.zones, result.spots, result.wrong)

  boarding = journey.plan.stops[start].call
  alighting = journey.plan.stops[end].call
  exits =
    Set.of(journey.spots(end).filter(spot => opens(spot, alighting)).map(spot => spot.carriage.id))

  spots = journey.spots(start)
  right = spots.filter(spot => is_right(spot, boarding, exits))
  wrong = spots.filter(spot => not is_right(spot, boarding, exits))
  proof stand_apart(journey, start, spots)
  Advice {
    spots: right,
    wrong,
    choice: summarize(right, wrong),
    waiting: where_to_stand(boarding.platform.zones, right, wrong),
  }
}

// Wherever its doors are, they open, and there's platform outside them.
pub spec fn lets_through(spot: Spot, call: Call) -> Bool {
  call.doors_open
    and not spot.carriage.is_closed
    and spot.from >= 0
    and spot.to <= call.platform.length
}

pub fn opens(spot: Spot, call: Call) -> Bool {
  call.doors_open and not spot.carriage.is_closed and spot.is_beside(call.platform)
}

fn is_right(spot: Spot, boarding: Call, exits: Set<CarriageId>) -> Bool {
  opens(spot, boarding) and exits.has(spot.carriage.id)
}

// A carriage belongs to the zone that has its middle. Zones that a wrong carriage reaches into are
// only named if there are no others.
fn where_to_stand(zones: [Zone], right: [Spot], wrong: [Spot]) -> WaitingZones {
  claim every zone in result.zones {
    zones.has(zone) and any spot in right { spot.is_centred_in(zone) }
  }

  claim are_best_zones(result, zones, right, wrong)

  useful = zones.filter(zone => right.any(spot => spot.is_centred_in(zone)))
  clear = useful.filter(zone => not wrong.any(spot => spot.reaches_into(zone)))
  if clear.is_empty() and not useful.is_empty() {
    return WaitingZones { zones: useful, is_shared: true }
  }

  WaitingZones { zones: clear, is_shared: false }
}

// It's the clear zones that have the middle of a right carriage. Only if there are none, it's the
// shared zones that have one.
spec fn are_best_zones(waiting: WaitingZones, zones: [Zone], right: [Spot], wrong: [Spot]) -> Bool {
  is_any_useful = any zone in zones { has_a_middle(zone, right) }
  is_any_clear = any zone in zones { has_a_middle(zone, right) and is_clear_of(zone, wrong) }
  waiting.is_shared == (is_any_useful and not is_any_clear)
    and every zone in waiting.zones { zones.has(zone) }
    and every zone in zones {
      waiting.zones.has(zone)
        == (has_a_middle(zone, right) and (waiting.is_shared or is_clear_of(zone, wrong)))
    }
}

spec fn has_a_middle(zone: Zone, spots: [Spot]) -> Bool {
  any spot in spots { 2 * zone.from <= spot.from + spot.to < 2 * zone.to }
}

spec fn is_clear_of(zone: Zone, spots: [Spot]) -> Bool {
  every spot in spots { spot.to <= zone.from or zone.to <= spot.from }
}

// What keeps a passenger from some or all of the carriages, because of the destination itself.
pub type Obstacle = doors_shut | out_of_reach | short_platform

pub fn obstacle(journey: Journey, start: Size, end: Size) -> Obstacle? {
  there = journey.plan.stops[end].call
  if not there.doors_open { return :doors_shut }

  from_here = Set.of(journey.spots(start).map(spot => spot.carriage.id))
  arrived = journey.spots(end).filter(spot => from_here.has(spot.carriage.id))
  if arrived.is_empty() { return :out_of_reach }
  if arrived.all(spot => spot.is_beside(there.platform)) { none } else { :short_platform }
}
