// Joins a plan to a composition, by following the units from each stop to the next.
import ./composition { Composition }
import ./plan { Plan, Stop }
import ./planner { Call }
import ./platform { Spot }
import ./train { CarriageId, Unit, copies }

part proofs/journey

// The train at one stop, as the parts that arrive and as the parts that depart. Both go from the
// front to the rear as it stands, so a reversal only shows at the next stop.
pub data Formation { arriving: List<List<Unit>>, departing: List<List<Unit>> }

// Positions can only be had from a Journey, and there's none unless the two services agree.
pub type Journey {
  pub readonly plan: Plan,
  pub readonly composition: Composition,
  pub readonly formations: List<Formation>,
}
  claim @plan.revision == @composition.revision
  claim @formations.size == @plan.stops.size and every at, formation in @formations {
    is_brought(formation.arriving, @plan.stops[at], @plan.stops, @formations[..at], @composition)
      and is_divided(formation, @plan.stops[at].call)
  }

// Each part arrives with the units that it started or last departed with. Reversing as it departs
// turns them, and so does coming in opposite.
spec fn is_brought(
  parts: [List<Unit>],
  stop: Stop,
  stops: [Stop],
  earlier: [Formation],
  listed: Composition,
) -> Bool {
  parts.size == stop.call.arrives.size == stop.sources.size and every at, part in parts {
    arrival = stop.call.arrives[at]
    match stop.sources[at] {
      none => listed.starts.get(arrival.train) is some(units)
        and is_same_or_turned(part, units, arrival.is_opposite)
      some(source) => stops.get(source.stop)?.call.departs.get(source.departure) is some(departure)
        and earlier.get(source.stop)?.departing.get(source.departure) is some(units)
        and is_same_or_turned(part, units, departure.reverses != arrival.is_opposite)
    }
  }
}

spec fn is_same_or_turned(after: [Unit], before: [Unit], is_turned: Bool) -> Bool {
  if is_turned { train.is_reversal(after, before) } else { after == before }
}

// Unless the train ends here, the units depart in the order they arrived, and in the plan's
// numbers.
spec fn is_divided(formation: Formation, call: Call) -> Bool {
  formation.departing.size == call.departs.size
    and (call.departs.size == 0
      or formation.departing.flat_map(part => part) == formation.arriving.flat_map(part => part))
    and every at, part in formation.departing {
      if call.departs[at].units is some(count) { part.size == count }
    }
}

// A passenger who stays in this carriage gets from one stop to the other. It's in a part that
// departs from `start`, and then at each stop on its way in a part that goes on.
pub spec fn Journey.carries(self, id: CarriageId, start: Int, end: Int) -> Bool {
  decreases end

  0 <= start < end < @formations.size and any at, link in @plan.stops[end].sources {
    link is some(source)
      and source.stop < end
      and @formations[source.stop].departing.get(source.departure) is some(units)
      and copies(id, units) > 0
      and @arrives_in(id, end, at)
      and (source.stop == start or @carries(id, start, source.stop))
  }
}

spec fn Journey.arrives_in(self, id: CarriageId, stop: Int, at: Int) -> Bool {
  0 <= stop < @formations.size
    and 0 <= at < @formations[stop].arriving.size
    and copies(id, @formations[stop].arriving[at]) > 0
}

pub spec fn Journey.copies_at(self, id: CarriageId, stop: Int) -> Int {
  if 0 <= stop < @formations.size {
    copies(id, @formations[stop].arriving.flat_map(part => part))
  } else {
    0
  }
}

pub type Disagreement =
  | revisions(plan: Int, composition: Int)
  | superseded(plan: Int, newest: Int)
  | no_units(train: u32)
  | unplanned(train: u32)
  | wrong_count(station: Text)

pub fn follow(take plan: Plan, take listed: Composition) -> Journey {
  claim if succeeds {
    identical(result.plan, plan) and identical(result.composition, listed)
  }

  if plan.revision != listed.revision {
    fail Disagreement.revisions(plan: plan.revision, composition: listed.revision)
  }

  if unplanned_train(plan, listed) is some(number) { fail Disagreement.unplanned(train: number) }

  var formations = List<Formation>()
  for done, stop in plan.stops {
    invariant formations.size == done and every at, formation in formations {
      is_brought(formation.arriving, plan.stops[at], plan.stops, formations[..at], listed)
        and is_divided(formation, plan.stops[at].call)
    }

    formations.push(divide(bring(stop, plan.stops, formations, listed), stop.call))
  }

  Journey { plan, composition: listed, formations }
}

// A train that has units but doesn't start anywhere points to a coupling that the plan lacks.
fn unplanned_train(plan: Plan, listed: Composition) -> u32? {
  var starting = Set<u32>()
  for stop in plan.stops {
    for at, source in stop.sources {
      if source is none { starting.add(stop.call.arrives[at].train) }
    }
  }

  listed.starts.keys().first_where(number => not starting.has(number))
}

fn bring(stop: Stop, stops: [Stop], earlier: [Formation], listed: Composition) -> List<List<Unit>> {
  require stop.sources.size == stop.call.arrives.size
  claim if succeeds { is_brought(result, stop, stops, earlier, listed) }

  var parts = List<List<Unit>>()
  for at, arrival in stop.call.arrives {
    parts.push(match stop.sources[at] {
      none => {
        units =
          listed.starts.get(arrival.train) else fail Disagreement.no_units(train: arrival.train)
        turned_if(arrival.is_opposite, units)
      }
      some(source) => {
        reverses = stops[source.stop].call.departs[source.departure].reverses
        turned_if(reverses != arrival.is_opposite, earlier[source.stop].departing[source.departure])
      }
    })
  }

  parts
}

fn turned_if(is_turned: Bool, units: [Unit]) -> List<Unit> {
  claim is_same_or_turned(result, units, is_turned)

  if is_turned { train.reversed(units) } else { copy units }
}

fn divide(take arriving: List<List<Unit>>, call: Call) -> Formation {
  claim if succeeds { result.arriving == arriving and is_divided(result, call) }

  if call.departs.is_empty() { return Formation { arriving, departing: [] } }

  units = train.coupled(arriving)
  sizes = call.departs.map(part => part.units else u32(units.size))
  departing = train.split(units, sizes) else fail Disagreement.wrong_count(station: call.name)
  Formation { arriving, departing }
}

// Where each carriage stands at a stop, from the front to the rear.
pub fn Journey.spots(self, stop: Size) -> List<Spot> {
  require stop < @formations.size
  claim platform.is_laid(
    result,
    train.order(@formations[stop].arriving.flat_map(part => part)),
    @plan.stops[stop].call.front,
    @plan.stops[stop].call.facing,
  )
  claim every spot in result { @copies_at(spot.carriage.id, stop) > 0 }

  call = @plan.stops[stop].call
  platform.lay(train.carriages(train.coupled(@formations[stop].arriving)), call.front, call.facing)
}

// How far each unit runs: the last place in `ends` where it's in the train and the doors open.
pub fn last_stops(journey: Journey, ends: [Size]) -> Map<u32, Size> {
  require ends.all(end => end < journey.formations.size)
  claim every unit, at in result { at < ends.size and serves(journey, unit, ends[at]) }
  claim every unit: u32 {
    every at, end in ends {
      if serves(journey, unit, end) { result.get(unit) is some(last) and at <= last }
    }
  }

  var last = Map<u32, Size>()
  for at, end in ends {
    invariant every unit: u32 {
      every done in 0..at {
        if serves(journey, unit, ends[done]) { last.get(unit) is some(found) and done <= found }
      }
    }

    if not journey.plan.stops[end].call.doors_open { continue }
    spec before = last
    spots = journey.spots(end)
    for done, spot in spots {
      invariant every unit: u32 {
        last.get(unit)
          == if any each in spots[..done] { each.carriage.id.unit == unit } {
            at
          } else {
            before.get(unit)
          }
      }

      last[spot.carriage.id.unit] = at
    }
  }

  last
}

spec fn serves(journey: Journey, unit: u32, stop: Size) -> Bool {
  stop < journey.formations.size
    and journey.plan.stops[stop].call.doors_open
    and any carriage in train.order(journey.formations[stop].arriving.flat_map(part => part)) {
      carriage.id.unit == unit
    }
}
