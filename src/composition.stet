// The units that each train in a plan starts with.
import json { Json }
import ./train { Carriage, CarriageId, Centimetres, Unit, copies }

// A composition as the service sends it. Units and carriages are listed from front to rear.
pub data Listing { train: u32, revision: Int, starts: List<ListedTrain> }
  where starts.sum(start => start.units.sum(unit => unit.carriages.size)) <= 500,
    "must have 500 carriages at most"

pub Listing is Json

pub data ListedTrain { train: u32, units: List<ListedUnit> }
  where not units.is_empty(), "must have a unit"

pub data ListedUnit { number: u32, carriages: List<ListedCarriage> }
  where not carriages.is_empty(), "must have a carriage"

pub data ListedCarriage { number: u32, length: Centimetres, is_closed: Bool = false }

ListedCarriage is Json {
  length as "length_cm"
  is_closed as "closed"
}

// `starts` has each train's units by its number.
pub type Composition { pub readonly revision: Int, pub readonly starts: Map<u32, List<Unit>> }
  claim every id: CarriageId { is_unique(id, @starts) }

// The advice recognises a carriage further on by its id, so no two may share one.
pub spec fn is_unique(id: CarriageId, starts: Map<u32, List<Unit>>) -> Bool {
  every number, units in starts {
    copies(id, units) <= 1 and every other, others in starts {
      other == number or copies(id, units) == 0 or copies(id, others) == 0
    }
  }
}

pub type Repeat = train(u32) | unit(u32) | carriage(CarriageId)

Repeat is Shown {
  fn text(self) -> LogLine {
    match self {
      :train(number) => "train {number} is listed twice"
      :unit(number) => "unit {number} is listed twice"
      :carriage(id) => "carriage {id.number} of unit {id.unit} is listed twice"
    }
  }
}

pub fn gather(listing: Listing) -> Composition {
  // It has the trains that were listed, as they were listed, and no others.
  claim if succeeds {
    result.revision == listing.revision
      and every start in listing.starts { is_kept(start, result.starts) }
      and every number, _ in result.starts {
        any start in listing.starts { start.train == number }
      }
  }

  var starts = Map<u32, List<Unit>>(), unit_numbers = Set<u32>()
  for done, start in listing.starts {
    invariant every earlier in listing.starts[..done] { is_kept(earlier, starts) }

    invariant every id: CarriageId {
      unit_numbers.has(id.unit) or every _, units in starts { copies(id, units) == 0 }
    }

    if starts.has(start.train) { fail Repeat.train(start.train) }
    starts[start.train] = gather_units(start.units, edit unit_numbers)
  }

  Composition { revision: listing.revision, starts }
}

spec fn is_kept(start: ListedTrain, starts: Map<u32, List<Unit>>) -> Bool {
  starts.get(start.train) is some(units) and are_as_listed(units, start.units)
}

spec fn are_as_listed(units: [Unit], listed: [ListedUnit]) -> Bool {
  units.size == listed.size and every at, unit in units { is_as_listed(unit, listed[at]) }
}

spec fn is_as_listed(unit: Unit, listed: ListedUnit) -> Bool {
  unit.carriages.size == listed.carriages.size and every at, carriage in unit.carriages {
    carriage.id.unit == listed.number
      and carriage.id.number == listed.carriages[at].number
      and carriage.length == listed.carriages[at].length
      and carriage.is_closed == listed.carriages[at].is_closed
  }
}

// `taken` has the numbers of the units so far, in this train and in others.
fn gather_units(listed: [ListedUnit], edit taken: Set<u32>) -> List<Unit> {
  claim if succeeds { are_as_listed(result, listed) }
  claim if succeeds { are_new(result, old taken, taken) }

  var units = List<Unit>()
  for unit in listed {
    if not taken.add(unit.number) { fail Repeat.unit(unit.number) }
    units.push(gather_unit(unit))
  }

  units
}

// No id is used twice, and each is in a unit whose number was free before and is taken now.
spec fn are_new(units: [Unit], before: Set<u32>, now: Set<u32>) -> Bool {
  every number in before { now.has(number) } and every id: CarriageId {
    copies(id, units) <= if now.has(id.unit) and not before.has(id.unit) { 1 } else { 0 }
  }
}

fn gather_unit(unit: ListedUnit) -> Unit {
  claim if succeeds { is_as_listed(result, unit) }
  claim if succeeds {
    every id: CarriageId {
      result.carriages.count(carriage => carriage.id == id)
        <= if id.unit == unit.number { 1 } else { 0 }
    }
  }

  var carriages = List<Carriage>(), numbers = Set<u32>()
  for listed in unit.carriages {
    invariant every id: CarriageId {
      carriages.count(carriage => carriage.id == id)
        <= if id.unit == unit.number and numbers.has(id.number) { 1 } else { 0 }
    }

    id = CarriageId { unit: unit.number, number: listed.number }
    if not numbers.add(listed.number) { fail Repeat.carriage(id) }
    carriages.push(Carriage { id, length: listed.length, is_closed: listed.is_closed })
  }

  Unit { carriages }
}
