// The units that each train in a plan starts with.
import json { Json }
import ./train { Carriage, CarriageId, Centimetres, Unit }

// A composition as the service sends it. Units and carriages are listed from front to rear.
pub data Listing { train: u32, revision: Int, starts: List<ListedTrain> }
pub Listing is Json

pub data ListedTrain { train: u32, units: List<ListedUnit> }
  where not units.is_empty(), "must have a unit"

pub data ListedUnit { number: u32, carriages: List<ListedCarriage> }
  where not carriages.is_empty(), "must have a carriage"

pub data ListedCarriage { number: u32, length: Centimetres, is_closed: Bool = false }

ListedCarriage is Json {
  length as "length_cm"
  is_closed as "closed"
}

// `starts` has each train's units by its number.
pub type Composition { pub readonly revision: Int, pub readonly starts: Map<u32, List<Unit>> }

pub type Repeat = train(u32) | unit(u32) | carriage(CarriageId)

Repeat is Shown {
  fn text(self) -> LogLine {
    match self {
      :train(number) => "train {number} is listed twice"
      :unit(number) => "unit {number} is listed twice"
      :carriage(id) => "carriage {id.number} of unit {id.unit} is listed twice"
    }
  }
}

// The advice recognises a carriage further on by its id, so no two may share one.
pub fn gather(listing: Listing) -> Composition {
  var starts = Map<u32, List<Unit>>(), unit_numbers = Set<u32>()
  for start in listing.starts {
    if starts.has(start.train) { fail Repeat.train(start.train) }
    for unit in start.units {
      if not unit_numbers.add(unit.number) { fail Repeat.unit(unit.number) }
    }

    starts[start.train] = start.units.map(unit => gather_unit(unit))
  }

  Composition { revision: listing.revision, starts }
}

fn gather_unit(unit: ListedUnit) -> Unit {
  var carriages = List<Carriage>(), numbers = Set<u32>()
  for listed in unit.carriages {
    id = CarriageId { unit: unit.number, number: listed.number }
    if not numbers.add(listed.number) { fail Repeat.carriage(id) }
    carriages.push(Carriage { id, length: listed.length, is_closed: listed.is_closed })
  }

  Unit { carriages }
}
