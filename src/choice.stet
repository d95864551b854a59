// The shortest way to tell a passenger which carriages to board.
import ./platform { Spot }
import ./train { CarriageId }

// With no numbers, it's the whole unit.
pub data Pick { unit: u32, numbers: List<u32>? }

// The picks and their numbers are in the diagram's order.
pub type Choice = no_carriage | any_carriage | only(List<Pick>)

// A passenger who is told this may get into that carriage.
pub spec fn Choice.allows(self, id: CarriageId) -> Bool {
  match self {
    :no_carriage => false
    :any_carriage => true
    :only(picks) => any pick in picks {
      pick.unit == id.unit
        and if pick.numbers is some(numbers) { numbers.has(id.number) } else { true }
    }
  }
}

// Whether it offers any carriage of a unit that's in the train.
pub fn Choice.offers_some_of(self, unit: u32) -> Bool {
  match self {
    :no_carriage => false
    :any_carriage => true
    :only(picks) => picks.any(pick => pick.unit == unit)
  }
}

pub spec fn has_unit(spots: [Spot], unit: u32) -> Bool {
  any spot in spots { spot.carriage.id.unit == unit }
}

pub spec fn has_id(spots: [Spot], id: CarriageId) -> Bool {
  any spot in spots { spot.carriage.id == id }
}

pub fn summarize(right: [Spot], wrong: [Spot]) -> Choice {
  claim (result is :no_carriage) == right.is_empty()
  claim every spot in right { result.allows(spot.carriage.id) }
  claim every spot in wrong {
    has_id(right, spot.carriage.id) or not result.allows(spot.carriage.id)
  }

  claim every unit: u32 {
    if has_unit(right, unit) or has_unit(wrong, unit) {
      result.offers_some_of(unit) == has_unit(right, unit)
    }
  }

  if right.is_empty() { return :no_carriage }
  if wrong.is_empty() { return :any_carriage }

  partly_wrong = Set.of(wrong.map(spot => spot.carriage.id.unit))
  :only(by_unit(right).map((unit, numbers) => {
    Pick { unit, numbers: if partly_wrong.has(unit) { numbers } else { none } }
  }))
}

// The carriages' numbers under their unit's, in the diagram's order.
pub fn by_unit(spots: [Spot]) -> Map<u32, List<u32>> {
  claim every id: CarriageId { is_listed(id, result) == has_id(spots, id) }
  claim every unit: u32 { result.has(unit) == has_unit(spots, unit) }

  var units = Map<u32, List<u32>>()
  in_order = spots.sorted_by(each => each.from)
  for done, spot in in_order {
    invariant every id: CarriageId { is_listed(id, units) == has_id(in_order[..done], id) }
    invariant every unit: u32 { units.has(unit) == has_unit(in_order[..done], unit) }

    units.get_or_insert(spot.carriage.id.unit, []).push(spot.carriage.id.number)
  }

  units
}

pub spec fn is_listed(id: CarriageId, units: Map<u32, List<u32>>) -> Bool {
  units.get(id.unit) is some(numbers) and numbers.has(id.number)
}
