// A train is a list of units, from its front to its rear. These are the three things that can
// happen to one on its way: it reverses, it's coupled from parts, or it's split into them.

pub type Centimetres = u32 where it > 0

// A carriage's number need only be unique in its unit.
pub data CarriageId { unit: u32, number: u32 }
pub CarriageId is Ordered

pub data Carriage { id: CarriageId, length: Centimetres, is_closed: Bool = false }

// Carriages that always stay together, from front to rear.
pub data Unit { carriages: List<Carriage> }

pub spec fn order(units: [Unit]) -> [Carriage] { units.flat_map(unit => unit.carriages) }

// How many of the train's carriages have this id.
pub spec fn copies(id: CarriageId, units: [Unit]) -> Int {
  order(units).count(carriage => carriage.id == id)
}

pub fn carriages(units: [Unit]) -> List<Carriage> {
  claim result == order(units)

  units.flat_map(unit => unit.carriages)
}

// The carriages are in exactly the opposite order, and each is still in its own unit.
pub spec fn is_reversal(after: [Unit], before: [Unit]) -> Bool {
  order(after) == order(before).reversed()
    and after.size == before.size
    and every at, unit in after {
      unit.carriages == before[before.size - 1 - at].carriages.reversed()
    }
}

pub fn reversed(units: [Unit]) -> List<Unit> {
  claim is_reversal(result, units)

  var turned = List<Unit>()
  for at, unit in reverse units {
    invariant order(turned) == order(units[at..]).reversed()

    turned.push(Unit { carriages: unit.carriages.reversed() })
  }

  turned
}

// Joins the parts, with the first at the front.
pub fn coupled(parts: [List<Unit>]) -> List<Unit> {
  claim result == parts.flat_map(part => part)

  var whole = List<Unit>()
  for part in parts { whole.extend(part) }
  whole
}

// Cuts the train into parts with these numbers of units, starting at the front. Returns none unless
// they add up to the whole train.
pub fn split(units: [Unit], sizes: [u32]) -> List<List<Unit>>? {
  claim (result is not none) == (sizes.sum() == units.size)
  claim if result is some(parts) {
    parts.flat_map(part => part) == units
      and parts.size == sizes.size
      and every at, part in parts { part.size == sizes[at] }
  }

  var parts = List<List<Unit>>(), taken = 0
  for size in sizes {
    invariant parts.flat_map(part => part) == units[..taken]

    if size > units.size - taken { return none }
    parts.push(copy units[taken..taken + size])
    taken += size
  }

  if taken == units.size { parts } else { none }
}
