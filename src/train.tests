fn unit(number: u32, size: u32) -> Unit {
  Unit {
    carriages: List.filled_by(size, at => {
      Carriage { id: CarriageId { unit: number, number: u32(at + 1) }, length: 2500 }
    }),
  }
}

fn listed(units: [Unit]) -> Text {
  carriages(units).map(carriage => "{carriage.id.unit}.{carriage.id.number}").join(" ")
}

test "a reversal turns the units and the carriages in each" {
  expect listed(reversed([unit(7, 2), unit(8, 3)])) == "8.3 8.2 8.1 7.2 7.1"
}

test "two reversals undo each other" (units: List<Unit>) {
  expect reversed(reversed(units)) == units
}

test "a split counts units from the front, and a coupling undoes it" {
  units: List<Unit> = [unit(7, 2), unit(8, 1), unit(9, 2)]
  parts = split(units, [2, 1]) else panic("three units split into two and one")
  expect parts.map(part => listed(part)) == ["7.1 7.2 8.1", "9.1 9.2"]
  expect coupled(parts) == units
}

test "a split has to account for every unit" {
  expect split([unit(7, 2), unit(8, 1), unit(9, 2)], [1, each(1, 3)]) is none
}
