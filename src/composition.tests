import ./samples { composition_of, unit }

test "a listing is read from front to rear" {
  listing = json.decode<Listing>(
    `{"train": 1, "revision": 7, "starts": [{"train": 1, "units": [{"number": 40, "carriages": [`
      + `{"number": 2, "length_cm": 2700}, {"number": 1, "length_cm": 2600, "closed": true}]}]}]}`
  )
  units = gather(listing).starts.get(1) else panic("train 1 is listed")
  expect train.carriages(units) == [
    Carriage { id: CarriageId { unit: 40, number: 2 }, length: 2700 },
    Carriage { id: CarriageId { unit: 40, number: 1 }, length: 2600, is_closed: true },
  ]
}

test "nothing may be listed twice" {
  expect composition_of([[unit(40, 2)], [unit(40, 3)]]) fails Repeat.unit(40)

  one = ListedCarriage { number: 1, length: 2500 }
  expect composition_of([[ListedUnit { number: 40, carriages: [one, one] }]]) fails Repeat.carriage(
    CarriageId { unit: 40, number: 1 }
  )

  starts = [40, 41].map(number => ListedTrain { train: 1, units: [unit(u32(number), 2)] })
  expect gather(Listing { train: 1, revision: 7, starts }) fails Repeat.train(1)
}

// With so few numbers, they're often repeated.
type Number = u32 where it <= 3
data UnitSketch { number: Number, first: Number, second: Number? }
data TrainSketch { train: Number, first: UnitSketch, second: UnitSketch? }
type Sketches = List<TrainSketch> where it.size <= 3

fn has_repeat(numbers: [u32]) -> Bool {
  numbers.any(number => numbers.count(each => each == number) > 1)
}

fn sketched(sketch: UnitSketch) -> ListedUnit {
  var carriages: List<ListedCarriage> = [ListedCarriage { number: sketch.first, length: 2500 }]
  if sketch.second is some(number) { carriages.push(ListedCarriage { number, length: 2500 }) }
  ListedUnit { number: sketch.number, carriages }
}

test "a listing is only refused if it has something twice" (sketches: Sketches) {
  starts = sketches.map(sketch => {
    var units: List<ListedUnit> = [sketched(sketch.first)]
    if sketch.second is some(second) { units.push(sketched(second)) }
    ListedTrain { train: sketch.train, units }
  })

  listing = Listing { train: 1, revision: 7, starts }
  units = starts.flat_map(start => start.units)
  if has_repeat(starts.map(start => start.train))
      or has_repeat(units.map(each => each.number))
      or units.any(each => has_repeat(each.carriages.map(carriage => carriage.number))) {
    expect gather(listing) fails Repeat(_)
  } else {
    expect gather(listing) succeeds
  }
}
