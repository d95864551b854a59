import ./samples { composition_of, unit }

test "a listing is read from front to rear" {
  listing = json.decode<Listing>(
    `{"train": 1, "revision": 7, "starts": [{"train": 1, "units": [{"number": 40, "carriages": [`
      + `{"number": 2, "length_cm": 2700}, {"number": 1, "length_cm": 2600, "closed": true}]}]}]}`
  )
  units = gather(listing).starts.get(1) else panic("train 1 is listed")
  expect train.carriages(units) == [
    Carriage { id: CarriageId { unit: 40, number: 2 }, length: 2700 },
    Carriage { id: CarriageId { unit: 40, number: 1 }, length: 2600, is_closed: true },
  ]
}

test "nothing may be listed twice" {
  expect composition_of([[unit(40, 2)], [unit(40, 3)]]) fails Repeat.unit(40)

  one = ListedCarriage { number: 1, length: 2500 }
  expect composition_of([[ListedUnit { number: 40, carriages: [one, one] }]]) fails Repeat.carriage(
    CarriageId { unit: 40, number: 1 }
  )

  starts = [40, 41].map(number => ListedTrain { train: 1, units: [unit(u32(number), 2)] })
  expect gather(Listing { train: 1, revision: 7, starts }) fails Repeat.train(1)
}
