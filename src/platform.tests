fn laid(lengths: [Centimetres], front: i32, facing: Facing) -> List<Spot> {
  id = train.CarriageId { unit: 1, number: 1 }
  lay(lengths.map(length => Carriage { id, length }), front, facing)
}

test "the carriages trail behind the front, whichever way it faces" {
  expect laid([20, 30], 100, :start).map(spot => (spot.from, spot.to)) == [(100, 120), (120, 150)]
  expect laid([20, 30], 100, :end).map(spot => (spot.from, spot.to)) == [(80, 100), (50, 80)]
}

test "a carriage that overhangs by a centimetre isn't beside the platform" {
  platform = Platform { name: "1", length: 50 }
  beside = [-1, 0, 1].map(front => {
    laid([20, 30], i32(front), :start).map(spot => spot.is_beside(platform))
  })

  expect beside == [[false, true], [true, true], [true, false]]
}

test "a carriage that only touches a zone isn't in it" {
  zone = Zone { letter: "B", from: 20, to: 60 }
  spots = laid([20, 30, 20, 20], 0, :start)
  expect spots.map(spot => spot.reaches_into(zone)) == [false, true, true, false]
  expect spots.map(spot => spot.is_centred_in(zone)) == [false, true, false, false]
}

fn with_second_zone(letter: Str, from: Int, to: Int) -> Platform? {
  first = `{"letter": "A", "from_cm": 10, "to_cm": 50}`
  second = json.object().put("letter", letter).put("from_cm", from).put("to_cm", to).finish()
  json.try_decode<Platform>(`{"name": "1", "length_cm": 100, "zones": [` + "{first}, {second}]}")
}

test "zones are lettered, in order and on the platform" {
  expect with_second_zone("B", each(50, 60), 100) is not none
  expect with_second_zone(each("A", "b", "", "BB"), 50, 100) is none
  expect with_second_zone("B", 49, 100) is none
  expect with_second_zone("B", 0, 10) is none
  expect with_second_zone("B", 50, each(50, 101)) is none
}
