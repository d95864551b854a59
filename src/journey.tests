import ./composition { ListedUnit }
import ./planner { Arrival, Departure }
import ./samples { call, composition_of, journey_of, northbound, part, plan_of, unit, whole }

fn two_trains() -> List<List<ListedUnit>> { [[unit(40, 2)], [unit(50, 3)]] }

fn orders(calls: [Call], trains: [List<ListedUnit>]) -> List<Text> {
  journey = journey_of(calls, trains)
  List.filled_by(calls.size, stop => {
    journey.spots(stop).map(spot => "{spot.carriage.id.unit}.{spot.carriage.id.number}").join(" ")
  })
}

test "units are followed through a coupling, a reversal and a split" {
  expect orders(northbound(), two_trains()) == [
    "40.1 40.2",
    "50.1 50.2 50.3",
    "40.1 40.2 50.1 50.2 50.3",
    "40.1 40.2 50.1 50.2 50.3",
    "50.3 50.2 50.1 40.2 40.1",
    "50.3 50.2 50.1",
    "40.2 40.1",
  ]
}

test "a part that comes in from the other end is coupled the other way round" {
  var calls = northbound()
  calls[2].arrives = [Arrival { train: 2, is_opposite: true }, Arrival { train: 1 }]
  expect orders(calls, two_trains())[2] == "50.3 50.2 50.1 40.1 40.2"

  calls[1].departs[0].reverses = true
  expect orders(calls, two_trains())[2] == "50.1 50.2 50.3 40.1 40.2"
}

test "one part of a split can reverse, and another be left behind" {
  calls = [
    call("Sittard", [1], [part(1, 1), part(none, 1), Departure { ..part(2, 1), reverses: true }]),
    call("Maastricht", [1], []),
    call("Heerlen", [2], []),
  ]
  expect orders(calls, [[unit(40, 2), unit(50, 2), unit(60, 2)]])[1..] == ["40.1 40.2", "60.2 60.1"]
}

test "parts that divide can be coupled again in another order" {
  calls = [
    call("Weert", [1], [part(1, 1), part(2, 1)]),
    call("Roermond", [2, 1], [whole(1)]),
    call("Sittard", [1], []),
  ]
  expect orders(calls, [[unit(40, 1), unit(50, 2)]])[2] == "50.1 50.2 40.1"
}

test "there's no journey unless the revisions are equal" {
  listed = composition_of(two_trains(), revision: each(6, 8))
  expect follow(plan_of(northbound()), listed) fails Disagreement.revisions(plan: 7, composition: _)
}

test "there's no journey unless the units fit the plan" {
  calls = northbound()
  (first, second, extra) = (unit(40, 2), unit(50, 3), unit(60, 1))
  expect orders(calls, [[first]]) fails Disagreement.no_units(train: 2)
  expect orders(calls, [[first], [second], [extra]]) fails Disagreement.unplanned(train: 3)
  expect orders(calls, [[first], [second, extra]]) fails Disagreement.wrong_count(station: "Zwolle")
}
