import ./composition { ListedUnit }
import ./samples { call, journey_of, northbound, one_hop, part, unit }

fn told(calls: [Call], trains: [List<ListedUnit>], start: Size, end: Size) -> Text {
  advice = advise(journey_of(calls, trains), start, end)
  carriages = advice.spots.map(spot => "{spot.carriage.id.unit}.{spot.carriage.id.number}")
  letters = advice.waiting.zones.map(zone => zone.letter).join("")
  "{carriages.join(" ")} in {letters}{if advice.waiting.is_shared { ", shared" } else { "" }}"
}

test "after a reversal, it's the rear that becomes the front part of a split" {
  trains: List<List<ListedUnit>> = [[unit(40, 2)], [unit(50, 4)]]
  expect told(northbound(), trains, 2, 4) == "40.1 40.2 50.1 50.2 50.3 50.4 in ABC"
  expect told(northbound(), trains, 2, 5) == "50.1 50.2 50.3 50.4 in BC"
  expect told(northbound(), trains, 2, 6) == "40.1 40.2 in A"
  expect told(northbound(), trains, 4, 6) == "40.2 40.1 in C"
}

test "nothing is offered where only a part that joins later goes" {
  expect told(northbound(), [[unit(40, 2)], [unit(50, 4)]], 0, 5) == " in "
}

test "a short platform there rules out the rear, or after a reversal the front" {
  var calls = one_hop()
  calls[1].platform = platform.Platform { name: "2", length: 7499 }
  expect told(calls, [[unit(40, 4)]], 0, 1) == "40.1 40.2 in A"

  calls[0].departs[0].reverses = true
  expect told(calls, [[unit(40, 4)]], 0, 1) == "40.3 40.4 in B"
}

test "a carriage that's off the platform here isn't offered" {
  var calls = one_hop()
  calls[0].front = -1
  expect told(calls, [[unit(40, 4)]], 0, 1) == "40.2 40.3 40.4 in B"
}

test "nothing is offered where the doors stay shut" {
  var calls = one_hop()
  calls[each(0, 1)].doors_open = false
  expect told(calls, [[unit(40, 2)]], 0, 1) == " in "
}

test "a closed carriage isn't offered, and nor is its zone" {
  var only = unit(40, 4)
  only.carriages[3].is_closed = true
  expect told(one_hop(), [[only]], 0, 1) == "40.1 40.2 40.3 in A"
}

test "a zone that both parts of a split stand in is only named with a warning" {
  calls = [
    call("Zwolle", [1], [part(1, 1), part(2, 1)]),
    call("Meppel", [1], []),
    call("Kampen", [2], []),
  ]
  expect told(calls, [[unit(40, 1), unit(50, 3)]], 0, 1) == "40.1 in A, shared"
  expect told(calls, [[unit(40, 1), unit(50, 3)]], 0, 2) == "50.1 50.2 50.3 in B"
}

test "a platform with no zones still gets its carriages" {
  var calls = one_hop()
  calls[0].platform = platform.Platform { name: "2", length: 9000 }
  expect told(calls, [[unit(40, 2)]], 0, 1) == "40.1 40.2 in "
}
