import ./composition { ListedUnit }
import ./planner { Call }
import ./platform { Platform }
import ./samples { call, journey_of, part, unit, whole }

// The best route from the first call to the last.
fn found(calls: [Call], trains: [List<ListedUnit>]) -> Text {
  halts = halts_of(journey_of(calls, trains))
  routes = best_routes(halts, 0)
  best = routes.get(calls.size - 1) else return "none"
  best.moves
    .map(move => {
      place = if move.kind is :step { " at {move.stop}" } else { "" }
      "{move.kind.name} {move.to.carriage.id.unit}.{move.to.carriage.id.number}{place}"
    })
    .join(", ")
}

// The platform is beside these of the 25 m carriages, counting from 1 at the front.
fn beside(first: Int, last: Int, dwell_seconds: planner.Seconds = 0) -> Call {
  platform = Platform { name: "1", length: u32((last - first + 1) * 2500) }
  Call { ..call("Weert", [1], [whole(1)]), platform, front: i32((1 - first) * 2500), dwell_seconds }
}

fn ending(last: Call) -> Call { Call { ..last, departs: [] } }

fn singles(count: Size) -> List<ListedUnit> { List.filled_by(count, at => unit(u32(at + 1), 1)) }

test "if a carriage goes straight there, the best route is just to board" {
  expect found([beside(1, 2), ending(beside(2, 4))], [[unit(40, 4)]]) == "board 40.2"
}

test "a walk stays in its unit, and neither enters nor passes a closed carriage" {
  calls = [beside(1, 1), ending(beside(4, 4))]
  expect found(calls, [[unit(40, 4)]]) == "board 40.1, walk 40.4"
  expect found(calls, [[unit(40, 2), unit(50, 2)]]) == "none"

  var only = unit(40, 4)
  only.carriages[each(0..4)].is_closed = true
  expect found(calls, [[only]]) == "none"
}

test "a step takes 30 seconds and one for each metre, and half a centimetre counts" {
  var units = singles(2)
  units[1].carriages[0].length = each(2499, 2500, 2501)
  dwell_seconds: planner.Seconds = each(54, 55, 56)
  calls = [beside(1, 1), beside(1, 3, dwell_seconds), ending(beside(2, 3))]
  fits = dwell_seconds == 56 or (dwell_seconds == 55 and units[1].carriages[0].length <= 2500)
  expect found(calls, [units]) == if fits { "board 1.1, step 2.1 at 1" } else { "none" }
}

test "a step needs open doors, and both carriages wholly beside the platform" {
  var calls: List<Call> = [beside(1, 1), beside(1, 2, 600), ending(beside(2, 2))]
  match each(0..3) {
    0 => calls[1].doors_open = false
    1 => calls[1].front = -1
    else => calls[1].front = 1
  }

  expect found(calls, [singles(2)]) == "none"
}

test "there's no step where I board, or where I get off" {
  expect found([beside(1, 2, 600), ending(beside(3, 3, 600))], [singles(3)]) == "none"
  expect found([beside(1, 1, 600), ending(beside(2, 3, 600))], [singles(3)]) == "none"
}

test "two steps need two calls, and there's never a third" {
  hop = beside(1, 4, 55)
  expect found([beside(1, 1), hop, ending(beside(3, 3))], [singles(4)]) == "none"
  expect found([beside(1, 1), hop, hop, hop, ending(beside(3, 3))], [singles(4)])
    == "board 1.1, step 2.1 at 1, step 3.1 at 2"
  expect found([beside(1, 1), hop, hop, hop, ending(beside(4, 4))], [singles(4)]) == "none"
}

test "a route may walk before, between and after its steps" {
  calls = [beside(1, 1), beside(2, 3, 55), beside(4, 5, 55), ending(beside(6, 6))]
  expect found(calls, [[unit(40, 2), unit(50, 2), unit(60, 2)]])
    == "board 40.1, walk 40.2, step 50.1 at 1, walk 50.2, step 60.1 at 2, walk 60.2"
}

test "fewer steps come before fewer walks" {
  calls = [beside(1, 1), beside(1, 4, 600), ending(beside(4, 4))]
  expect found(calls, [[unit(40, 4)]]) == "board 40.1, walk 40.4"
}

// Unit 2 is left behind at the second call, which brings units 1 and 3 together at the third.
fn closing_up(dwell_seconds: planner.Seconds, last: Call) -> List<Call> {
  [
    beside(1, 1),
    Call { ..beside(1, 4, 600), departs: [part(1, 1), part(none, 1), part(2, 1)] },
    Call { ..call("Venlo", [1, 2], [whole(1)]), dwell_seconds },
    ending(last),
  ]
}

test "fewer walks come before a shorter distance" {
  expect found(closing_up(55, beside(3, 3)), [singles(2) + [unit(3, 2)]])
    == "board 1.1, step 3.2 at 1"
}

test "a shorter distance comes before an earlier step" {
  expect found(closing_up(55, beside(2, 2)), [singles(3)]) == "board 1.1, step 3.1 at 2"
}

test "an earlier step comes before lower numbers, and a unit's number before a carriage's" {
  var rear = unit(40, 1)
  rear.carriages[0].number = 9
  trains: List<List<ListedUnit>> = [[unit(60, 1), rear], [unit(50, 1)]]

  // Unit 50 is coupled in between the other two, so it's as far from each.
  var calls: List<Call> = [
    call("Weert", [1], [part(1, 1), part(3, 1)]),
    Call {
      ..beside(1, 3, 55),
      arrives: [1, 2, 3].map(train => planner.Arrival { train: u32(train) }),
    },
    beside(1, 3, 55),
    ending(beside(2, 2)),
  ]
  expect found(calls, trains) == "board 40.9, step 50.1 at 1"

  calls[1].platform.length = 5000
  expect found(calls, trains) == "board 60.1, step 50.1 at 1"
}
