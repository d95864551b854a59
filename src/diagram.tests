import ./composition { ListedCarriage, ListedUnit }
import ./platform { Facing, Platform, Zone }
import ./samples { call, composition_of, northbound, part, plan_of, unit, whole }
import ./train

fn drawn(calls: [Call], trains: [List<ListedUnit>], stop: Size) -> Text {
  draw(journey.follow(plan_of(calls), composition_of(trains)), stop)
}

test "a train that reverses here points the way it will leave" {
  expect drawn(northbound(), [[unit(40, 2)], [unit(50, 3)]], 3) == """
    Unit       ----- 40 ------> --------- 50 ---------->
    Carriage  [  1   ][   2   ][  1   ][   2   ][  3   ]
    Platform  |====== A =======|====== B =======|====== C =======|====== D =======|

    """
}

test "a train that faces the far end is drawn from the right, with what each unit does" {
  departs = [part(1, 1), part(none, 1), Departure { ..part(2, 1), reverses: true }]
  calls = [
    Call { ..call("Sittard", [1], departs), front: 17_500, facing: :end },
    call("Maastricht", [1], []),
    call("Heerlen", [2], []),
  ]
  expect drawn(calls, [[unit(40, 2), unit(50, 2), unit(60, 2)]], 0) == """
    Unit              <----- 60 ------ ...... 50 ....... ----- 40 ------>
    Carriage          [   2   ][  1   ][   2   ][  1   ][   2   ][  1   ]
    Platform  |====== A =======|====== B =======|====== C =======|====== D =======|

    """
}

test "it shows a closed carriage, an overhang and platform that has no zone" {
  var calls: List<Call> = [call("Meppel", [1], [whole(1)]), call("Assen", [1], [])]
  calls[0].front = -2500
  calls[0].platform = Platform {
    name: "2",
    length: 6000,
    zones: [Zone { letter: "K", from: 1000, to: 4000 }],
  }

  var only = unit(40, 4)
  only.carriages[1].is_closed = true
  expect drawn(calls, [[only]], 0) == """
    Unit      <------------------------------- 40 -------------------------------
    Carriage  [       1       ][       x       ][       3       ][       4       ]
    Platform                   |=====|======== K =========|============|

    """
}

test "every carriage and zone is drawn in order, whatever the sizes" (
  first: train.Centimetres,
  others: List<train.Centimetres>,
  front: i32,
  facing: Facing,
) {
  lengths = [first] + others
  carriages =
    List.filled_by(lengths.size, at => { ListedCarriage { number: u32(at), length: lengths[at] } })
  calls = [Call { ..call("Meppel", [1], [whole(1)]), front, facing }, call("Assen", [1], [])]
  rows = drawn(calls, [[ListedUnit { number: 40, carriages }]], 0)
    .lines()
    .map(row => { row[10..].replace(" ", "").replace("=", "") })

  numbers = carriages.map(carriage => "[{carriage.number}]")
  expect rows[1] == (if facing is :start { numbers } else { numbers.reversed() }).join("")
  expect rows[2] == "|A|B|C|D|"
}
