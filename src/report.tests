import ./composition { ListedUnit }
import ./platform { Platform }
import ./samples { call, composition_of, northbound, part, plan_of, unit, whole }

fn reported(calls: [Call], trains: [List<ListedUnit>], start: Size) -> Text {
  with_positions(journey.follow(plan_of(calls), composition_of(trains)), 1, start)
}

test "there's a diagram, and advice for every destination" {
  var calls = northbound()
  calls[5].platform = Platform { name: "2", length: 6000 }
  expect reported(calls, [[unit(40, 2)], [unit(50, 4)]], 2) == """
    Train 1 at Gouda, 10:00, platform 1

    Unit      <----- 40 ------ <-------------- 50 --------------
    Carriage  [  1   ][   2   ][  1   ][   2   ][  3   ][   4   ]
    Platform  |====== A =======|====== B =======|====== C =======|====== D =======|

    Unit 40 runs as far as Groningen.
    Unit 50 runs as far as Leeuwarden.
    Trains 1 and 2 are coupled here.
    Train 1 reverses at Utrecht.
    The train divides at Zwolle.

    To          Time   Zone   Board
    Utrecht     10:00  A B C  any carriage
    Zwolle      10:00  A B C  any carriage
    Leeuwarden  10:00  C      unit 50 carriages 3, 4 (short platform)
    Groningen   10:00  A      unit 40

    """
}

test "a destination with no carriage says why" {
  var calls = northbound()
  calls[3].doors_open = false
  calls[6].platform = Platform { name: "2", length: 2000 }
  expect reported(calls, [[unit(40, 2)], [unit(50, 4)]], 0).ends_with("""
    To          Time   Zone  Board
    Gouda       10:00  A     any carriage
    Utrecht     10:00  -     none: the doors stay shut there
    Zwolle      10:00  A     any carriage
    Leeuwarden  10:00  -     none: no carriage from here goes there
    Groningen   10:00  -     none: no open carriage is beside both platforms

    """)
}

test "a unit that's left behind, a closed carriage and a shared zone are pointed out" {
  var front = unit(40, 2)
  front.carriages[0].is_closed = true
  calls = [call("Zwolle", [1], [part(1, 1), part(none, 1)]), call("Meppel", [1], [])]
  expect reported(calls, [[front, unit(50, 2)]], 0).ends_with("""
    Unit 40 runs as far as Meppel.
    Unit 50 takes no passengers from here.
    The train divides here.

    To      Time   Zone  Board
    Meppel  10:00  A*    unit 40 carriage 2

    * A wrong carriage stops in this zone too, so check the numbers as you board.
    A carriage marked x is closed.

    """)
}

test "a station's name can't control the terminal or add a line" {
  calls = [call("Zw\u{1b}[2J", [1], [whole(1)]), call("Me\nforged", [1], [])]
  text = reported(calls, [[unit(40, 2)]], 0)
  expect not text.contains("\u{1b}") and not text.contains("\nforged")
}

test "without positions, it says why, and still warns of a split" {
  var calls = northbound()
  calls[3].doors_open = false
  expect without_positions(plan_of(calls), 1, 2, :revisions(plan: 7, composition: 8)) == """
    Train 1 at Gouda, 10:00, platform 1

    No positions are given, because the plan and the composition disagree.
    The plan is at revision 7, and the composition at 8.
    The stops below may be out of date.
    Check the signs or ask staff, and ask too whether your platform is short.

    Trains 1 and 2 are coupled here.
    Train 1 reverses at Utrecht.
    The train divides at Zwolle.

    To          Time   Advice
    Utrecht     10:00  the doors stay shut there
    Zwolle      10:00  the train doesn't divide on the way
    Leeuwarden  10:00  ask which part goes there: the train divides at Zwolle
    Groningen   10:00  ask which part goes there: the train divides at Zwolle

    """
}

test "every reason for having no positions is given" {
  cases: List<(Disagreement?, Text)> = [
    (none, "composition isn't available"),
    (:no_units(train: 2), "no units for train 2"),
    (:unplanned(train: 9), "units for train 9, which the plan doesn't start"),
    (:wrong_count(station: "Zwolle"), "different numbers of units at Zwolle"),
  ]
  for (disagreement, reason) in cases {
    text = without_positions(plan_of(northbound()), 1, 2, disagreement)
    expect text.contains("No positions are given") and text.contains(reason)
  }
}
