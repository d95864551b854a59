import ../model { Railway, Script }
import ../samples { northbound, plan_of }
import ./printed { read_paragraphs, read_table, true_changes }

test "without positions, it says why, and still warns of a split" {
  var calls = northbound()
  calls[3].doors_open = false
  expect after_disagreement(plan_of(calls), 1, 2, :revisions(plan: 7, composition: 8)) == """
    Train 1 at Gouda, 10:00, platform 1

    No positions are given, because the plan and the composition disagree.
    The plan is at revision 7, and the composition at 8.
    The stops below may be out of date.
    Check the signs or ask staff, and ask too whether your platform is short.

    Trains 1 and 2 are coupled here.
    Train 1 reverses at Utrecht.
    The train divides at Zwolle.

    To          Time   Advice
    Utrecht     10:00  the doors stay shut there
    Zwolle      10:00  the train doesn't divide on the way
    Leeuwarden  10:00  ask which part goes there: the train divides at Zwolle
    Groningen   10:00  ask which part goes there: the train divides at Zwolle

    """
}

test "every reason for having no positions is given" {
  cases: List<(Disagreement, Text)> = [
    (:superseded(plan: 7, newest: 8), "revision 7, and a service has already been at 8"),
    (:no_units(train: 2), "no units for train 2"),
    (:unplanned(train: 9), "units for train 9, which the plan doesn't start"),
    (:wrong_count(station: "Zwolle"), "different numbers of units at Zwolle"),
  ]
  plan = plan_of(northbound())
  for (disagreement, reason) in cases {
    text = after_disagreement(plan, 1, 2, disagreement)
    expect text.contains("No positions are given") and text.contains(reason)
  }

  alone = with_no_composition(plan, 1, 2)
  expect alone.contains("No positions are given") and alone.contains("composition isn't available")
}

// ## Reading it back, on the model railway

test "without positions, every stop is told with its first and last split, and nothing more" (
  script: Script,
) {
  railway = Railway(script)
  plan = railway.followed().plan
  for start in railway.boarding_stops() {
    (here, ahead) = (railway.visits[start], railway.ahead_of(start))
    found = read_paragraphs(after_disagreement(plan, 1, start, :revisions(plan: 7, composition: 8)))
    expect found[1].starts_with(
      "No positions are given, because the plan and the composition disagree."
    )
    expect found[2..found.size - 1].join("\n") == true_changes(here, ahead).join("\n")

    expect read_table(found[found.size - 1]) == ahead.map(there => {
      on_the_way =
        there.behind.keys().filter(at => at == start or railway.visits[at].behind.has(start))
      splits = on_the_way.filter(at => railway.visits[at].parts_sent > 1).sorted()
      row: List<Text> = [
        there.name,
        there.time,
        match splits {
          _ if not there.doors_open => "the doors stay shut there"
          [] => "the train doesn't divide on the way"
          [only] => "ask which part goes there: the train divides at Station {only}"
          [first, .., last] => "ask which part goes there: the train divides at Station {first} "
            + "and again at Station {last}"
        },
      ]
      row
    })
  }
}

test "whoever waits to ask until the first call that a row names is still in the right train" (
  script: Script,
) {
  railway = Railway(script)
  plan = railway.followed().plan
  for start in railway.boarding_stops() {
    (here, ahead) = (railway.visits[start], railway.ahead_of(start))
    found = read_paragraphs(with_no_composition(plan, 1, start))
    for at, row in read_table(found[found.size - 1]) {
      if not ahead[at].doors_open { continue }

      // With no call named, they never ask, and stay in until the destination.
      named = row[2].cut_text("divides at ").1?.cut_text(" and again at ")
      asked_at = railway.visits.first_where(visit => visit.name == (named?.0 else row[0]))
      expect asked_at is some(visit) and here.cars.all(car => visit.find(car) is not none)
    }
  }
}
