import ../samples { call, northbound, plan_of, whole }
import ../time_of_day { Minute, clock }

type Wait = Int where 0 <= it <= 12 * 60

// The four legs up to Zwolle and the two beyond it, as the stops that they leave and reach.
const legs = [(0, 2), (1, 2), (2, 3), (3, 4), (4, 5), (4, 6)]

test "a plan is refused just if one of its trains takes over 12 hours to its next call" (
  at_gouda: Minute,
  waits: [Wait; 6],
  excess: Wait,
) {
  slow: Int? = each(none, 0, 1, 2, 3, 4, 5)
  var minutes = List.filled(7, minutes_a_day + at_gouda)
  for leg, (from, to) in legs {
    wait = if leg == slow { 12 * 60 + 1 + excess % 719 } else { waits[leg] }
    if to == 2 { minutes[from] = minutes[to] - wait } else { minutes[to] = minutes[from] + wait }
  }

  var calls = northbound()
  for at, minute in minutes { calls[at].time = clock(minute) }
  if slow is some(leg) {
    (from, to) = (calls[legs[leg].0], calls[legs[leg].1])
    trains = [1, 2, 1, 1, 3, 1]
    expect complaint_about(calls) is some(why)
      and why.starts_with(
        "train {trains[leg]} leaves {from.name} at {from.time} and reaches {to.name} at {to.time},"
      )
  } else {
    expect plan_of(calls) succeeds
  }
}

test "the calls of a leg that's out of time are named whole, and can't control the terminal" {
  (name, shown) = ("\u{1b}\n".repeat(100), "\u{fffd}".repeat(200))
  calls: List<Call> = [call(name, [1], [whole(1)]), Call { ..call(name, [1], []), time: "09:59" }]
  expect complaint_about(calls) is some(why)
    and why.contains("leaves {shown} at 10:00 and reaches {shown} at 09:59, ")
}

fn complaint_about(calls: [Call]) -> Text? {
  _ = plan_of(calls) catch flaw { return "{flaw}" }
  none
}
