// The advice that's given on the plan alone.
import server/scenarios { CommandResult, Peers }
import ../main { with_services }
import ../planner { Call }
import ../samples { part, plan_json, whole }
import ./demo { demo_composition }
import ./fakes { FakeServices, ask }
import ./outcomes { lacks_positions }

with scenarios
with Peers = FakeServices()

test "advice without positions has no routes" {
  behind = demo_composition(revision: 6)
  with_services(() => {
    expect ask("545 RTD", composed: behind) == CommandResult {
      exit_code: 4,
      stdout: """
        Train 545 at Rotterdam Centraal, 10:05, platform 14

        No positions are given, because the plan and the composition disagree.
        The plan is at revision 7, and the composition at 6.
        The stops below may be out of date.
        Check the signs or ask staff, and ask too whether your platform is short.

        Trains 545 and 1745 are coupled at Gouda.
        Train 545 reverses at Utrecht Centraal.
        The train divides at Zwolle.

        To                   Time   Advice
        Gouda                10:24  the train doesn't divide on the way
        Utrecht Centraal     10:49  the train doesn't divide on the way
        Amersfoort Centraal  11:04  the train doesn't divide on the way
        Zwolle               11:45  the train doesn't divide on the way
        Meppel               12:01  ask which part goes there: the train divides at Zwolle
        Leeuwarden           12:46  ask which part goes there: the train divides at Zwolle
        Assen                12:25  ask which part goes there: the train divides at Zwolle
        Groningen            12:42  ask which part goes there: the train divides at Zwolle

        """,
    }
  })
}

test "advice without positions is whole, even if I name my stop" {
  composed: Text? = each(none, demo_composition(revision: 6))
  with_services(() => {
    run = ask("545 Gouda --to Groningen", composed: composed)
    expect lacks_positions(run) and run == ask("545 Gouda", composed: composed)
  })
}

// ## A train that divides twice

fn dividing_twice() -> List<Call> {
  [
    samples.call("A", [1], [whole(1)]),
    Call { ..samples.call("B", [1], [part(1, 2), part(2, 1)]), time: "10:10" },
    Call { ..samples.call("X", [2], []), time: "10:20" },
    Call { ..samples.call("C", [1], [part(1, 1), part(3, 1)]), time: "10:30" },
    Call { ..samples.call("D", [1], []), time: "10:40" },
    Call { ..samples.call("E", [3], []), time: "10:50" },
  ]
}

fn table_in(run: CommandResult) -> Text {
  expect run.exit_code == 4
  run.stdout.cut_text("Advice\n").1 else panic("there's no table")
}

test "without positions, I'm told the first split on my way as well as the last" {
  beyond_b = """
    X   10:20  ask which part goes there: the train divides at B
    C   10:30  ask which part goes there: the train divides at B
    D   10:40  ask which part goes there: the train divides at B and again at C
    E   10:50  ask which part goes there: the train divides at B and again at C

    """
  planned = plan_json(dividing_twice())
  with_services(() => {
    expect table_in(ask("1 A", planned, none))
      == "B   10:10  the train doesn't divide on the way\n" + beyond_b
    expect table_in(ask("1 B", planned, none)) == beyond_b
    expect table_in(ask("1 C", planned, none)) == """
      D   10:40  ask which part goes there: the train divides at C
      E   10:50  ask which part goes there: the train divides at C

      """
  })
}

test "two splits at one station are both named" {
  var calls = dividing_twice()
  calls[3] = Call { ..calls[3], station: "B", name: "B" }
  with_services(() => {
    expect table_in(ask("1 A", plan_json(calls), none)).ends_with("divides at B and again at B\n")
  })
}
