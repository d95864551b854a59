// When the services are read again, and what comes of it.
import server/scenarios { CommandResult, Peers, checkpoint, run_command }
import ../main { with_services }
import ../planner
import ../samples { composition_json, northbound, plan_json, unit }
import ./demo {
  changed, demo_composition, demo_out_of_order, demo_plan, demo_with_sizes, with_field,
}
import ./fakes { FakeServices, Reply }
import ./outcomes { has_positions, lacks_composition, lacks_positions, refused }

with scenarios
with Peers = FakeServices()

test "when the services agree, each is asked once" {
  with_services(() => {
    since = checkpoint()
    run = run_command("1 gouda")
    expect has_positions(run, 7) and run.stderr == ""
    expect since.outgoing_calls("GET").size == 2
  })
}

test "whichever service is behind, a reread lets it catch up" {
  with_services(() => {
    behind: List<Reply> = [:revision(7), :revision(8)]
    ahead: List<Reply> = [:revision(8)]
    if each(true, false) {
      Peers.will_reply(behind, ahead)
    } else {
      Peers.will_reply(ahead, behind)
    }

    since = checkpoint()
    expect has_positions(run_command("1 Gouda"), 8)
    expect since.outgoing_calls("GET").size == 4
  })
}

test "the services may overtake each other, and agree on the last read" {
  with_services(() => {
    Peers.will_reply([:revision(7), :revision(9)], [:revision(8), :revision(8), :revision(9)])
    expect has_positions(run_command("1 Gouda"), 9)
  })
}

test "after three reads a second apart, it gives up on positions and says so" {
  with_services(() => {
    Peers.will_reply([:revision(7)], [:revision(8)])
    (since, started) = (checkpoint(), Clock.now())
    run = run_command("1 Gouda")
    expect lacks_positions(run) and run.stdout.contains("revision 7, and the composition at 8")
    expect since.outgoing_calls("GET").size == 6
    expect 2s <= Clock.now() - started < 3s
  })
}

test "units that don't fit the plan are a disagreement, even at the same revision" {
  misfit = Reply.body(composition_json([[unit(407, 2)]]))
  with_services(() => {
    Peers.will_reply([:revision(7)], [misfit])
    expect lacks_positions(run_command("1 Gouda"))

    Peers.will_reply([:revision(7)], [misfit, :revision(7)])
    expect has_positions(run_command("1 Gouda"), 7)
  })
}

// ## A reread that goes wrong

test "if a service goes down before the reread, the plan is still told" {
  with_services(() => {
    Peers.will_reply([:revision(7), :status(503)], [:revision(8)])
    run = run_command("1 Gouda")
    expect lacks_positions(run) and run.stderr.contains("can't reread the plan")

    Peers.will_reply([:revision(8)], [:revision(7), :status(503)])
    expect lacks_positions(run_command("1 Gouda"))
  })
}

test "a plan that's unusable at a reread leaves the last one, without positions" {
  newer = demo_plan(revision: 8)
  flawed: List<(Text, Text)> = [
    (plan_json([], revision: 8, train: 545), "has no call for train 545"),
    (changed(newer, "reverses", "reverse"), `reverse"`),
    (changed(newer, "Assen", "e".repeat(201)), "200 bytes"),
    (demo_out_of_order(revision: 8), "can't reread the plan: train 545 leaves"),
  ]
  (planned, reason) = flawed[each(0..flawed.size)]
  with_services(() => {
    Peers.will_reply([:body(demo_plan()), :body(planned)], [:body(demo_composition(revision: 8))])
    run = run_command("545 Gouda")
    expect lacks_positions(run) and run.stderr.contains(reason)
    expect run.stdout.ends_with("""
      Train 545 reverses at Utrecht Centraal.
      The train divides at Zwolle.

      To                   Time   Advice
      Utrecht Centraal     10:49  the train doesn't divide on the way
      Amersfoort Centraal  11:04  the train doesn't divide on the way
      Zwolle               11:45  the train doesn't divide on the way
      Meppel               12:01  ask which part goes there: the train divides at Zwolle
      Leeuwarden           12:46  ask which part goes there: the train divides at Zwolle
      Assen                12:25  ask which part goes there: the train divides at Zwolle
      Groningen            12:42  ask which part goes there: the train divides at Zwolle

      """)
  })
}

test "a composition that's unusable at a reread isn't used" {
  flawed: List<(Text, Text)> = [
    (with_field(demo_composition(), `"Closed": true`, `"number": 1,`), "Closed"),
    (demo_with_sizes(497, 4), "500 carriages"),
  ]
  (composed, reason) = flawed[each(0..flawed.size)]
  with_services(() => {
    Peers.will_reply([:body(demo_plan())], [:body(demo_composition(revision: 6)), :body(composed)])
    expect lacks_composition(run_command("545 Gouda"), reason)
  })
}

test "a plan that's withdrawn before the reread isn't told" {
  with_services(() => {
    Peers.will_reply([:revision(7), :status(404)], [:revision(8)])
    expect run_command("1 Gouda") == refused(1, "there's no plan for train 1")
  })
}

// ## A plan that may be out of date

test "services that agree by going back to an older revision give no positions" {
  with_services(() => {
    gone_back: List<Reply> = [:revision(8), :revision(7)]
    behind: List<Reply> = [:revision(7)]
    if each(true, false) {
      Peers.will_reply(gone_back, behind)
    } else {
      Peers.will_reply(behind, gone_back)
    }

    run = run_command("1 Gouda")
    expect lacks_positions(run) and run.stdout.contains("may be out of date")
  })
}

test "a plan that's known to be behind is told as such, even if the composition is then lost" {
  with_services(() => {
    Peers.will_reply([:revision(7)], [:revision(8), :status(each(404, 503))])
    run = run_command("1 Gouda")
    expect lacks_positions(run) and run.stdout.contains("may be out of date")
  })
}

test "an unknown field is named even if the plan is known to be behind" {
  ahead = demo_composition(revision: 8)
  misspelt = with_field(ahead, `"Closed": true`, `"number": 1,`)
  with_services(() => {
    Peers.will_reply([:body(demo_plan())], [:body(ahead), :body(misspelt)])
    run = run_command("545 Gouda")
    expect lacks_positions(run) and run.stdout.contains("may be out of date")
    expect run.stderr.contains("Closed")
  })
}

test "a refusal from a disputed plan says that the plan may be out of date" {
  with_services(() => {
    Peers.will_reply([:revision(7)], [:revision(8)])
    expect run_command("1 Groningen") == CommandResult {
      exit_code: 1,
      stderr: "which-carriage: train 1 ends at Groningen\n"
        + "which-carriage: that may be out of date, because the plan and the composition disagree\n",
    }
  })
}

test "a refusal from a plan that can't be reread says that too" {
  empty = plan_json([], revision: 8, train: 545)
  with_services(() => {
    Peers.will_reply([:body(demo_plan()), :body(empty)], [:body(demo_composition(revision: 8))])
    expect run_command("545 gn") == CommandResult {
      exit_code: 1,
      stderr: """
        which-carriage: can't reread the plan: the answer has no call for train 545
        which-carriage: train 545 ends at gn
        which-carriage: that may be out of date, because the plan and the composition disagree

        """,
    }
  })
}

test "whatever is asked, the answer tells of a disagreement just if there is one" {
  var calls = northbound()
  calls[0] = planner.Call { ..calls[0], name: "Gouda", time: "09:15" }
  calls[3].doors_open = false
  planned = Reply.body(plan_json(calls))
  misfit = Reply.body(composition_json([]))
  (composed, disagrees) = each(
    (Reply.revision(7), false),
    (Reply.status(404), false),
    (Reply.revision(6), true),
    (Reply.revision(8), true),
    (misfit, true),
  )

  stations = calls.map(call => call.station) + ["Gouda", "Breda"]
  question = "1 {stations[each(0..stations.size)]}{each("", " --at 10:00", " --at 11:00")}"
    + each("", " --to Groningen", " --to Paris")
  with_services(() => {
    Peers.will_reply([planned], [composed])
    run = run_command(question)
    expect (run.stdout + run.stderr).contains("the plan and the composition disagree") == disagrees
  })
}

// ## Every order of events

// What a service has at one read. Its revisions may come in any order.
type State = at(Int) | damaged | withdrawn

fn each_state() -> State { each(State.at(7), :at(8), :at(9), :damaged, :withdrawn) }

fn replies(states: [State]) -> List<Reply> {
  states.map(state => match state {
    :at(revision) => Reply.revision(revision)
    :damaged => Reply.body("<html>")
    :withdrawn => Reply.status(404)
  })
}

// The last of these plans is in doubt if a newer revision has been seen, or the composition that's
// read with it has another.
fn is_in_doubt(plans: [State], compositions: [State]) -> Bool {
  some(:at(planned)) = plans.last() else return false
  (plans + compositions).any(state => state is :at(seen) and seen > planned)
    or (compositions.last() is some(:at(composed)) and composed != planned)
}

test "whatever the services say at each read, there are positions just if both reach the newest" {
  var plans: List<State> = [each_state()], compositions: List<State> = [each_state()]
  while plans.size < 3 and is_in_doubt(plans, compositions) {
    plans.push(each_state())
    compositions.push(each_state())
  }

  last = plans.size - 1
  is_disputed = is_in_doubt(plans, compositions) or plans[last] is :damaged
  with_services(() => {
    Peers.will_reply(replies(plans), replies(compositions))
    since = checkpoint()
    run = run_command("1 Gouda")
    expect since.outgoing_calls("GET /plans").size == last + 1
    match (plans[last], compositions[last]) {
      (:withdrawn, _) => expect run == refused(1, "there's no plan for train 1")
      (:damaged, _) if last == 0 => expect run.exit_code == 3 and run.stdout == ""
      _ if is_disputed => {
        expect lacks_positions(run) and run.stdout.contains("the plan and the composition disagree")
        expect run.stdout.contains("The stops below may be out of date.")
      }
      (_, :at(revision)) => expect has_positions(run, revision)
      else => expect lacks_positions(run) and run.stdout.contains("composition isn't available")
    }
  })
}

test "whatever the network does, positions only come from the revision that both reach" {
  with_services(() => {
    Peers.will_reply([:revision(6), :revision(8)], [:revision(7), :revision(7), :revision(8)])
    run = simulate(() => run_command("1 Gouda"))
    match run.exit_code {
      0 => expect has_positions(run, 8)
      3 => expect run.stdout == ""
      4 => expect lacks_positions(run)

      // The simulation also breaks standard output, and sends SIGKILL and SIGTERM.
      5 => expect run.stderr.contains("standard output")
      else => expect run.exit_code is 137 | 143 and not run.stdout.contains("407")
    }
  })
}
