// Finding the call where I board, and what I'm told if there's none.
import server/scenarios { Peers, run_command }
import ../main { with_services }
import ../planner
import ../samples { northbound, plan_json }
import ./fakes { FakeServices, ask, northbound_composition }
import ./outcomes { has_positions, refused }

with scenarios
with Peers = FakeServices()

test "a departure that doesn't exist is refused" {
  with_services(() => {
    expect run_command("9 Gouda") == refused(1, "there's no plan for train 9")
    expect run_command("1 Groningen") == refused(1, "train 1 ends at Groningen")
  })
}

test "if the station or the time isn't found, the train's calls are listed" {
  calls = "Rotterdam (RO) 10:00, Gouda (GO) 10:00, Utrecht (UT) 10:00, Zwolle (ZW) 10:00, "
    + "Groningen (GR) 10:00"
  with_services(() => {
    expect run_command(each("1 Breda", "1 Rotter", "1 GO --at 11:00"))
      == refused(1, "train 1 has no such call. Its calls are \"{calls}\"")
  })
}

test "the list of a long train's calls isn't cut short" {
  var calls = List.filled_by(60, at => samples.call("Station {at}", [1], [samples.whole(1)]))
  calls.push(samples.call("Terminus", [1], []))
  listed = calls.map(call => "{call.name} ({call.station}) 10:00").join(", ")
  with_services(() => {
    expect ask("1 Breda", plan_json(calls), none).stderr
      == "which-carriage: train 1 has no such call. Its calls are \"{listed}\"\n"
  })
}

test "a name in the list of calls can't control the terminal or add a line" {
  var calls = northbound()
  calls[0].name = "Ro\u{1b}[2J\nforged"
  with_services(() => {
    run = ask("1 Breda", plan_json(calls), northbound_composition(7))
    expect run.stderr.contains("are \"Ro\u{fffd}[2J\u{fffd}forged (RO) 10:00, ")
  })
}

test "a train that leaves twice is boarded by its time" {
  var calls = northbound()
  calls[0] = planner.Call { ..calls[0], name: "Gouda", time: "09:15" }
  (planned, composed) = (plan_json(calls), northbound_composition(7))
  with_services(() => {
    expect ask("1 Gouda", planned, composed)
      == refused(1, `train 1 leaves Gouda more than once, so give --at one of "09:15, 10:00"`)
    expect has_positions(ask("1 Gouda --at 10:00", planned, composed), 7)
  })
}

test "a train can't be boarded where its doors stay shut" {
  var calls = northbound()
  calls[2].doors_open = false
  with_services(() => {
    expect ask("1 Gouda", plan_json(calls), northbound_composition(7))
      == refused(1, "train 1 doesn't open its doors at Gouda")
  })
}
