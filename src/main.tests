// The command line and the settings. The other tests of the whole command are in scenes/, by
// subject.
import server/scenarios { Peers, peer_address, run_command }
import ./scenes/fakes { FakeServices, ask }
import ./scenes/outcomes { refused }

with scenarios
with Peers = FakeServices()

// Runs the scene on a simulated machine, where `run_command` runs the real main against the fakes.
pub fn with_services(scene: fn()) {
  variables: [Str] = [
    "PLANS_URL={peer_address("planner")}",
    "COMPOSITIONS_URL={peer_address("depot")}",
  ]
  scenarios.run(main, autostart: false, settings: variables, scene)
}

test "a wrong command line exits with 2" {
  with_services(() => {
    expect run_command(each("", "1", "../1 Gouda", "1 Gouda --at noon")).exit_code == 2
  })
}

test "it says which setting is missing" {
  scenarios.run(main, autostart: false, () => {
    expect run_command("1 Gouda") == refused(2, "PLANS_URL isn't set")
  })
}

test "--to needs a destination" {
  with_services(() => { expect ask("545 Gouda --to").exit_code == 2 })
}
