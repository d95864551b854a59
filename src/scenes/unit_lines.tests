// The lines above the table that say how far each unit runs.
import server/scenarios { Peers }
import ../main { with_services }
import ./demo { changed, demo_plan, demo_with_closed }
import ./fakes { FakeServices, ask }

with scenarios
with Peers = FakeServices()

const warned_off_4011 = "Unit 4011 runs as far as Groningen, but don't board it for that stop.\n"
  + "Unit 4240 runs as far as Leeuwarden.\n"

test "a unit that stops past the platform at its last stop comes with a warning" {
  planned = changed(demo_plan(), `"12:42", "front_cm": 1000`, `"12:42", "front_cm": 19000`)
  with_services(() => {
    run = ask("545 Gouda", planned)
    expect run.exit_code == 0 and run.stdout.contains(warned_off_4011)
    expect run.stdout.ends_with("""
      Assen                12:25  B        unit 4011
      Groningen            12:42  -        none: no open carriage is beside both platforms

      """)
  })
}

test "a closed unit comes with a warning, unless one carriage is open" {
  with_services(() => {
    run = ask("545 Gouda", composed: demo_with_closed(3))
    expect run.exit_code == 0 and run.stdout.contains(warned_off_4011)
    expect ask("545 Gouda", composed: demo_with_closed(2)).stdout
      .contains("Unit 4011 runs as far as Groningen.\n")
  })
}
