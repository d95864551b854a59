// The two services, as the tests in this folder see them. Those run the real main, on a simulated
// network and clock, inside main.tests' `with_services`.
import server/scenarios { CommandResult, FakeResponse, PeerRequest, Peers, run_command }
import ../samples { composition_json, northbound, plan_json, unit }
import ./demo { demo_composition, demo_plan }

with Peers = FakeServices()

// What a service answers to one read. A revision is that of the northbound train.
pub type Reply = revision(Int) | status(Int) | body(Text)

// Each service gives its replies in turn, and then keeps giving the last.
pub shared type FakeServices {
  plans: List<Reply> = [:revision(7)],
  compositions: List<Reply> = [:revision(7)],
}

pub fn FakeServices.new() -> FakeServices { FakeServices {} }

pub FakeServices is Peers {
  fn respond(edit self, request: PeerRequest) -> FakeResponse {
    expect request.header("cache-control") == "no-cache"
    match request.route {
      ["GET", "plans", "1" | "99" | "545"] if request.peer == "planner" => {
        next_reply(edit @plans, northbound_plan)
      }
      ["GET", "compositions", "1" | "99" | "545"] if request.peer == "depot" => {
        next_reply(edit @compositions, northbound_composition)
      }
      else => FakeResponse { status: 404 }
    }
  }
}

fn next_reply(edit replies: List<Reply>, body_at: fn(Int) -> Text) -> FakeResponse {
  reply = if replies.size > 1 { replies.remove(0) } else { replies[0] }
  match reply {
    :revision(revision) => FakeResponse { body: body_at(revision) }
    :status(status) => FakeResponse { status }
    :body(body) => FakeResponse { body }
  }
}

pub fn FakeServices.will_reply(edit self, plans: [Reply], compositions: [Reply]) {
  @plans = plans
  @compositions = compositions
}

pub fn northbound_plan(revision: Int) -> Text { plan_json(northbound(), revision) }

// Each revision has other units, so the advice shows which one it came from.
pub fn northbound_composition(revision: Int) -> Text {
  composition_json([[unit(u32(400 + revision), 2)], [unit(u32(500 + revision), 4)]], revision)
}

// Runs the command against services that give these answers at every read. With none for the
// composition, that service doesn't know the train.
pub fn ask(
  question: Str,
  planned: Str = demo_plan(),
  composed: Str? = demo_composition(),
) -> CommandResult {
  composition: Reply = if composed is some(body) { :body(body) } else { :status(404) }
  Peers.will_reply([:body(planned)], [composition])
  run_command(question)
}
