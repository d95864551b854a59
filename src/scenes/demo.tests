// The answers in demo/, as they are and with one thing changed.
import json
import ../planner

const plan_file: Str = embed "../../demo/plans/545"
const composition_file: Str = embed "../../demo/compositions/545"

pub fn demo_plan(revision: Int = 7) -> Text { at_revision(plan_file, revision) }

pub fn demo_composition(revision: Int = 7) -> Text { at_revision(composition_file, revision) }

fn at_revision(answer: Str, revision: Int) -> Text {
  changed(answer, `"revision": 7`, "\"revision\": {revision}")
}

// Replaces the first `before`, which has to be there.
pub fn changed(answer: Str, before: Str, after: Str) -> Text {
  (head, some(tail)) = answer.cut_text(before) else panic("the answer has no {before}")
  "{head}{after}{tail}"
}

pub fn with_field(answer: Str, field: Str, beside: Str) -> Text {
  changed(answer, beside, "{field}, {beside}")
}

// The seconds that the train stands at each. With none at Zwolle, the field is left out.
pub fn demo_with_dwell(gouda: Int, zwolle: Int?) -> Text {
  at_zwolle = if zwolle is some(seconds) { "\"stands_s\": {seconds}," } else { "" }
  planned = changed(demo_plan(), `"stands_s": 300,`, at_zwolle)
  changed(planned, `"stands_s": 180`, "\"stands_s\": {gouda}")
}

// The demo's plan, with Amersfoort 11:04 listed before Utrecht 10:49.
pub fn demo_out_of_order(revision: Int = 7) -> Text {
  var listing = json.decode<planner.Listing>(demo_plan(revision))
  listing.calls.swap(3, 4)
  json.encode(listing)
}

// Closes the first carriages of unit 4011.
pub fn demo_with_closed(count: Int) -> Text {
  var composed = demo_composition()
  for number in 1..=count {
    composed = with_field(composed, `"closed": true`, "\"number\": {number},")
  }

  composed
}

// Gives units 4011 and 4240, which have 3 and 4 carriages, more at the front.
pub fn demo_with_sizes(first: Size, second: Size) -> Text {
  var composed = demo_composition()
  for (number, extra) in [(4011, first - 3), (4240, second - 4)] {
    start = "{number}, \"carriages\": ["
    added = List.filled_by(extra, at => "\{\"number\": {at + 5}, \"length_cm\": 2700},")
    composed = changed(composed, start, start + added.join(""))
  }

  composed
}
