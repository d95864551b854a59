// The fields that README.md lists for each place in an answer. Any other is refused, since it may
// be a misspelling of one that would then take its default.
//
// json.decode_strict would do that too, but it also refuses a null list and 7.0 for 7, which
// adapters in Go and Python write.
import json { Node }

pub fn check_plan(top: Node) {
  allow(top, ["train", "revision", "calls"])
  for call in items(top.at("calls")) {
    allow(call, [
      "station", "name", "time", "platform", "front_cm", "facing", "doors_open", "stands_s",
      "arrives", "departs",
    ])

    platform = call.at("platform")
    allow(platform, ["name", "length_cm", "zones"])
    for zone in items(platform.at("zones")) { allow(zone, ["letter", "from_cm", "to_cm"]) }
    for part in items(call.at("arrives")) { allow(part, ["train", "opposite"]) }
    for part in items(call.at("departs")) { allow(part, ["train", "units", "reverses"]) }
  }
}

pub fn check_composition(top: Node) {
  allow(top, ["train", "revision", "starts"])
  for start in items(top.at("starts")) {
    allow(start, ["train", "units"])
    for unit in items(start.at("units")) {
      allow(unit, ["number", "carriages"])
      for carriage in items(unit.at("carriages")) {
        allow(carriage, ["number", "length_cm", "closed"])
      }
    }
  }
}

// These two pass over a value that's missing or of the wrong kind, and leave it to the decoder.
fn allow(node: Node, names: [Str]) {
  if node.as_object() is not none { node.deny_unknown_names(names) }
}

fn items(node: Node) -> json.Items { node.as_list() else json.no_items }
