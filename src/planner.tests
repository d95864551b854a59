import ./samples { part }

fn read_call(members: Str) -> Call? {
  place = `"station": "ZL", "name": "Zwolle", "time": "11:40", "front_cm": -5, "facing": "end"`
  platform = `"platform": {"name": "5a", "length_cm": 100}`
  json.try_decode<Call>("\{{place}, {platform}, {members}}")
}

// These have defaults, so a name that slipped would give wrong advice and no error.
test "a call's optional fields are read by the names in README.md" {
  found = read_call(
    `"doors_open": false, "arrives": [{"train": 1}, {"train": 2, "opposite": true}], `
      + `"departs": [{"train": 3, "units": 2, "reverses": true}, {"units": 1}]`
  ) else panic("it's a valid call")
  expect (found.doors_open, found.front, found.facing) == (false, -5, :end)
  expect found.arrives == [Arrival { train: 1 }, Arrival { train: 2, is_opposite: true }]
  expect found.departs == [Departure { ..part(3, 2), reverses: true }, part(none, 1)]
}

test "a train stands for whole seconds up to a day, or for none if that's left out" {
  arrives = `"arrives": [{"train": 1}]`
  expect read_call(arrives)?.dwell_seconds == 0
  for (written, seconds) in [("0", 0), ("57", 57), ("57.0", 57), ("86400", 86_400)] {
    expect read_call(arrives + `, "stands_s": ` + written)?.dwell_seconds == seconds
  }

  wrong = each("-1", "86401", "57.5", "57.00000000000000000001", "1e30", `"57"`, "null")
  expect read_call(arrives + `, "stands_s": ` + wrong) is none
}

test "a call needs a train, and a split needs every part's size" {
  arrives = `"arrives": [{"train": 1}], `
  expect read_call(`"arrives": []`) is none
  expect read_call(arrives + `"departs": [{"train": 1}]`) is not none
  expect read_call(arrives + `"departs": [{"train": 1, "units": 1}, {"units": 2}]`) is not none
  expect read_call(arrives + `"departs": [{"train": 1, "units": 1}, {"train": 2}]`) is none
  expect read_call(arrives + `"departs": [{"train": 1, "units": 0}]`) is none
}
