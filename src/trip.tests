import ./samples { call, northbound, part, plan_of, whole }

test "a station is found by its code or its name, in any case" {
  expect boarding_stop(plan_of(northbound()), 1, each("UT", "ut", "utrecht "), none) == 3
}

test "either train's number will do where they join or divide" {
  plan = plan_of(northbound())
  expect boarding_stop(plan, each(1, 2), "Gouda", none) == 2
  expect boarding_stop(plan, each(1, 3), "Zwolle", none) == 4
}

test "a train can't be boarded where it doesn't call, ends or keeps its doors shut" {
  var calls = northbound()
  calls[3].doors_open = false
  plan = plan_of(calls)
  expect boarding_stop(plan, 1, each("Den Haag", "Breda", ""), none) fails NoBoarding.no_call
  expect boarding_stop(plan, 1, "Groningen", none) fails NoBoarding.ends_here
  expect boarding_stop(plan, 1, "Utrecht", none) fails NoBoarding.doors_shut

  stabled = plan_of([call("Breda", [1], [part(none, 1)])])
  expect boarding_stop(stabled, 1, "Breda", none) fails NoBoarding.ends_here
}

test "a train that leaves a station twice needs a time" {
  plan = plan_of([
    call("Gouda", [1], [whole(1)]),
    call("Alphen", [1], [whole(1)]),
    Call { ..call("Gouda", [1], [whole(1)]), time: "10:40" },
    Call { ..call("Woerden", [1], []), time: "10:50" },
  ])
  expect boarding_stop(plan, 1, "Gouda", none) fails NoBoarding.several(times: ["10:00", "10:40"])
  expect boarding_stop(plan, 1, "Gouda", "10:00") == 0
  expect boarding_stop(plan, 1, "Gouda", "10:40") == 2
  expect boarding_stop(plan, 1, "Gouda", "10:41") fails NoBoarding.no_call
}

test "the destinations are on every branch ahead, and not on one that joins" {
  plan = plan_of(northbound())
  expect destinations(plan, each(0, 1)) == [2, 3, 4, 5, 6]
  expect destinations(plan, 4) == [5, 6]
  expect destinations(plan, 5) == []
}

test "a destination is found by its code or its name, but only ahead" {
  var calls = northbound()
  calls[6].name = "Le"
  plan = plan_of(calls)
  expect destinations_at(plan, 2, each("UT", "ut", "utrecht ")) == [3]
  expect destinations_at(plan, 2, "LE") == [5, 6]
  expect destinations_at(plan, 2, each("Gouda", "Rotterdam", "Utr", "")) == []
  expect destinations_at(plan, 0, "Den Haag") == []
}

// Each destination, with its first and last split.
fn splits_from(plan: Plan, start: Size) -> List<(Int, Int, Int)> {
  splits_ahead(plan, start).map((end, splits) => (Int(end), Int(splits.first), Int(splits.last)))
}

test "only a split between here and there counts" {
  plan = plan_of([
    call("Weert", [1], [part(1, 2), part(2, 1)]),
    call("Roermond", [1], [whole(1)]),
    call("Venlo", [2], [whole(2)]),
    call("Sittard", [1, 2], [whole(1)]),
    call("Beek", [1], [part(1, 1), part(3, 2)]),
    call("Maastricht", [1], []),
    call("Heerlen", [3], []),
  ])
  expect splits_from(plan, 0) == [(1, 0, 0), (2, 0, 0), (3, 0, 0), (4, 0, 0), (5, 0, 4), (6, 0, 4)]
  expect splits_from(plan, 1) == [(5, 4, 4), (6, 4, 4)]
}

test "where branches have joined again, the last split is the latest on either" {
  plan = plan_of([
    call("Weert", [1], [part(1, 2), part(2, 1)]),
    call("Roermond", [1], [part(1, 1), part(3, 1)]),
    call("Sittard", each([1, 2], [2, 1]), [whole(1)]),
    call("Maastricht", [1], []),
    call("Venlo", [3], []),
  ])
  expect splits_from(plan, 0) == [(1, 0, 0), (2, 0, 1), (3, 0, 1), (4, 0, 1)]
}

test "of two calls at one station in the same minute, the first is boarded" {
  plan = plan_of([
    call("Gouda", [1], [whole(1)]),
    call("Gouda", [1], [whole(1)]),
    call("Woerden", [1], []),
  ])
  expect boarding_stop(plan, 1, "Gouda", none) == 0
}
