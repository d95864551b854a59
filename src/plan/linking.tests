import ../samples { call, northbound, part, plan_of, whole }

fn from(stop: Size, departure: Size) -> Source? { Source { stop, departure } }

test "each arrival is linked to the departure that it comes from" {
  expect plan_of(northbound()).stops.map(stop => stop.sources) == [
    [none],
    [none],
    [from(0, 0), from(1, 0)],
    [from(2, 0)],
    [from(3, 0)],
    [from(4, 0)],
    [from(4, 1)],
  ]
}

test "a train can't be in two places" {
  start = call("Utrecht", [1], [whole(1)])
  end = call("Zwolle", [1], [])
  expect plan_of([start, end, end]) fails Flaw.arrives_from_nowhere(1)
  expect plan_of([start, call("Zwolle", [1, 1], [])]) fails Flaw.arrives_from_nowhere(1)
  expect plan_of([call("Utrecht", [1], [part(1, 1), part(1, 1)]), end]) fails Flaw.departs_twice(1)
}

test "a plan that's cut short or out of order is refused" {
  var calls = northbound()
  expect plan_of(calls[..6]) fails Flaw.never_arrives(1)
  calls.swap(4, 5)
  expect plan_of(calls) fails Flaw.never_arrives(3)
}

// One of three train numbers, or 0 for a part that's left behind.
type Number = u32 where it <= 3
type Numbers = List<Number> where it.size <= 2
data Sketch { first: Number, also: Number?, departs: Numbers }
type Sketches = List<Sketch> where it.size <= 5

// A train may start by arriving. After that, it departs and arrives by turns.
fn keeps_turns(calls: [Call], train: u32) -> Bool {
  var events = ""
  for each in calls {
    events.add("a".repeat(each.arrives.count(arrival => arrival.train == train)))
    events.add("d".repeat(each.departs.count(departure => departure.train == train)))
  }

  events.trim_prefix("a").replace("da", "") == ""
}

test "a plan is only refused if a train fails to depart and arrive by turns" (sketches: Sketches) {
  var calls = sketches.map(sketch => {
    departs = sketch.departs.map(train => part(if train == 0 { none } else { train }, 1))
    if sketch.also is some(also) {
      call("Weert", [sketch.first, also], departs)
    } else {
      call("Weert", [sketch.first], departs)
    }
  })

  // Few drawn plans are sound as they are, so the trains are also brought to a terminus in turn.
  for last in 0..=4 {
    if last > 0 and not keeps_turns(calls, u32(last - 1)) {
      calls.push(call("Venlo", [u32(last - 1)], []))
    }

    if [0, 1, 2, 3].all(train => keeps_turns(calls, u32(train))) {
      expect plan_of(calls) succeeds
    } else {
      expect plan_of(calls) fails Flaw(_)
    }
  }
}

test "a number that's used again is linked to its latest departure" {
  calls = [
    call("Weert", [1], [whole(2)]),
    call("Roermond", [2], [whole(1)]),
    call("Sittard", [1], [whole(2)]),
    call("Heerlen", [2], []),
  ]
  expect plan_of(calls).stops.map(stop => stop.sources)
    == [[none], [from(0, 0)], [from(1, 0)], [from(2, 0)]]
}
