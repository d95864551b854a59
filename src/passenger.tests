// A passenger on the model railway, who tries every route that the rules allow and keeps the best.
import ./model { Parked, Railway, Script, Visit }
import ./search

// Getting into a carriage, as it stands at the visit where that's done. A walk has the visit that
// it's done before.
pub data Action { verb: Verb, visit: Size, car: Parked, centimetres: Int = 0 }
pub type Verb = board | step | walk

fn centimetres_apart(one: Parked, other: Parked) -> Int {
  // Every middle on the model railway is at a whole centimetre.
  ((one.from + one.to) / 2 - (other.from + other.to) / 2).abs()
}

fn can_walk(visit: Visit, from: Parked, to: Parked) -> Bool {
  on_the_way =
    visit.cars.filter(car => min(from.from, to.from) <= car.from <= max(from.from, to.from))
  from.unit == to.unit and not on_the_way.any(car => car.is_closed)
}

fn can_step(visit: Visit, from: Parked, to: Parked) -> Bool {
  from != to
    and from.is_usable
    and to.is_usable
    and 3000 + centimetres_apart(from, to) <= 100 * visit.dwell_seconds
}

fn score(actions: [Action]) -> (Int, Int, Int, List<Size>, List<(u32, u32)>) {
  steps = actions.filter(action => action.verb is :step)
  (
    steps.size,
    actions.count(action => action.verb is :walk),
    actions.sum(action => action.centimetres),
    steps.map(action => action.visit),
    actions.map(action => (action.car.unit, action.car.number)),
  )
}

// Rides on from the last action, and tries to get off and to change at each call on the way.
fn ride(visits: [Visit], so_far: [Action], edit best: Map<Size, List<Action>>) {
  last = so_far[so_far.size - 1]
  for at, visit in visits {
    if not visit.behind.has(last.visit) { continue }
    seat = visit.find(last.car) else continue
    for door in visit.cars.filter(car => car.is_usable and can_walk(visit, seat, car)) {
      var actions = copy so_far
      if door != seat {
        actions.push(Action {
          verb: :walk,
          visit: at,
          car: door,
          centimetres: centimetres_apart(seat, door),
        })
      }

      if not (best.get(at) is some(known) and score(known) < score(actions)) { best[at] = actions }
      if actions.count(action => action.verb is :step) == 2 { continue }
      for car in visit.cars.filter(other => can_step(visit, door, other)) {
        step = Action { verb: :step, visit: at, car, centimetres: centimetres_apart(door, car) }
        ride(visits, actions + [step], edit best)
      }
    }
  }
}

// The best route to each visit that has one, including those that are just to board.
pub fn best_actions(railway: Railway, start: Size) -> Map<Size, List<Action>> {
  var best = Map<Size, List<Action>>()
  for car in railway.visits[start].cars.filter(each => each.is_usable) {
    ride(railway.visits, [Action { verb: :board, visit: start, car }], edit best)
  }

  best
}

// The routes that a passenger should be given.
pub fn needed_actions(railway: Railway, start: Size) -> Map<Text, List<Action>> {
  var needed = Map<Text, List<Action>>()
  for end, actions in best_actions(railway, start) {
    there = railway.visits[end]
    if railway.visits[start].right_for(there).is_empty() { needed[there.name] = actions }
  }

  needed
}

test "the search finds the best of all the routes on the model railway" (script: Script) {
  railway = Railway(if each(false, true) { script.made_awkward() } else { script })
  halts = search.halts_of(railway.followed())
  for start in railway.boarding_stops() {
    (found, tried) = (search.best_routes(halts, start), best_actions(railway, start))
    expect found.keys().sorted() == tried.keys().sorted()
    for end, actions in tried {
      route = found.get(end) else panic("the keys are the same")
      (steps, walks, centimetres, stops, carriages) = score(actions)
      expect route.moves.map(move => move.kind.name) == actions.map(action => action.verb.name)
      expect (route.rank.steps, route.rank.walks, route.rank.distance, route.rank.stops)
        == (steps, walks, 2 * centimetres, stops)
      expect route.rank.carriages.map(id => (id.unit, id.number)) == carriages
    }
  }
}
