// Runs generated journeys on a model railway, and compares the advice with where the carriages
// went. The model never reverses a list. A train is a row of numbered places along the rails, and a
// reversal only changes which way it's driven.
import ./advice
import ./composition { ListedCarriage, ListedUnit }
import ./journey
import ./plan { Arrival, Call, Departure }
import ./platform { Platform }
import ./samples
import ./trip

type Few = u8 where it <= 3
type Steps = List<Step> where it.size <= 12

// A new train has 1 to 4 units, of 1 to 3 carriages. Some of those with 3 have a closed one.
data NewTrain { units: Few, carriages: Few }
data Station { length: Few, front: Few, faces_start: Bool, doors: Few }
data Joining { train: Few, is_ahead: Bool, is_opposite: Bool }

// One call. If `cut` is inside the train, it divides there.
data Step {
  new_train: NewTrain?,
  train: Few,
  station: Station,
  joining: Joining?,
  cut: Few,
  front_reverses: Bool,
  rear_reverses: Bool,
  leaves_rear: Bool,
}

// `place` grows towards the rear if `driven` is 1, and towards the front if it's -1.
data Car { unit: u32, number: u32, length: Int, is_closed: Bool, place: Int }
data Running { number: u32, cars: List<Car>, driven: Int }

// `usable` has the carriages that passengers could get in and out of, and `seen` has them all.
data Visit { seen: Set<(u32, u32)>, usable: Set<(u32, u32)> }

type Railway {
  running: List<Running> = [],
  starts: List<List<ListedUnit>> = [],
  calls: List<Call> = [],
  visits: List<Visit> = [],
}

fn Running.ahead_of(self, car: Car) -> List<Car> {
  @cars.filter(other => other.place * @driven < car.place * @driven)
}

fn unit_count(cars: [Car]) -> Int { Set.of(cars.map(car => car.unit)).size }

fn Railway.start(edit self, new: NewTrain) {
  number = u32(@starts.size + 1)
  var cars = List<Car>(), units = List<ListedUnit>()
  for index in 0..=Int(new.units) {
    var carriages = List<ListedCarriage>()
    size = (new.carriages + index) % 3 + 1
    unit = number * 10 + u32(index)
    for at in 0..size {
      length = 1000 + 500 * ((at + index) % 3)
      is_closed = size == 3 and at == index
      cars.push(Car { unit, number: u32(at), length, is_closed, place: cars.size })
      carriages.push(ListedCarriage { number: u32(at), length: u32(length), is_closed })
    }

    units.push(ListedUnit { number: unit, carriages })
  }

  @starts.push(units)
  @running.push(Running { number, cars, driven: 1 })
}

// Takes a train to a station, where another may join it, and returns them as they stand.
fn Railway.arrive(edit self, pick: Int, joining: Joining?, station: Station) -> Running {
  var train = @running.remove(pick % @running.size)
  var arrives: List<Arrival> = [Arrival { train: train.number }]
  if joining is some(join) and not @running.is_empty() {
    other = @running.remove(Int(join.train) % @running.size)
    arrival = Arrival { train: other.number, is_opposite: join.is_opposite }
    arrives.insert(if join.is_ahead { 0 } else { 1 }, arrival)

    beyond = train.cars.sum(car => car.place.abs()) + other.cars.size + 1
    for car in other.cars {
      depth = other.ahead_of(car).size * if join.is_opposite { -1 } else { 1 }
      place = ((if join.is_ahead { -beyond } else { beyond }) + depth) * train.driven
      train.cars.push(Car { ..car, place })
    }

    places = train.cars.map(car => car.place)
    for edit car in train.cars { car.place = places.count(place => place < car.place) }
  }

  length = 3000 + 4000 * Int(station.length)
  inset = 1000 * Int(station.front) - 1000
  var visit = Visit { seen: Set(), usable: Set() }
  for car in train.cars {
    visit.seen.add((car.unit, car.number))
    nose = inset + train.ahead_of(car).sum(other => other.length)
    if station.doors > 0 and not car.is_closed and nose >= 0 and nose + car.length <= length {
      visit.usable.add((car.unit, car.number))
    }
  }

  @visits.push(visit)
  @calls.push(Call {
    ..samples.call("Station", [0], []),
    arrives,
    platform: Platform { name: "1", length: u32(length) },
    front: i32(if station.faces_start { inset } else { length - inset }),
    facing: if station.faces_start { :start } else { :end },
    doors_open: station.doors > 0,
  })

  train
}

fn Railway.send_on(edit self, number: u32?, cars: [Car], driven: Int, reverses: Bool) {
  departure = Departure { train: number, units: u32(unit_count(cars)), reverses }
  @calls[@calls.size - 1].departs.push(departure)
  if number is some(known) {
    @running.push(Running { number: known, cars, driven: if reverses { -driven } else { driven } })
  }
}

fn Railway.step(edit self, step: Step) {
  if step.new_train is some(new) { @start(new) }

  // The newest train is tried first, so that it's likely to get far.
  train = @arrive(@running.size - 1 + step.train, step.joining, step.station)
  rear = train.cars.filter(car => {
    unit_count(train.ahead_of(car).filter(other => other.unit != car.unit)) > step.cut
  })

  front = train.cars.filter(car => not rear.has(car))
  @send_on(train.number, front, train.driven, step.front_reverses)
  if not rear.is_empty() {
    number = if step.leaves_rear { none } else { u32(100 + @calls.size) }
    @send_on(number, rear, train.driven, step.rear_reverses)
  }
}

test "the advice is what happens on the model railway" (
  first: NewTrain,
  steps: Steps,
  last: Station,
) {
  var railway = Railway {}
  railway.start(first)
  for step in steps { railway.step(step) }
  while not railway.running.is_empty() { _ = railway.arrive(0, none, last) }

  followed = journey.follow(samples.plan_of(railway.calls), samples.composition_of(railway.starts))
  for start, here in railway.visits {
    destinations = trip.destinations(followed.plan, start)
    for end in start + 1..railway.visits.size {
      there = railway.visits[end]
      if here.seen.has_any(there.seen) { expect destinations.has(end) }

      offered = advice.advise(followed, start, end).spots.map(spot => spot.carriage.id)
      expect Set.of(offered.map(id => (id.unit, id.number)))
        == here.usable.intersection(there.usable)
    }
  }
}
