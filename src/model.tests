// Runs generated journeys on a model railway, and compares the advice with where the carriages
// went. The model never reverses a list. A train is a row of numbered places along the rails, and a
// reversal only changes which way it's driven.
import ./advice
import ./composition { ListedCarriage, ListedUnit }
import ./journey { Journey }
import ./planner { Arrival, Call, Departure }
import ./platform { Platform, Zone }
import ./samples
import ./trip

type Few = u8 where it <= 3
type Steps = List<Step> where it.size <= 12

// A new train has 1 to 4 units, of 1 to 3 carriages. Some of those with 3 have a closed one, and
// one unit may be closed altogether.
data NewTrain { units: Few, carriages: Few, closed_unit: Few? }
type NewTrains = List<NewTrain> where it.size <= 2
data Station { length: Few, front: Few, faces_start: Bool, doors: Few, zoning: Zoning, dwell: Few }

// The zones are narrower or wider than a carriage, or there are none. They may have gaps between.
data Zoning { width: Few, first: Few, has_gaps: Bool }
data Joining { train: Few, is_ahead: Bool, is_opposite: Bool }
type Joinings = List<Joining> where it.size <= 3

// A cut comes 1 to 4 units behind the one before, and says what the part behind it does.
data Cut { gap: Few, reverses: Bool, is_left: Bool }
type Cuts = List<Cut> where it.size <= 3

// One call. The train divides at those of the cuts that are inside it.
data Step {
  new_trains: NewTrains,
  train: Few,
  station: Station,
  joinings: Joinings,
  cuts: Cuts,
  front_reverses: Bool,
}

pub data Script { first: NewTrain, steps: Steps, last: Station }

// Few drawn journeys need two steps. This one's long train starts at a short platform, reverses
// once and ends at another. The platforms between are long, but there's little time at them.
pub fn Script.made_awkward(self) -> Script {
  var steps = List<Step>()
  for at, step in (@steps + @steps + @steps).first_items(12) {
    (length, dwell): (Few, Few) =
      (if at == 0 { 0 } else { 3 }, if step.station.dwell == 1 { 0 } else { 2 })
    station = Station { ..step.station, length, dwell, doors: 1 }
    steps.push(Step { ..step, station, cuts: [], front_reverses: at == 0 })
  }

  Script {
    first: NewTrain { ..@first, units: 3 },
    steps,
    last: Station { ..@last, length: 0, doors: 1 },
  }
}

// `place` grows towards the rear if `driven` is 1, and towards the front if it's -1.
data Car { unit: u32, number: u32, length: Int, is_closed: Bool, place: Int }
data Running { number: u32, cars: List<Car>, driven: Int, behind: Set<Int> = Set() }

// A carriage at a platform. It's usable if passengers could get in and out of it.
pub data Parked { unit: u32, number: u32, from: Int, to: Int, is_closed: Bool, is_usable: Bool }

// The way that a unit leaves, with the platform's start on the left.
pub type Way = left | right | stays

// What someone on the platform sees of one call. The carriages go from the platform's start.
// `behind` has the earlier visits that this train, or a train that it was once part of, has made.
pub data Visit {
  name: Text,
  time: Text,
  cars: List<Parked>,
  length: Int,
  zones: List<Zone>,
  doors_open: Bool,
  dwell_seconds: Int,
  behind: Set<Int>,
  arrived: List<u32>,
  parts_sent: Int = 0,
  reversed: List<u32> = [],
  ways: Map<u32, Way> = Map(),
}

pub type Railway {
  running: List<Running> = [],
  pub starts: List<List<ListedUnit>> = [],
  pub calls: List<Call> = [],
  pub visits: List<Visit> = [],
}

fn Running.ahead_of(self, car: Car) -> List<Car> {
  @cars.filter(other => other.place * @driven < car.place * @driven)
}

fn unit_count(cars: [Car]) -> Int { Set.of(cars.map(car => car.unit)).size }

// The carriages of the units at these positions, counting from the front.
fn Running.units_between(self, from: Int, to: Int) -> List<Car> {
  @cars.filter(car => {
    from <= unit_count(@ahead_of(car).filter(other => other.unit != car.unit)) < to
  })
}

fn zones_along(length: Int, zoning: Zoning) -> List<Zone> {
  widths = [2000, 750, 3500, 0]
  width = widths[zoning.width]
  var zones = List<Zone>(), from = 250 * Int(zoning.first)
  while width > 0 and from < length {
    letter = "{Char(u8('A' + zones.size))}"
    zones.push(Zone { letter, from: u32(from), to: u32(min(from + width, length)) })
    from += width + if zoning.has_gaps { 500 } else { 0 }
  }

  zones
}

fn Railway.start(edit self, new: NewTrain) {
  number = u32(@starts.size + 1)
  var cars = List<Car>(), units = List<ListedUnit>()
  for index in 0..=Int(new.units) {
    var carriages = List<ListedCarriage>()
    size = (new.carriages + index) % 3 + 1
    unit = number * 10 + u32(index)
    for at in 0..size {
      length = 1000 + 500 * ((at + index) % 3)
      is_closed = (size == 3 and at == index) or new.closed_unit == u8(index)
      cars.push(Car { unit, number: u32(at), length, is_closed, place: cars.size })
      carriages.push(ListedCarriage { number: u32(at), length: u32(length), is_closed })
    }

    units.push(ListedUnit { number: unit, carriages })
  }

  @starts.push(units)
  @running.push(Running { number, cars, driven: 1 })
}

// Takes a train to a station, where others may join it, and returns them as they stand.
fn Railway.arrive(edit self, pick: Int, joinings: [Joining], station: Station) -> Running {
  var train = @running.remove(pick % @running.size)
  var arrives: List<Arrival> = [Arrival { train: train.number }]
  for join in joinings.first_items(@running.size) {
    other = @running.remove(Int(join.train) % @running.size)
    arrival = Arrival { train: other.number, is_opposite: join.is_opposite }
    arrives.insert(if join.is_ahead { 0 } else { arrives.size }, arrival)
    train.behind.add_all(other.behind)

    beyond = train.cars.sum(car => car.place.abs()) + other.cars.size + 1
    for car in other.cars {
      depth = other.ahead_of(car).size * if join.is_opposite { -1 } else { 1 }
      place = ((if join.is_ahead { -beyond } else { beyond }) + depth) * train.driven
      train.cars.push(Car { ..car, place })
    }

    places = train.cars.map(car => car.place)
    for edit car in train.cars { car.place = places.count(place => place < car.place) }
  }

  length = 3000 + 4000 * Int(station.length)
  inset = 1000 * Int(station.front) - 1000
  cars = train.cars.map(car => {
    nose = inset + train.ahead_of(car).sum(other => other.length)
    from = if station.faces_start { nose } else { length - nose - car.length }
    is_beside = nose >= 0 and nose + car.length <= length
    is_usable = station.doors > 0 and not car.is_closed and is_beside
    to = from + car.length
    Parked { unit: car.unit, number: car.number, from, to, is_closed: car.is_closed, is_usable }
  })

  // Some neighbours' middles are just 15 m apart, and some others' are just 30 m.
  waits: [planner.Seconds; 4] = [45, 600, 60, 0]
  dwell_seconds = waits[station.dwell]
  zones = zones_along(length, station.zoning)
  (name, time) = ("Station {@visits.size}", "10:{@visits.size.zero_pad(2)}")
  @visits.push(Visit {
    name,
    time,
    cars: cars.sorted_by(car => car.from),
    length,
    zones,
    doors_open: station.doors > 0,
    dwell_seconds,
    behind: train.behind,
    arrived: arrives.map(part => part.train),
  })

  @calls.push(Call {
    ..samples.call(name, [0], []),
    time,
    arrives,
    platform: Platform { name: "1", length: u32(length), zones },
    front: i32(if station.faces_start { inset } else { length - inset }),
    facing: if station.faces_start { :start } else { :end },
    doors_open: station.doors > 0,
    dwell_seconds,
  })

  train
}

fn Railway.send_on(edit self, number: u32?, cars: [Car], driven: Int, reverses: Bool) {
  departure = Departure { train: number, units: u32(unit_count(cars)), reverses }
  @calls[@calls.size - 1].departs.push(departure)

  came_from_right = @calls[@calls.size - 1].facing is :start
  (onward, back) = if came_from_right { (Way.left, Way.right) } else { (Way.right, Way.left) }
  way = if number is none { Way.stays } else if reverses { back } else { onward }
  here = @visits.size - 1
  edit visit = @visits[here]
  for car in cars { visit.ways[car.unit] = way }
  visit.parts_sent += 1

  if number is some(known) {
    if reverses { visit.reversed.push(known) }
    behind = visit.behind.union(Set.of([here]))
    onward_driven = if reverses { -driven } else { driven }
    @running.push(Running { number: known, cars, driven: onward_driven, behind })
  }
}

fn Railway.step(edit self, step: Step) {
  for new in step.new_trains { @start(new) }

  // The newest train is tried first, so that it's likely to get far.
  train = @arrive(@running.size - 1 + step.train, step.joinings, step.station)
  size = unit_count(train.cars)
  var ends = List<Int>(), end = 0
  for cut in step.cuts {
    end += cut.gap + 1
    if end < size { ends.push(end) }
  }

  ends.push(size)
  @send_on(train.number, train.units_between(0, ends[0]), train.driven, step.front_reverses)
  for at in 1..ends.size {
    cut = step.cuts[at - 1]
    number = if cut.is_left { none } else { u32(100 * at + @calls.size) }
    @send_on(number, train.units_between(ends[at - 1], ends[at]), train.driven, cut.reverses)
  }
}

pub fn Railway.new(script: Script) -> Railway {
  var railway = Railway {}
  railway.start(script.first)
  for step in script.steps { railway.step(step) }
  while not railway.running.is_empty() { _ = railway.arrive(0, [], script.last) }
  railway
}

// What the program makes of the plan and the composition that describe this railway.
pub fn Railway.followed(self) -> Journey { samples.journey_of(@calls, @starts) }

pub fn Railway.boarding_stops(self) -> List<Size> {
  List
    .filled_by(@visits.size, at => Size(at))
    .filter(at => @visits[at].doors_open and not @visits[at].ways.is_empty())
}

pub fn Railway.ahead_of(self, start: Size) -> List<Visit> {
  @visits.filter(visit => visit.behind.has(start))
}

// This carriage as it stands at another call, if it's there.
pub fn Visit.find(self, car: Parked) -> Parked? {
  @cars.first_where(other => other.unit == car.unit and other.number == car.number)
}

pub fn Visit.right_for(self, there: Visit) -> List<Parked> {
  @cars.filter(car => car.is_usable and there.find(car) is some(later) and later.is_usable)
}

// The letters of the zones to stand in, and whether they need a warning. This paces along the
// platform, on which everything begins, ends and has its middle at a multiple of 250 cm.
pub fn Visit.zones_for(self, there: Visit) -> (List<Text>, Bool) {
  right = @right_for(there)
  var clear = List<Text>(), mixed = List<Text>()
  for zone in @zones {
    var has_middle = false, has_wrong = false
    for at in Int(zone.from)..Int(zone.to) by 250 {
      car = @cars.first_where(each => each.from <= at < each.to) else continue
      if not right.has(car) {
        has_wrong = true
      } else if at - car.from == car.to - at {
        has_middle = true
      }
    }

    if has_middle and has_wrong { mixed.push(zone.letter) }
    if has_middle and not has_wrong { clear.push(zone.letter) }
  }

  if clear.is_empty() { (mixed, not mixed.is_empty()) } else { (clear, false) }
}

test "the advice is what happens on the model railway" (script: Script) {
  railway = Railway(script)
  followed = railway.followed()
  for start, here in railway.visits {
    destinations = trip.destinations(followed.plan, start)
    for end in start + 1..railway.visits.size {
      there = railway.visits[end]
      if here.cars.any(car => there.find(car) is not none) { expect destinations.has(end) }

      advised = advice.advise(followed, start, end)
      expect advised.spots
          .sorted_by(spot => spot.from)
          .map(spot => (spot.carriage.id.unit, spot.carriage.id.number, spot.from, spot.to))
        == here.right_for(there).map(car => (car.unit, car.number, car.from, car.to))

      letters: List<Text> = advised.waiting.zones.map(zone => zone.letter)
      expect (letters, advised.waiting.is_shared) == here.zones_for(there)
    }
  }
}
