// Why a carriage that's in the train at two stops has been carried from one to the other. Its id
// starts in only one train, and each departure leads to only one arrival, so it has a single route.
part of journey

// No carriage is ever in a train twice.
pub proof fn is_never_repeated(journey: Journey, id: CarriageId, stop: Int) {
  require 0 <= stop < journey.formations.size
  claim journey.copies_at(id, stop) <= 1

  is_single_before(journey, id, stop + 1)
}

// So an id picks out one place along the platform.
pub proof fn stand_apart(journey: Journey, stop: Int, spots: [Spot]) {
  require 0 <= stop < journey.formations.size

  spec carriages = train.order(journey.formations[stop].arriving.flat_map(part => part))

  require spots.size == carriages.size, every at, spot in spots { spot.carriage == carriages[at] }

  claim spots.all_distinct(spot => spot.carriage.id)

  prove every carriage in carriages { journey.copies_at(carriage.id, stop) <= 1 } by {
    is_never_repeated(journey, carriage.id, stop)
  }
}

pub proof fn is_carried(journey: Journey, id: CarriageId, start: Int, end: Int) {
  require 0 <= start < end < journey.formations.size
  require journey.copies_at(id, start) > 0, journey.copies_at(id, end) > 0
  claim journey.carries(id, start, end)
  decreases end

  is_single_before(journey, id, end)
  early = part_with(journey, id, start)
  late = part_with(journey, id, end)
  skips_no_stop(journey, id, start, early, end, late)
  keeps_its_copies(journey, id, end, late)
  if journey.plan.stops[end].sources[late] is some(source) and source.stop > start {
    is_carried(journey, id, start, source.stop)
  }
}

// So every stop that a carriage gets to is among the destinations.
pub proof fn follows_the_plan(journey: Journey, id: CarriageId, start: Int, end: Int) {
  claim if journey.carries(id, start, end) { journey.plan.leads_to(start, end) }
  decreases end

  prove every stop in 0..end {
    if journey.carries(id, start, stop) { journey.plan.leads_to(start, stop) }
  } by {
    follows_the_plan(journey, id, start, stop)
  }
}

proof fn is_single_before(journey: Journey, id: CarriageId, limit: Int) {
  require 0 <= limit <= journey.formations.size
  claim every stop in 0..limit { journey.copies_at(id, stop) <= 1 }
  decreases limit

  if limit > 0 {
    last = limit - 1
    parts = journey.formations[last].arriving
    is_single_before(journey, id, last)
    prove every at in 0..parts.size { copies(id, parts[at]) <= 1 } by {
      keeps_its_copies(journey, id, last, at)
    }

    prove every at in 0..parts.size {
      every other in 0..at { copies(id, parts[at]) == 0 or copies(id, parts[other]) == 0 }
    } by {
      if copies(id, parts[at]) > 0 and copies(id, parts[other]) > 0 {
        skips_no_stop(journey, id, last, other, last, at)
      }
    }

    is_single_when_coupled(id, parts)
  }
}

// If two arrivals both have the carriage, the later one comes from the earlier one's stop, or from
// a stop since then. So they aren't at the same stop.
proof fn skips_no_stop(
  journey: Journey,
  id: CarriageId,
  first: Int,
  early: Int,
  last: Int,
  late: Int,
) {
  require journey.arrives_in(id, first, early), journey.arrives_in(id, last, late)
  require first < last or (first == last and early != late)
  require every stop in 0..last { journey.copies_at(id, stop) <= 1 }
  claim journey.plan.stops[last].sources[late] is some(source) and first <= source.stop < last
  decreases (last, first)

  keeps_its_copies(journey, id, first, early)
  keeps_its_copies(journey, id, last, late)
  origins_differ(journey.plan, first, early, last, late)

  // Go back along whichever route was last at a stop, until the two would have to meet.
  one = journey.plan.stops[first].sources[early]
  other = journey.plan.stops[last].sources[late]
  if one is some(a) and other is some(b) and a.stop == b.stop {
    two_parts_fit(id, journey.formations[a.stop].departing, a.departure, b.departure)
  } else if one is some(a) and not (other is some(b) and b.stop > a.stop) {
    skips_no_stop(journey, id, a.stop, part_with(journey, id, a.stop), last, late)
  } else if other is some(b) and b.stop < first {
    skips_no_stop(journey, id, b.stop, part_with(journey, id, b.stop), first, early)
  }
}

// No two arrivals come from the same departure, or start as the same train.
proof fn origins_differ(linked: Plan, first: Int, early: Int, last: Int, late: Int) {
  require 0 <= first <= last < linked.stops.size, first < last or early != late
  require 0 <= early < linked.stops[first].call.arrives.size
  require 0 <= late < linked.stops[last].call.arrives.size

  spec one = linked.stops[first]
  spec other = linked.stops[last]
  claim one.sources[early] != other.sources[late]
    or (one.sources[early] is none
      and one.call.arrives[early].train != other.call.arrives[late].train)

  // The earlier arrival's number has been seen, so a later one under it must have departed since.
  prove plan.arrives_at(one.call.arrives[early].train, one.call)
}

// An arrival has the carriage as often as the start or the departure that it comes from.
proof fn keeps_its_copies(journey: Journey, id: CarriageId, stop: Int, at: Int) {
  require 0 <= stop < journey.formations.size, 0 <= at < journey.formations[stop].arriving.size

  spec count = copies(id, journey.formations[stop].arriving[at])
  claim journey.plan.stops[stop].sources.size == journey.formations[stop].arriving.size
  claim journey.plan.stops[stop].call.arrives.size == journey.formations[stop].arriving.size
  claim match journey.plan.stops[stop].sources[at] {
    none => journey.composition.starts.get(journey.plan.stops[stop].call.arrives[at].train)
        is some(units)
      and count == copies(id, units) <= 1
    some(source) => source.stop < stop
      and source.departure < journey.formations[source.stop].departing.size
      and count == copies(id, journey.formations[source.stop].departing[source.departure])
      and count
        <= copies(id, journey.formations[source.stop].departing.flat_map(part => part))
        == journey.copies_at(id, source.stop)
  }

  // Each id is in the composition at most once, which is where the bound comes from.
  prove composition.is_unique(id, journey.composition.starts)
  if journey.plan.stops[stop].sources[at] is some(source) {
    copies_add_up(id, journey.formations[source.stop].departing)
  }
}

// Which of a stop's arrivals has the carriage, if any does.
spec fn part_with(journey: Journey, id: CarriageId, stop: Int) -> Int {
  require 0 <= stop < journey.formations.size
  claim if journey.copies_at(id, stop) > 0 { journey.arrives_in(id, stop, result) } by {
    copies_add_up(id, journey.formations[stop].arriving)
  }

  journey.formations[stop].arriving.find_where(part => copies(id, part) > 0) else 0
}

proof fn two_parts_fit(id: CarriageId, parts: [List<Unit>], one: Int, other: Int) {
  require 0 <= one < parts.size, 0 <= other < parts.size, one != other
  claim copies(id, parts[one]) + copies(id, parts[other])
    <= copies(id, parts.flat_map(part => part))
}

proof fn is_single_when_coupled(id: CarriageId, parts: [List<Unit>]) {
  require every at in 0..parts.size { copies(id, parts[at]) <= 1 }
  require every at in 0..parts.size {
    every other in 0..at { copies(id, parts[at]) == 0 or copies(id, parts[other]) == 0 }
  }

  claim copies(id, parts.flat_map(part => part)) <= 1

  copies_add_up(id, parts)
}

proof fn copies_add_up(id: CarriageId, parts: [List<Unit>]) {
  claim copies(id, parts.flat_map(part => part)) == parts.sum(part => copies(id, part))
}
