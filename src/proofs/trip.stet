// How the splits on the way to a stop follow from those on the way to its sources.
part of trip

proof fn splits_come_by_sources(plan: Plan, start: Int, split: Int, end: Int) {
  require 0 <= end < plan.stops.size
  claim is_split_between(plan, start, split, end) == comes_by_a_source(plan, start, split, end)

  prove every stop in 0..=end {
    if is_split_between(plan, start, split, stop) { plan.leads_to(start, stop) }
  }
}

// The split is at one of the stop's sources, or on the way to one.
spec fn comes_by_a_source(plan: Plan, start: Int, split: Int, end: Int) -> Bool {
  0 <= end < plan.stops.size and any link in plan.stops[end].sources {
    link is some(source)
      and source.stop < end
      and is_reached(plan, start, source.stop)
      and (is_split_between(plan, start, split, source.stop)
        or (split == source.stop and plan.stops[split].call.departs.size > 1))
  }
}

proof fn leads_on(plan: Plan, start: Int, middle: Int, end: Int) {
  require is_reached(plan, start, middle)
  claim if plan.leads_to(middle, end) { plan.leads_to(start, end) }
  decreases end

  prove every stop in 0..end {
    if plan.leads_to(middle, stop) { plan.leads_to(start, stop) }
  } by {
    leads_on(plan, start, middle, stop)
  }
}
