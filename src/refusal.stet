// The words for a question that the plan has no answer to.
import ./plan { Plan }
import ./planner { Call }
import ./stderr { whole_argument, whole_list, whole_name }
import ./trip { NoBoarding }

pub fn why_no_boarding(reason: NoBoarding, plan: Plan, train: u32, station: Str) -> LogLine {
  match reason {
    :no_call =>
      "train {train} has no such call. Its calls are {call_list(trip.calls_of(plan, train))}"
    :ends_here => "train {train} ends at {station}"
    :doors_shut => "train {train} doesn't open its doors at {station}"
    :several(times) =>
      "train {train} leaves {station} more than once, so give --at one of {whole_list(times)}"
  }
}

// The train may well go there under another name, so this only says that the name isn't found.
pub fn why_no_destination(plan: Plan, train: u32, start: Size, spelling: Str) -> LogLine {
  here = whole_name(plan.stops[start].call.name)
  name = whole_argument(spelling)
  stops = call_list(trip.destinations(plan, start).map(end => plan.stops[end].call))
  "no stop of train {train} after {here} is called {name}. Its stops from there are {stops}"
}

fn call_list(calls: [Call]) -> LogLine {
  whole_list(calls.map(call => "{call.name} ({call.station}) {call.time}"))
}
