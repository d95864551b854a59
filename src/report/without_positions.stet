// The advice that rests on the plan alone. This is never given the units, and names no carriage,
// zone or end of the train.
import unicode
import ../journey { Disagreement }
import ../plan { Plan }
import ../trip { Splits }
import ./layout { lines, paragraphs }
import ./words { changes, heading }

pub fn after_disagreement(plan: Plan, train: u32, start: Size, disagreement: Disagreement) -> Text {
  report(plan, train, start, [
    "No positions are given, because the plan and the composition disagree.",
    detail(disagreement),
    "The stops below may be out of date.",
  ])
}

pub fn with_no_composition(plan: Plan, train: u32, start: Size) -> Text {
  apology = "No positions are given, because the train's composition isn't available."
  report(plan, train, start, [apology])
}

fn detail(disagreement: Disagreement) -> Text {
  match disagreement {
    :revisions(planned, composed) =>
      "The plan is at revision {planned}, and the composition at {composed}."
    :superseded(planned, newest) =>
      "The plan is at revision {planned}, and a service has already been at {newest}."
    :no_units(train) => "The composition has no units for train {train}."
    :unplanned(train) =>
      "The composition has units for train {train}, which the plan doesn't start."
    :wrong_count(station) => "They have different numbers of units at {station}."
  }
}

fn report(plan: Plan, train: u32, start: Size, apology: [Text]) -> Text {
  ends = trip.destinations(plan, start)
  splits = trip.splits_ahead(plan, start)

  var rows: List<List<Text>> = [["To", "Time", "Advice"]]
  for end in ends {
    call = plan.stops[end].call
    hint = if not call.doors_open {
      "the doors stay shut there"
    } else if splits.get(end) is some(found) {
      "ask which part goes there: the train divides {where_it_divides(plan, found)}"
    } else {
      "the train doesn't divide on the way"
    }

    rows.push([call.name, call.time, hint])
  }

  caution = "Check the signs or ask staff, and ask too whether your platform is short."
  paragraphs([
    lines([heading(plan.stops[start].call, train)]),
    lines(apology + [caution]),
    lines(changes(plan, start, ends)),
    unicode.format_table(rows, []),
  ])
}

fn where_it_divides(plan: Plan, splits: Splits) -> Text {
  (first, last) = (plan.stops[splits.first].call.name, plan.stops[splits.last].call.name)
  if splits.first == splits.last { "at {first}" } else { "at {first} and again at {last}" }
}
