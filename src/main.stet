// which-carriage TRAIN STATION [--at HH:MM] [--to DESTINATION]
//
// PLANS_URL and COMPOSITIONS_URL say where the two services are.
import cli
import client
import io
import printf
import system
import ./plan { Call, Plan, Time }
import ./reading { Reading }
import ./report/brief { in_brief }
import ./report/full { with_positions }
import ./report/without_positions
import ./services
import ./trip { NoBoarding }

// Tells you where to stand for a train that splits, couples or reverses.
data Options {
  train: u32,     // the train's number
  station: Text,  // where you board, by its code or its name
  at: Time?,      // the time of the call, if the train calls there more than once
  to: Text?,      // answer only for this stop, by its code or its name
}

Options is cli.Cli {
  train as "TRAIN", station as "STATION", at as "--at HH:MM", to as "--to DESTINATION"
}

table Exit          | code: u8 {
  with_positions    | 0
  no_such_departure | 1
  bad_setting       | 2
  no_plan           | 3
  without_positions | 4
  output_lost       | 5
}

fn main() -> u8 {
  options = cli.read<Options>("which-carriage") catch e { return cli.report(e) }
  with Http = client.new_pool(quiet: true) { run(options).code }
}

fn run(options: Options) -> Exit {
  sources = services.from_settings() catch e { return complain(:bad_setting, "{e}") }
  found = reading.read_until_agreed(sources, options.train) catch failure {
    return match failure {
      :unknown_train => complain(:no_such_departure, "there's no plan for train {options.train}")
      :unusable(why) => complain(:no_plan, "can't get the plan: {why}")
    }
  }

  start = trip.boarding_stop(found.plan(), options.train, options.station, options.at) catch e {
    return refuse(found, refusal(e, found.plan(), options))
  }

  var wanted: List<Size>? = none
  if options.to is some(destination) {
    ends = trip.destinations_at(found.plan(), start, destination)
    if ends.is_empty() {
      return refuse(found, no_such_stop(found.plan(), options.train, start, destination))
    }

    wanted = ends
  }

  if found.failure() is some(failure) {
    Log.line("which-carriage: can't get the composition: {failure}")
  }

  io.write_stdout(advice_text(found, options.train, start, wanted)) catch e {
    return complain(:output_lost, "{e}")
  }

  if found is :agreed(_) { :with_positions } else { :without_positions }
}

// `wanted` has the stops that `--to` matched. Advice without positions is always given whole.
fn advice_text(found: Reading, train: u32, start: Size, wanted: List<Size>?) -> Text {
  match found {
    :agreed(journey) if wanted is some(ends) => in_brief(journey, train, start, ends)
    :agreed(journey) => with_positions(journey, train, start)
    :disagreed(plan, disagreement, _) =>
      without_positions.after_disagreement(plan, train, start, disagreement)
    :plan_only(plan, _) => without_positions.with_no_composition(plan, train, start)
  }
}

fn refuse(found: Reading, message: LogLine) -> Exit {
  exit = complain(:no_such_departure, message)
  if found is :disagreed(_, _, _) {
    Log.line(
      "which-carriage: that may be out of date, because the plan and the composition disagree"
    )
  }

  exit
}

fn refusal(reason: NoBoarding, plan: Plan, options: Options) -> LogLine {
  (train, station) = (options.train, options.station)
  match reason {
    :no_call =>
      "train {train} has no such call. Its calls are {call_list(trip.calls_of(plan, train))}"
    :ends_here => "train {train} ends at {station}"
    :doors_shut => "train {train} doesn't open its doors at {station}"
    :several(times) =>
      "train {train} leaves {station} more than once, so give --at one of {whole_list(times)}"
  }
}

// The train may well go there under another name, so this only says that the name isn't found.
fn no_such_stop(plan: Plan, train: u32, start: Size, spelling: Str) -> LogLine {
  here = system.unquoted_line(printf.replace_control_chars(plan.stops[start].call.name))
  name = in_quotes(spelling)
  stops = call_list(trip.destinations(plan, start).map(end => plan.stops[end].call))
  "no stop of train {train} after {here} is called {name}. Its stops from there are {stops}"
}

fn call_list(calls: [Call]) -> LogLine {
  whole_list(calls.map(call => "{call.name} ({call.station}) {call.time}"))
}

fn whole_list(items: [Text]) -> LogLine {
  in_quotes(printf.replace_control_chars(items.join(", ")))
}

// Text that goes straight into a LogLine is cut at 1,000 bytes.
fn in_quotes(text: Str) -> LogLine { system.unquoted_line("\"{text}\"") }

fn complain(exit: Exit, message: LogLine) -> Exit {
  Log.line("which-carriage: {message}")
  exit
}
