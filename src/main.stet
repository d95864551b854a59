// which-carriage TRAIN STATION [--at HH:MM] [--to DESTINATION]
//
// PLANS_URL and COMPOSITIONS_URL say where the two services are.
import cli
import client
import io
import ./reading { Reading }
import ./refusal { why_no_boarding, why_no_destination }
import ./report/brief { in_brief }
import ./report/full { with_positions }
import ./report/without_positions
import ./services
import ./stderr
import ./time_of_day { Time }
import ./trip

// Tells you where to stand for a train that splits, couples or reverses.
data Options {
  train: u32,     // the train's number
  station: Text,  // where you board, by its code or its name
  at: Time?,      // the time of the call, if the train calls there more than once
  to: Text?,      // answer only for this stop, by its code or its name
}

Options is cli.Cli {
  train as "TRAIN", station as "STATION", at as "--at HH:MM", to as "--to DESTINATION"
}

table Exit          | code: u8 {
  with_positions    | 0
  refused           | 1
  bad_setting       | 2
  no_plan           | 3
  without_positions | 4
  output_lost       | 5
}

fn main() -> u8 {
  options = cli.read<Options>("which-carriage") catch e { return cli.report(e) }
  with Http = client.new_pool(quiet: true) { run(options).code }
}

fn run(options: Options) -> Exit {
  sources = services.from_settings() catch e { return exit_with(:bad_setting, "{e}") }
  found = reading.read_until_agreed(sources, options.train) catch failure {
    return match failure {
      :unknown_train => exit_with(:refused, "there's no plan for train {options.train}")
      :unusable(why) => exit_with(:no_plan, "can't get the plan: {why}")
    }
  }

  start = trip.boarding_stop(found.plan(), options.train, options.station, options.at) catch e {
    return exit_refused(found, why_no_boarding(e, found.plan(), options.train, options.station))
  }

  var wanted: List<Size>? = none
  if options.to is some(destination) {
    ends = trip.destinations_at(found.plan(), start, destination)
    if ends.is_empty() {
      return exit_refused(
        found,
        why_no_destination(found.plan(), options.train, start, destination),
      )
    }

    wanted = ends
  }

  if found.failure() is some(failure) { stderr.print("can't get the composition: {failure}") }

  io.write_stdout(advice_text(found, options.train, start, wanted)) catch e {
    return exit_with(:output_lost, "{e}")
  }

  if found is :agreed(_) { :with_positions } else { :without_positions }
}

// `wanted` has the stops that `--to` matched. Advice without positions is always given whole.
fn advice_text(found: Reading, train: u32, start: Size, wanted: List<Size>?) -> Text {
  match found {
    :agreed(journey) if wanted is some(ends) => in_brief(journey, train, start, ends)
    :agreed(journey) => with_positions(journey, train, start)
    :disagreed(plan, disagreement, _) =>
      without_positions.after_disagreement(plan, train, start, disagreement)
    :plan_only(plan, _) => without_positions.with_no_composition(plan, train, start)
  }
}

fn exit_with(exit: Exit, message: LogLine) -> Exit {
  stderr.print(message)
  exit
}

// A refusal rests on the plan, so it says if that's in doubt.
fn exit_refused(found: Reading, message: LogLine) -> Exit {
  stderr.print(message)
  if found is :disagreed(_, _, _) {
    stderr.print("that may be out of date, because the plan and the composition disagree")
  }

  :refused
}
