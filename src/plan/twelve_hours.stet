// The rule that each departure arrives within the next 12 hours. Times have no date, so they're
// counted forward through midnight. A call that's listed too early then seems to be reached nearly
// a day later.
import ../plan { Source, Stop }
import ../planner { Call }
import ../stderr
import ../time_of_day { minute_of_day, minutes_a_day }

// The rule, as Plan's claim has it. It's put another way than in `check_times`, and has its own
// numbers, so that one slip can't change both.
pub spec fn is_in_time(link: Source?, call: Call, stops: [Stop]) -> Bool {
  source = link else return true
  source.stop < stops.size
    and is_within_12_hours(minute_of_day(stops[source.stop].call.time), minute_of_day(call.time))
}

// The arrival is on the same day as the departure, or on the next.
spec fn is_within_12_hours(departure: Int, arrival: Int) -> Bool {
  departure <= arrival <= departure + 12 * 60 or arrival + 24 * 60 <= departure + 12 * 60
}

const max_minutes_between_calls = 12 * 60

pub fn check_times(stops: [Stop]) {
  claim if succeeds {
    every stop in stops {
      every link in stop.sources { is_in_time(link, stop.call, stops) }
    }
  }

  for stop in stops {
    for part, link in stop.sources {
      source = link else continue
      (from, to) = (stops[source.stop].call, stop.call)
      minutes = (minute_of_day(to.time) - minute_of_day(from.time)).floor_mod(minutes_a_day)
      if minutes > max_minutes_between_calls {
        fail OutOfTime { train: to.arrives[part].train, from, to }
      }
    }
  }
}

pub type OutOfTime { train: u32, from: Call, to: Call }

OutOfTime is Shown {
  fn text(self) -> LogLine {
    (left, reached) = (place_and_time(@from), place_and_time(@to))
    "train {@train} leaves {left} and reaches {reached}, which isn't within the next 12 hours"
  }
}

fn place_and_time(call: Call) -> LogLine { stderr.whole_name("{call.name} at {call.time}") }
