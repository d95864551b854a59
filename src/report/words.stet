// The words that several of the reports use.
import ../advice { Obstacle }
import ../choice { Pick }
import ../plan { Plan }
import ../planner { Call }
import ../row { Row }

pub fn heading(call: Call, train: u32) -> Text {
  "Train {train} at {call.name}, {call.time}, platform {call.platform.name}"
}

pub fn name_and_time(call: Call) -> Text { "{call.name} {call.time}" }

// What happens to the train here and further on.
pub fn changes(plan: Plan, start: Size, ends: [Size]) -> List<Text> {
  var sentences = List<Text>()
  for stop in [start] + ends {
    call = plan.stops[stop].call
    place = if stop == start { "here" } else { "at {call.name}" }
    if call.arrives.size > 1 {
      trains = call.arrives.map(part => part.train).sorted().map(train => "{train}")
      sentences.push("Trains {trains.join(" and ")} are coupled {place}.")
    }

    if call.departs.size > 1 { sentences.push("The train divides {place}.") }
    for train in call.departs
        .filter(part => part.reverses)
        .filter_map(part => part.train)
        .sorted() {
      sentences.push("Train {train} reverses {place}.")
    }
  }

  sentences
}

pub fn what_to_board(row: Row) -> Text {
  match row.choice {
    :no_carriage if row.route is not none => "none without a move: see below"
    :no_carriage => "none: {why_no_carriage(row.obstacle)}"
    :any_carriage => "any carriage"
    :only(picks) => picks.map(pick => pick_words(pick)).join("; ")
      + if warns_of_short_platform(row) { " (short platform)" } else { "" }
  }
}

pub fn warns_of_short_platform(row: Row) -> Bool {
  row.choice is :only(_) and row.obstacle is some(:short_platform)
}

pub fn why_no_carriage(obstacle: Obstacle?) -> Str {
  match obstacle {
    some(:doors_shut) => "the doors stay shut there"
    some(:out_of_reach) => "no carriage from here goes there"
    some(:short_platform) | none => "no open carriage is beside both platforms"
  }
}

fn pick_words(pick: Pick) -> Text {
  numbers = pick.numbers else return "unit {pick.unit}"
  noun = if numbers.size == 1 { "carriage" } else { "carriages" }
  "unit {pick.unit} {noun} {numbers.map(number => "{number}").join(", ")}"
}
