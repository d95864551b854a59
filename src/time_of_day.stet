// A time on the 24-hour clock, as HH:MM. It has no date.

pub const minutes_a_day = 24 * 60

pub type Time = Text where parse(it) is not none, "must be a time such as 09:45"

// Counted from midnight.
pub type Minute = Int where 0 <= it < minutes_a_day

pub fn minute_of_day(time: Time) -> Minute { parse(time) else panic("a Time is HH:MM") }

fn parse(text: Str) -> Minute? {
  (hours, some(minutes)) = text.cut(':') else return none
  if hours.size != 2 or minutes.size != 2 { return none }

  (hour, minute) = (try hours.parse_digits(10), try minutes.parse_digits(10))
  if hour < 24 and minute < 60 { hour * 60 + minute } else { none }
}
