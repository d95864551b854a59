// The time at this many minutes after some midnight.
pub fn clock(minute: Int) -> Time {
  "{(minute / 60 % 24).zero_pad(2)}:{(minute % 60).zero_pad(2)}"
}

test "every time of day is read as its minute" {
  for minute in 0..24 * 60 { expect minute_of_day(clock(minute)) == minute }
}

expect Time.of(each("00:00", "23:59")) is not none
expect Time.of(each("", "9:45", "24:00", "10:60", "+1:00", "10:00:00")) is none
