// Times on a service day. They count minutes from the midnight at which the day's date began, and
// go on counting past the next one, so the 00:25 comes after the 23:55 and not before the 05:30.

pub const day = 24 * 60

// A longer gap between two of a train's times is taken for a typing mistake.
const longest_gap = 6 * 60

pub type Minute = Int where 0 <= it < 2 * day

// Reads a time such as "7:05", "07:05:00" or "24:25". Other seconds are refused, since rounding
// them could make a connection count when it's short of time.
pub fn read_time(text: Str) -> Minute? {
  (hour_text, some(rest)) = text.trim().cut(':') else return none
  (minute_text, seconds) = rest.cut(':')
  if hour_text.size > 2 or minute_text.size != 2 or (seconds else "00") != "00" { return none }
  hour = try hour_text.parse_digits(10)
  minute = try minute_text.parse_digits(10)
  if hour >= 48 or minute >= 60 { return none }
  Minute.of(hour * 60 + minute)
}

// Places a time that has nothing before it. One in the small hours belongs to the end of the day.
pub fn on_service_day(written: Minute, day_starts: Minute) -> Minute {
  require day_starts <= day
  claim result % day == written % day
  claim result >= day_starts
  claim if written < day { result < day_starts + day } else { result == written }

  if written < day_starts { written + day } else { written }
}

// Places a time that follows another on the same train, which may have passed midnight between.
pub fn following(previous: Minute, written: Minute) -> Minute? {
  claim if result is some(time) { time % day == written % day }
  claim if result is some(time) { previous <= time <= previous + longest_gap }
  claim every time in [Int(written), written + day] {
    if previous <= time <= previous + longest_gap and time < 2 * day { result is not none }
  }

  time = if written < previous { written + day } else { written }
  if previous <= time <= previous + longest_gap { Minute.of(time) } else { none }
}

// The time as a station clock shows it.
pub fn face(time: Int) -> Text { running(time.floor_mod(day)) }

// The time as a timetable file has it, where 24:25 is twenty-five past midnight.
pub fn running(time: Int) -> Text { "{(time / 60).zero_pad(2)}:{(time % 60).zero_pad(2)}" }

// So 24:25 is never written as 00:25, which would be the morning before.
pub proof fn reads_back(time: Minute) { claim read_time(running(time)) == time }

// The clock's time, with a mark if it's after midnight.
pub fn marked(time: Int) -> Text {
  if time >= day { "{face(time)}⁺¹" } else { face(time) }
}

// A difference such as "+3 min" or "−2 min".
pub fn signed(minutes: Int) -> Text {
  sign = if minutes > 0 { "+" } else if minutes < 0 { "−" } else { "" }
  "{sign}{minutes.abs()} min"
}
