// Times on the clock, as they're written in the company's files.
import ./presence { Span }

pub const minutes_per_day = 1440

// Written as 13:00.
pub data ClockTime { minute: MinuteOfDay }
pub type MinuteOfDay = Int where 0 <= it < minutes_per_day

pub ClockTime is Shown {
  fn text(self) -> Text { "{(@minute / 60).zero_pad(2)}:{(@minute % 60).zero_pad(2)}" }
}

pub ClockTime is FromText {
  misfit = "must be a time such as 13:00"

  fn read(text: Str) -> ClockTime? {
    (hour_digits, some(minute_digits)) = text.cut(':') else return none
    if hour_digits.size != 2 or minute_digits.size != 2 { return none }
    hour = try hour_digits.parse_digits(10)
    minute = try minute_digits.parse_digits(10)
    if hour >= 24 or minute >= 60 { return none }
    ClockTime { minute: hour * 60 + minute }
  }
}

// Written as 12:00-14:00. If the end is before the start, it's on the next day.
pub data Hours { start: ClockTime, end: ClockTime } where start != end

pub Hours is Shown {
  fn text(self) -> Text { "{@start}-{@end}" }
}

pub Hours is FromText {
  misfit = "must be hours such as 12:00-14:00"

  fn read(text: Str) -> Hours? {
    (start_text, some(end_text)) = text.cut('-') else return none
    start = try ClockTime.read(start_text)
    end = try ClockTime.read(end_text)
    if start == end { none } else { Hours { start, end } }
  }
}

pub fn Hours.minutes(self) -> Int { (@end.minute - @start.minute).floor_mod(minutes_per_day) }

// Hours can touch a day's shift if they begin on the day before, the day itself or the day after.
pub type DayOffset = Int where -1 <= it <= 1
pub const day_offsets: [DayOffset; 3] = [-1, 0, 1]

// A shift ends by the second midnight, and hours that begin on any other day can't reach it.
pub proof fn no_other_day_touches_a_shift(hours: Hours, offset: Int) {
  spec start = offset * 24 * 60 + hours.start.minute
  claim if start < 48 * 60 and start + hours.minutes() > 0 {
    day_offsets.any(each => each == offset)
  }
}

pub fn Hours.on_day(self, offset: DayOffset) -> Span {
  claim result.start == offset * 24 * 60 + @start.minute
  claim result.end == (offset + Int(@end.minute < @start.minute)) * 24 * 60 + @end.minute

  start = offset * minutes_per_day + @start.minute
  Span { start, end: start + @minutes() }
}
