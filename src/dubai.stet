// Dubai's clock and calendar. Events happen at moments, but protection lasts for whole days, which
// end at midnight in Dubai.
import time

// Dubai has no daylight saving time.
const utc_offset = 4h

// A day in Dubai, counted from January 1, 1970.
pub type Day = time.DayNumber

// A moment that falls on a Day, which is to say in the years 0 to 9999.
pub type Time { pub readonly moment: Moment, pub readonly day: Day }
  // Midnight in Dubai is 20:00 UTC on the day before.
  claim (@day * 24 - 4) * 1h.micros() <= @moment.micros() < (@day * 24 + 20) * 1h.micros()

pub fn Time.of(moment: Moment) -> Time? {
  day = try Day.of((moment + utc_offset).seconds().floor_div(24h.seconds()))
  Time { moment, day }
}

// The last moment of `date`.
pub fn Time.end_of(date: time.Date) -> Time {
  Time { moment: date.start_of_day() - utc_offset + 24h - 1us, day: date.day_number() }
}

// No Time is later than this.
pub fn Time.latest() -> Time {
  Time.end_of(time.Date.of(9999, 12, 31) else panic("that's a valid date"))
}

// Reads a time on Dubai's clock, such as "2026-03-01 14:30", or an RFC 3339 timestamp.
pub fn Time.read(text: Str) -> Time? {
  if time.parse(text) is some(moment) { return Time.of(moment) }

  // Dubai's clock is read as if it were UTC, with its seconds or without.
  local = time.parse("{text}Z") else time.parse("{text}:00Z")
  Time.of((try local) - utc_offset)
}

// Prints the time on Dubai's clock, to the second.
pub Time is Shown {
  fn text(self) -> Text {
    clock = time.time_of_day(@moment + utc_offset)
    seconds = if clock.second == 0 { "" } else { ":{clock.second.zero_pad(2)}" }
    "{date(@day)} {clock.hour.zero_pad(2)}:{clock.minute.zero_pad(2)}{seconds}"
  }
}

pub fn date(day: Day) -> time.Date { time.Date.from_day_number(day) }
