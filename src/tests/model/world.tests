// The small world that the model's tests draw from, and how its times, names and money are written.
import time
import /src/dubai { Time }
import /src/events { Name }

// The world is small, so that events often meet, tie and fall on a period's last day.
pub type Few = Int where 0 <= it <= 2
pub type Short = Int where 0 <= it <= 6
pub type StoryDay = Int where 0 <= it <= 20
pub type Unit = Int where 0 <= it <= 15
pub type Cost = Int where 1 <= it <= 99_999_999_999_999  // in fils
pub type Rate = Int where 1 <= it <= 10_000  // in hundredths of a percent
pub type Paid = Int where -99_999_999_999_999 <= it <= 99_999_999_999_999  // in fils

pub type Kind =
  | registration
  | viewing
  | meeting
  | call
  | switch
  | reservation
  | cancellation
  | payout

pub data Step {
  day: StoryDay,
  is_late: Bool,
  buyer: Few,
  in_hills: Bool,
  broker: Few,
  unit: Unit,
  kind: Kind,
  price: Cost = 1,
  paid: Paid = 0,
}

pub data Merge { day: StoryDay, buyer: Few, same_as: Few }

pub data Terms {
  registration: Short,
  viewing: Short,
  meeting: Short,
  after_switch: Short,
  after_lapse: Short,
  commission: Rate,
  sale: Short?,
}

pub const pool = 2501  // in hundredths of a percent, and odd so that it doesn't divide evenly

pub const plain_terms = Terms {
  registration: 6,
  viewing: 6,
  meeting: 2,
  after_switch: 3,
  after_lapse: 3,
  commission: 400,
  sale: none,
}

// A day's first or last second, counting days from January 1, 1970.
pub fn time_on(day: Int, is_late: Bool) -> Time {
  clock = if is_late { "23:59:59" } else { "00:00:00" }
  Time.read("{time.Date.from_day_number(day)}T{clock}+04:00") else panic("that's a valid time")
}

pub fn project_name(in_hills: Bool) -> Name {
  if in_hills { "Hills" } else { "Marina" }
}

pub fn dirhams(fils: Int) -> Text {
  "{if fils < 0 { "-" } else { "" }}{fils.abs() / 100}.{(fils.abs() % 100).zero_pad(2)}"
}
