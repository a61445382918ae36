// The whole hours of UTC, by which every forecast is laid out.
import time

// Counts hours from the start of 1970.
pub data Hour { number: HourNumber }

// RFC 3339 can't write a time after the year 9999.
pub type HourNumber = Int where 0 <= it < 70_389_528

pub const last_hour = Hour { number: 70_389_527 }

const seconds_per_hour = 3600

pub Hour is Shown {
  fn text(self) -> Text { "{time.date(@start())}T{(@number % 24).zero_pad(2)}:00:00Z" }
}

pub Hour is FromText {
  misfit = "must be a whole hour of UTC, such as 2027-01-08T06:00:00Z"

  fn read(text: Str) -> Hour? {
    moment = try time.parse(text)
    hour = try containing(moment)
    if hour.start() == moment { hour } else { none }
  }
}

// Returns none for a moment before 1970 or after 9999.
pub fn containing(moment: Moment) -> Hour? {
  Hour { number: try HourNumber.of(moment.seconds().floor_div(seconds_per_hour)) }
}

pub fn Hour.start(self) -> Moment { Moment.from_seconds(@number * seconds_per_hour) }
