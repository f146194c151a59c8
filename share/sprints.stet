// The events, and what's measured in a race.
import time { Date }

// `fastest` is a little under the world record, and only catches slips in typing.
pub table Event | title: Str | measures_wind: Bool | fastest: Hundredths {
  m100          | "100 m"    | true                | 9.00
  m200          | "200 m"    | true                | 19.00
  m400          | "400 m"    | false               | 42.00
}

pub type Hundredths = Decimal(2)
pub type Seconds = Hundredths where 0 < it < 1000, "Enter the time in seconds, such as 11.42."

pub const how_to_type_a_time = "Enter the time to the hundredth, such as 11.42 or 1:02.35."

// Reads a time as it's typed, where 1:02.35 means 62.35.
pub fn read_seconds(typed: Str) -> Seconds? {
  (first, after_colon) = typed.trim().cut(':')
  rest = after_colon else return Seconds.of(try Hundredths.read(first))

  is_plain = rest.cut('.').0.size == 2 and rest.bytes.all(it => it.is_digit() or it == '.')
  (minutes, seconds) = (try first.parse_digits(10), try Hundredths.read(rest))
  if not is_plain or minutes >= 60 or seconds >= 60 { return none }
  Seconds.of(Hundredths.units(6000 * minutes) + seconds)
}

// In metres a second. A tailwind is positive.
pub type Tenths = Decimal(1)
pub type Wind = Tenths where -20 < it < 20, "Enter the wind in m/s, such as +1.4 or -0.6."

pub type MeetName = Text
  where not it.is_blank() and it.char_count() <= 100, "Name the meet, in up to 100 characters."

// What a coach submits.
pub data Run {
  runner_id: Text,
  event: Event,
  seconds: Seconds,
  wind: Wind?,
  date: Date,
  meet: MeetName,
}

// Times that were rejected or struck out don't take up a place.
pub const most_in_a_race = 10

pub const max_tailwind: Tenths = 2.0

pub fn Run.is_wind_assisted(self) -> Bool { @wind is some(wind) and wind > max_tailwind }

// The meet is left out, since two coaches may spell it differently.
pub fn Run.is_same_as(self, other: Run) -> Bool { Run { ..self, meet: other.meet } == other }

// As on a results sheet, a "w" marks a wind-assisted time.
pub fn Run.time_text(self) -> Text {
  if @is_wind_assisted() { "{@seconds}w" } else { "{@seconds}" }
}

pub fn Run.wind_text(self) -> Text {
  wind = @wind else return "Not measured"
  sign = if wind > 0 { "+" } else if wind < 0 { "−" } else { "" }
  "{sign}{wind.abs()} m/s"
}
