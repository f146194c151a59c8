// The school's calendar.
import time { Date, TimeOfDay }
import zone

// Jamaica is five hours behind UTC all year.
pub fn in_jamaica(moment: Moment) -> Date {
  // The calendar ends in 9999, and a Moment doesn't.
  claim if 0 < time.date(moment).year < 9999 { 5h <= moment - result.start_of_day() < 29h }

  time.date(moment - 5h)
}

pub fn written(day: Date) -> Text { zone.format("%-d %b %Y", day.start_of_day()) }

// When a race started, by the clock in Jamaica.
pub type StartTime = TimeOfDay
  where it.second == 0 and it.ms == 0, "Enter the hour and the minute, such as 15:30."

pub fn has_started(day: Date, start: StartTime, now: Moment) -> Bool { day.at(start) + 5h <= now }

pub fn on_the_clock(start: StartTime) -> Text {
  "{start.hour.zero_pad(2)}:{start.minute.zero_pad(2)}"
}

// A time with no start may have been run at any minute of its day, so it has a first and a last.
// They're numbers, which sort faster than dates do.
pub fn first_minute(day: Date, start: StartTime?) -> Int { minute_of(day, start, unknown: 0) }

// Sorting by this puts a day's races in order, with its single times last.
pub fn last_minute(day: Date, start: StartTime?) -> Int {
  minute_of(day, start, unknown: end_of_day)
}

// This is after every start, and before the next day.
const end_of_day = 24 * 60

fn minute_of(day: Date, start: StartTime?, unknown: Int) -> Int {
  minute = if start is some(known) { known.hour * 60 + known.minute } else { unknown }
  day.day_number() * (end_of_day + 1) + minute
}

// How long it was from one day to a later one, rounded down.
pub fn span(first: Date, last: Date) -> Text {
  all_months = first.months_until(last)
  (years, months) = (all_months / 12, all_months % 12)
  match (years, months) {
    (0, 0) if first == last => "less than a day"
    (0, 0) => time.days_between(first, last).with_noun("day", "days")
    (0, _) => months.with_noun("month", "months")
    (_, 0) => years.with_noun("year", "years")
    else => "{years.with_noun("year", "years")}, {months.with_noun("month", "months")}"
  }
}
