// The school's calendar.
import time { Date, TimeOfDay }
import zone

// Jamaica is five hours behind UTC all year.
pub fn in_jamaica(moment: Moment) -> Date {
  // The calendar ends in 9999, and a Moment doesn't.
  claim if 0 < time.date(moment).year < 9999 { 5h <= moment - result.start_of_day() < 29h }

  time.date(moment - 5h)
}

pub fn written(day: Date) -> Text { zone.format("%-d %b %Y", day.start_of_day()) }

// When a race started, by the clock in Jamaica.
pub type StartTime = TimeOfDay
  where it.second == 0 and it.ms == 0, "Enter the hour and the minute, such as 15:30."

pub fn has_started(day: Date, start: StartTime, now: Moment) -> Bool { day.at(start) + 5h <= now }

pub fn on_the_clock(start: StartTime) -> Text {
  "{start.hour.zero_pad(2)}:{start.minute.zero_pad(2)}"
}

// How long it was from one day to a later one, rounded down.
pub fn span(first: Date, last: Date) -> Text {
  all_months = first.months_until(last)
  (years, months) = (all_months / 12, all_months % 12)
  match (years, months) {
    (0, 0) if first == last => "less than a day"
    (0, 0) => time.days_between(first, last).with_noun("day", "days")
    (0, _) => months.with_noun("month", "months")
    (_, 0) => years.with_noun("year", "years")
    else => "{years.with_noun("year", "years")}, {months.with_noun("month", "months")}"
  }
}
