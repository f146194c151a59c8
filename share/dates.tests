pub fn day(text: Str) -> Date { Date.parse(text) else panic("that isn't a date") }

pub fn clock(text: Str) -> StartTime { TimeOfDay.parse(text) else panic("that isn't a time") }

expect on_the_clock(clock("09:05")) == "09:05"

test "Jamaica's day begins at 05:00 UTC" {
  utc_midnight = day("2027-07-01").start_of_day()
  expect written(in_jamaica(utc_midnight + 299m)) == "30 Jun 2027"
  expect written(in_jamaica(utc_midnight + 300m)) == "1 Jul 2027"
}

test "a race at 22:30 in Jamaica starts at 03:30 UTC on the next day" {
  start = day("2027-07-01").start_of_day() + 210m
  expect has_started(day("2027-06-30"), clock("22:30"), start)
  expect not has_started(day("2027-06-30"), clock("22:30"), start - 1ms)
}

expect span(day("2026-01-20"), day("2026-01-20")) == "less than a day"
expect span(day("2026-01-20"), day("2026-02-19")) == "30 days"
expect span(day("2026-01-20"), day("2027-01-19")) == "11 months"
expect span(day("2026-01-20"), day("2028-01-20")) == "2 years"
