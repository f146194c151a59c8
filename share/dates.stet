// The school's calendar.
import time { Date }
import zone

// Jamaica is five hours behind UTC all year.
pub fn in_jamaica(moment: Moment) -> Date { time.date(moment - 5h) }

pub fn written(day: Date) -> Text { zone.format("%-d %b %Y", day.start_of_day()) }
