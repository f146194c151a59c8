import ../share/sprints { Hundredths, Seconds, Tenths, Wind }
import ./marks { Stamp, Statement, Status }
import ./times { hundred }

// The mark's id is its runner's name.
fn ran(
  name: Str,
  seconds: Seconds,
  date: Str,
  wind: Wind = 0.0,
  status: Status = :confirmed,
) -> Mark {
  stamp = Stamp { user_id: "olga", at: Moment.epoch() }
  var mark = Mark {
    id: name,
    run: hundred(name, seconds, date, wind),
    age_class: :girls_2,
    submitted: stamp,
  }

  if status is :confirmed | :struck_out { mark.confirmed = stamp }
  if status is :rejected | :struck_out { mark.struck = Statement { stamp, reason: "False start." } }
  mark
}

fn names(marks: [Mark]) -> Text { marks.map(it => it.id).join(" ") }

expect line_of([]).is_empty() and holders_of([]).is_empty()

test "an older, faster time takes later holders out of the line" {
  later = [
    ran("Ava", 12.60, "2024-02-01"), ran("Bea", 12.40, "2025-02-01"),
    ran("Cam", 12.10, "2026-02-01"),
  ]
  expect names(line_of(later)) == "Ava Bea Cam"
  expect names(line_of(later + [ran("Dee", 12.30, "2024-12-31")])) == "Ava Dee Cam"
}

test "equal times share the record, and a hundredth slower doesn't" {
  marks = [
    ran("Cam", 12.10, "2026-02-01"), ran("Dee", 12.11, "2026-02-01"),
    ran("Ava", 12.20, "2024-02-01"), ran("Bea", 12.10, "2025-02-01"),
  ]
  expect names(line_of(marks)) == "Ava Bea Cam" and names(holders_of(marks)) == "Bea Cam"
}

test "only the fastest of a day joins the line" {
  marks = [
    ran("Ava", 12.30, "2026-02-01"), ran("Bea", 12.20, "2026-02-01"),
    ran("Cam", 12.20, "2026-02-01"),
  ]
  expect names(line_of(marks)) == "Bea Cam"
}

test "a tailwind of 2.0 counts, as does any headwind, but 2.1 doesn't" {
  marks = [
    ran("Ava", 12.30, "2024-02-01", -3.5), ran("Bea", 11.90, "2025-02-01", 2.1),
    ran("Cam", 12.20, "2026-02-01", 2.0),
  ]
  expect names(line_of(marks)) == "Ava Cam"
}

// The ranges are narrow, so that ties and winds at the limit are common.
type Step = Int where 0 <= it <= 3
data Race { day: Step, time: Step, wind: Step, status: Status? }

const race_days: [Str] = ["2025-12-31", "2026-01-01", "2026-01-31", "2026-02-01"]

test "the line is what a clerk would get by going through the days in turn" (races: List<Race>) {
  var marks = List<Mark>()
  for i, race in races {
    (seconds, wind) = (Hundredths.units(1200 + race.time), Tenths.units(18 + race.wind))
    marks.push(ran("{i}", seconds, race_days[race.day], wind, race.status else :confirmed))
  }

  var record = 99, expected = List<Text>()
  for today in 0..race_days.size {
    for time in 0..=3 {
      for i, race in races {
        is_fair = race.wind < 3 and (race.status else :confirmed) == :confirmed
        if is_fair and race.day == today and race.time == time and time <= record {
          record = time
          expected.push("{i}")
        }
      }
    }
  }

  expect line_of(marks).map(it => it.id) == expected
  expect line_of(marks.reversed()).map(it => it.id).sorted() == expected.sorted()
}
