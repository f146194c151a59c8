import ../share/dates { clock }
import ../share/sprints { Hundredths, Seconds, Tenths, Wind }
import ./helpers { hundred }
import ./marks { Race, Stamp, Statement, Status }

// The mark's id is its runner's name.
fn ran(
  name: Str,
  seconds: Seconds,
  date: Str,
  wind: Wind = 0.0,
  status: Status = :confirmed,
) -> Mark {
  stamp = Stamp { user_id: "olga", at: Moment.epoch() }
  var mark = Mark {
    id: name,
    run: hundred(name, seconds, date, wind),
    age_class: :girls_2,
    submitted: stamp,
  }

  if status is :confirmed | :struck_out { mark.confirmed = stamp }
  if status is :rejected | :struck_out { mark.closed = Statement { stamp, reason: "False start." } }
  mark
}

fn ran_at(start: Str, name: Str, seconds: Seconds, date: Str = "2026-02-01") -> Mark {
  Mark { ..ran(name, seconds, date), race: Race { id: "{date} {start}", start: clock(start) } }
}

fn names(marks: [Mark]) -> Text { marks.map(it => it.id).join(" ") }

expect line_of([]).is_empty() and holders_of([]).is_empty()

test "an older, faster time takes later holders out of the line" {
  later = [
    ran("Ava", 12.60, "2024-02-01"), ran("Bea", 12.40, "2025-02-01"),
    ran("Cam", 12.10, "2026-02-01"),
  ]
  expect names(line_of(later)) == "Ava Bea Cam"
  expect names(line_of(later + [ran("Dee", 12.30, "2024-12-31")])) == "Ava Dee Cam"
}

test "equal times share the record, and a hundredth slower doesn't" {
  marks = [
    ran("Cam", 12.10, "2026-02-01"), ran("Dee", 12.11, "2026-02-01"),
    ran("Ava", 12.20, "2024-02-01"), ran("Bea", 12.10, "2025-02-01"),
  ]
  expect names(line_of(marks)) == "Ava Bea Cam" and names(holders_of(marks)) == "Bea Cam"
}

test "only the fastest of a day's single times joins the line" {
  marks = [
    ran("Ava", 12.30, "2026-02-01"), ran("Bea", 12.20, "2026-02-01"),
    ran("Cam", 12.20, "2026-02-01"),
  ]
  expect names(line_of(marks)) == "Bea Cam"
}

test "a heat's record is in the line if it was beaten later that day, and not if it was earlier" {
  (start, line) = each(("10:01", "Bea Cai"), ("10:00", "Cai"), ("09:59", "Cai"))
  expect names(line_of([ran_at(start, "Cai", 12.40), ran_at("10:00", "Bea", 12.50)])) == line
}

test "a single time that isn't in the line keeps a slower heat out of it" {
  (heat, final) = (ran_at("10:00", "Bea", 12.50), ran_at("15:00", "Cai", 12.40))
  expect names(line_of([heat, final, ran("Ava", 12.48, "2026-02-01")])) == "Cai"
  expect names(line_of([heat, final, ran("Ava", 12.48, "2026-02-02")])) == "Bea Cai"
}

test "equal times go by start time, with those that have none last in their day" {
  marks = [
    ran_at("00:00", "Dee", 12.50, "2026-02-02"),
    ran("Cai", 12.50, "2026-02-01"),
    ran_at("23:59", "Bea", 12.50),
    ran_at("00:00", "Ava", 12.50),
  ]
  expect names(line_of(marks)) == "Ava Bea Cai Dee" and holders_of(marks) == line_of(marks)
}

test "a tailwind of 2.0 counts, as does any headwind, but 2.1 doesn't" {
  marks = [
    ran("Ava", 12.30, "2024-02-01", -3.5), ran("Bea", 11.90, "2025-02-01", 2.1),
    ran("Cam", 12.20, "2026-02-01", 2.0),
  ]
  expect names(line_of(marks)) == "Ava Cam"
}

// The ranges are narrow, so that ties and winds at the limit are common.
type Step = Int where 0 <= it <= 3
data Result { day: Step, time: Step, wind: Step, status: Status? }

const race_days: [Str] = ["2025-12-31", "2026-01-01", "2026-01-31", "2026-02-01"]

test "the line is what a clerk would get by going through the days in turn" (races: List<Result>) {
  var marks = List<Mark>()
  for i, race in races {
    (seconds, wind) = (Hundredths.units(1200 + race.time), Tenths.units(18 + race.wind))
    marks.push(ran("{i}", seconds, race_days[race.day], wind, race.status else :confirmed))
  }

  var record = 99, expected = List<Text>()
  for today in 0..race_days.size {
    for time in 0..=3 {
      for i, race in races {
        is_fair = race.wind < 3 and (race.status else :confirmed) == :confirmed
        if is_fair and race.day == today and race.time == time and time <= record {
          record = time
          expected.push("{i}")
        }
      }
    }
  }

  expect line_of(marks).map(it => it.id) == expected
  expect line_of(marks.reversed()).map(it => it.id).sorted() == expected.sorted()
}

// A step past the last is a time with no start.
const starts: [Str] = ["00:00", "10:00", "23:59"]

test "with start times, the line is what comparing every pair gives" (
  results: List<(Result, Step)>,
) {
  var marks = List<Mark>()
  for i, (result, start) in results {
    (seconds, wind) = (Hundredths.units(1200 + result.time), Tenths.units(18 + result.wind))
    mark = ran("{i}", seconds, race_days[result.day / 2], wind, result.status else :confirmed)
    marks.push(Mark {
      ..mark,
      race: starts.get(start).map(it => Race { id: it, start: clock(it) }),
    })
  }

  fair = results.filter(((it, _)) => it.wind < 3 and (it.status else :confirmed) == :confirmed)
  var expected = List<(Int, Int, Int, Int)>()
  for i, (result, start) in results {
    is_beaten = fair.any(((rival, its_start)) => {
      started_later = start < its_start < starts.size
      rival.time < result.time
        and (rival.day / 2 < result.day / 2
          or (rival.day / 2 == result.day / 2 and not started_later))
    })

    if fair.has((result, start)) and not is_beaten {
      expected.push((result.day / 2, -result.time, start, i))
    }
  }

  expect line_of(marks).map(it => it.id) == expected.sorted().map(it => "{it.3}")
  expect line_of(marks.reversed()).map(it => it.id).sorted()
    == expected.map(it => "{it.3}").sorted()
}
