// Entering a race's times together. Each row is held to the rules for a single time.
import calls { CallError }
import time { Date }
import server/backend { Tx, User }
import ../share/age_classes { AgeClass }
import ../share/dates { StartTime }
import ../share/sprints { Event, MeetName, Run, Wind, most_in_a_race, read_seconds }
import ./marks { Mark, Race }
import ./state { State, stamp }
import ./times { ShownTime }
import ./typed_text { name_key }

// `seconds` is as it was typed, so that one reply can say what's wrong with every row.
pub data Row { runner_id: Text, seconds: Text }
pub type Rows = List<Row> where 1 <= it.size <= most_in_a_race, "A race has one to ten runners."

pub data Sheet {
  meet: MeetName,
  date: Date,
  start: StartTime,
  event: Event,
  wind: Wind?,
  rows: Rows,
}

// Returns the time that each row became.
export mutation enter(_user: User, edit db: State, edit tx: Tx, sheet: Sheet) -> List<ShownTime> {
  entered = times_to_join(db, sheet)
  results = checked_sheet(db, sheet, entered, tx.now)

  // An id from the store begins with when it was made, and its place in its change. That would tell
  // a visitor of times that they can't see, so a race's id lacks that part, and a sheet's share it.
  (when, race_id) = split_id(tx.new_id())
  race = entered.first()?.race else Race { id: race_id, start: sheet.start }
  var saved = List<Mark>()
  for (run, age_class) in results {
    id: Text = "{when}{split_id(tx.new_id()).1}"
    mark = Mark { id, run, age_class, race, submitted: stamp(tx) }
    db.marks.insert(id, mark)
    saved.push(mark)
  }

  saved.map(it => times.shown(db, it))
}

fn split_id(id: Str) -> (Text, Text) { (id[..14], id[14..]) }

// The waiting and confirmed times of the race that the sheet joins. A new race has none.
fn times_to_join(db: State, sheet: Sheet) -> List<Mark> {
  db.marks_started(sheet.date, sheet.start)
    .filter(it => it.run.event == sheet.event and name_key(it.run.meet) == name_key(sheet.meet))
}

// Fails with the heading's first problem, and each row's.
fn checked_sheet(db: State, sheet: Sheet, entered: [Mark], now: Moment) -> List<(Run, AgeClass)> {
  var problems = List<CallError>(), results = List<(Run, AgeClass)>()
  check_heading(sheet, entered, now) catch problem { problems.push(problem) }
  for at in 0..sheet.rows.size {
    results.push(checked_row(db, sheet, at, entered)) catch problem {
      problems.push(at_row(problem, at))
    }
  }

  if not problems.is_empty() { fail calls.invalid_fields(problems) }
  results
}

fn check_heading(sheet: Sheet, entered: [Mark], now: Moment) {
  times.check_occasion(sheet.event, sheet.wind, sheet.meet, sheet.date, now)
  if not dates.has_started(sheet.date, sheet.start, now) {
    fail calls.invalid("That start time hasn't come yet.", field: "start")
  }

  if entered.first() is some(first) and first.run.wind != sheet.wind {
    message = "This race already has a wind reading of {first.run.wind_text()}."
    fail calls.invalid(message, field: "wind")
  }

  if entered.size + sheet.rows.size > most_in_a_race {
    has = entered.size.with_noun("time", "times")
    fail calls.invalid("This race already has {has}, and can't have more than {most_in_a_race}.")
  }
}

fn checked_row(db: State, sheet: Sheet, at: Size, entered: [Mark]) -> (Run, AgeClass) {
  runner_id = sheet.rows[at].runner_id
  name = times.chosen_runner(db, runner_id).name
  if sheet.rows[..at].any(it => it.runner_id == runner_id) {
    fail calls.invalid("{name} is already on this sheet.", field: "runner_id")
  }

  if entered.any(it => it.run.runner_id == runner_id) {
    fail calls.invalid("{name} already has a time in this race.", field: "runner_id")
  }

  seconds = read_seconds(sheet.rows[at].seconds)
    else fail calls.invalid(sprints.how_to_type_a_time, field: "seconds")
  meet = entered.first()?.run.meet else sheet.meet
  run = Run { runner_id, event: sheet.event, seconds, wind: sheet.wind, date: sheet.date, meet }
  times.check_speed(run)
  age_class = times.class_for(db, run)
  times.check_new(db, run)
  (run, age_class)
}

// A row has no date of its own, so a date that gives no class is put down to its runner.
fn at_row(problem: CallError, at: Size) -> CallError {
  field = if problem.field is some("runner_id" | "date") { "runner_id" } else { "seconds" }
  calls.invalid(problem.message, field: "rows[{at}].{field}")
}
