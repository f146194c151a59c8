// Entering a race's times together. Each row is held to the rules for a single time.
import calls { CallError }
import time { Date }
import server/backend { Tx, User }
import ../share/age_classes { AgeClass }
import ../share/dates { StartTime }
import ../share/sprints { Event, MeetName, Run, Wind, most_in_a_race, read_seconds }
import ./ids
import ./marks { Mark, Marks, Race, Stamp, places_taken }
import ./meet_names
import ./run_checks
import ./shown_times { ShownTime }
import ./state { State, stamp }
import ./typed_text { name_key }
import ./validity

// `seconds` is as it was typed, so that one reply can say what's wrong with every row.
pub data Row { runner_id: Text, seconds: Text }
pub type Rows = List<Row> where 1 <= it.size <= most_in_a_race, "A race has one to ten runners."

pub data Sheet {
  meet: MeetName,
  date: Date,
  start: StartTime,
  event: Event,
  wind: Wind?,
  rows: Rows,
}

// Returns the time that each row became.
export mutation enter(_user: User, edit db: State, edit tx: Tx, sheet: Sheet) -> List<ShownTime> {
  claim if matches_one_race_at_most(old db, sheet) {
    succeeds == is_acceptable(old db, sheet, tx.now)
  }

  claim if succeeds {
    result.size == sheet.rows.size and every at, shown in result {
      (old db).marks.row(shown.id) is none
        and db.marks.row(shown.id) is some(saved)
        and shown.shows(saved, db)
        and saved.status() is :waiting
        and is_saved_as(sheet, at, saved)
        and saved.race == result[0].race
    }
  }

  claim if succeeds {
    every id: Text {
      db.marks.row(id) == (old db).marks.row(id) or result.any(it => it.id == id)
    }
  }

  claim if succeeds and result[0].race is some(race) { is_right_race(old db, sheet, race.id) }

  marks = marks_for(db, edit tx, sheet)
  save_all(edit db.marks, marks)
  proof saving_adds_no_clash(old db, db, marks)
  marks.map(it => shown_times.shown(db, it))
}

fn marks_for(db: State, edit tx: Tx, sheet: Sheet) -> List<Mark> {
  claim if matches_one_race_at_most(db, sheet) { succeeds == is_acceptable(db, sheet, tx.now) }
  claim if succeeds {
    result.size == sheet.rows.size
      and every at, mark in result {
        is_saved_as(sheet, at, mark) and is_new_mark(db, mark, stamp(tx))
      }
      and every j in 0..result.size {
        every i in 0..j { are_rivals(result[i], result[j]) }
      }
  }

  claim if succeeds and result[0].race is some(race) {
    is_right_race(db, sheet, race.id) and places_taken(db.marks, race.id) + result.size <= 10
  }

  claim if succeeds and validity.has_whole_races(db) {
    every mark in result { fits_in(db, mark) }
  }

  entered = times_to_join(db, sheet)
  prove if is_acceptable(db, sheet, tx.now) { has_good_heading(db, sheet, entered, tx.now) }
  prove if is_acceptable(db, sheet, tx.now) {
    every at in 0..sheet.rows.size { is_good_row(db, sheet, at, entered) }
  }

  results = checked_sheet(db, sheet, entered, tx.now)

  id_parts = ids.new_parts(edit tx)
  race_id = entered.first()?.race?.id else ids.for_new_race(db, id_parts)
  race = Race { id: race_id, start: sheet.start }
  submitted = stamp(tx)
  var marks = List<Mark>()
  for at, (run, age_class) in results {
    invariant marks.size == at and every i, mark in marks {
      mark == Mark { id: mark.id, run: results[i].0, age_class: results[i].1, race, submitted }
    }

    marks.push(Mark { id: ids.for_row(id_parts, edit tx), run, age_class, race, submitted })
  }

  marks
}

fn save_all(edit saved: Marks, marks: [Mark]) {
  claim saved.has_same_origin(old saved)
  claim every race_id: Text {
    places_taken(saved, race_id) <= places_taken(old saved, race_id) + marks.size
  }

  claim every mark in marks {
    (old saved).row(mark.id) is none and saved.row(mark.id) == mark
  }

  claim every id: Text {
    identical(saved.row(id), (old saved).row(id)) or marks.any(it => it.id == id)
  }

  for at, mark in marks {
    invariant saved.has_same_origin(old saved)
    invariant every race_id: Text {
      places_taken(saved, race_id) <= places_taken(old saved, race_id) + at
    }

    invariant every i in 0..at {
      (old saved).row(marks[i].id) is none and saved.row(marks[i].id) == marks[i]
    }

    invariant every id: Text {
      identical(saved.row(id), (old saved).row(id)) or any i in 0..at { marks[i].id == id }
    }

    saved.insert(mark.id, mark)
  }
}

// The waiting and confirmed times of the race that the sheet joins. A new race has none.
fn times_to_join(db: State, sheet: Sheet) -> List<Mark> {
  claim every mark in result {
    is_joined(mark, sheet)
      and mark.race == result[0].race
      and any id: Text { db.marks.row(id) == mark }
  }

  claim every id: Text {
    if db.marks.row(id) is some(mark) and is_joined(mark, sheet) {
      not result.is_empty() and if mark.race == result[0].race { result.has(mark) }
    }
  }

  matching = db.marks_started(sheet.date, sheet.start)
    .filter(it => it.run.event == sheet.event and name_key(it.run.meet) == name_key(sheet.meet))

  // An earlier release may have saved twin races. The one with the sheet's wind comes first, and
  // then the one with its spelling.
  closest =
    matching.min_by(it => (it.run.wind != sheet.wind, it.run.meet != sheet.meet)) else return []
  matching.filter(it => it.race == closest.race)
}

// Fails with the heading's first problem, and each row's.
fn checked_sheet(db: State, sheet: Sheet, entered: [Mark], now: Moment) -> List<(Run, AgeClass)> {
  claim succeeds
    == (has_good_heading(db, sheet, entered, now)
      and every at in 0..sheet.rows.size { is_good_row(db, sheet, at, entered) })
  claim if succeeds {
    result.size == sheet.rows.size
      and every at, found in result { is_read_from_row(db, sheet, at, entered, found) }
  }

  var problems = List<CallError>(), results = List<(Run, AgeClass)>()
  check_heading(db, sheet, entered, now) catch problem { problems.push(problem) }
  for at in 0..sheet.rows.size {
    invariant problems.is_empty()
      == (has_good_heading(db, sheet, entered, now)
        and every i in 0..at { is_good_row(db, sheet, i, entered) })
    invariant if problems.is_empty() {
      results.size == at
        and every i, found in results { is_read_from_row(db, sheet, i, entered, found) }
    }

    results.push(checked_row(db, sheet, at, entered)) catch problem {
      problems.push(at_row(problem, at))
    }
  }

  if not problems.is_empty() { fail calls.invalid_fields(problems) }
  results
}

fn check_heading(db: State, sheet: Sheet, entered: [Mark], now: Moment) {
  claim succeeds == has_good_heading(db, sheet, entered, now)

  meet_names.check_typed(sheet.meet)
  run_checks.check_wind_and_date(sheet.event, sheet.wind, sheet.date, now)
  if not dates.has_started(sheet.date, sheet.start, now) {
    fail calls.invalid("That start time hasn't come yet.", field: "start")
  }

  if entered.first_where(it => it.run.wind != sheet.wind) is some(other) {
    message = "This race already has a wind reading of {other.run.wind_text()}."
    fail calls.invalid(message, field: "wind")
  }

  race = entered.first()?.race else return
  taken = db.marks.count_by(it => it.race_place, race.id)
  if taken + sheet.rows.size > most_in_a_race {
    has = taken.with_noun("time", "times")
    fail calls.invalid("This race already has {has}, and can't have more than {most_in_a_race}.")
  }
}

fn checked_row(db: State, sheet: Sheet, at: Size, entered: [Mark]) -> (Run, AgeClass) {
  claim succeeds == is_good_row(db, sheet, at, entered)
  claim if succeeds { is_read_from_row(db, sheet, at, entered, result) }

  runner_id = sheet.rows[at].runner_id
  name = run_checks.chosen_runner(db, runner_id).name
  if sheet.rows[..at].any(it => it.runner_id == runner_id) {
    fail calls.invalid("{name} is already on this sheet.", field: "runner_id")
  }

  if entered.any(it => it.run.runner_id == runner_id) {
    fail calls.invalid("{name} already has a time in this race.", field: "runner_id")
  }

  seconds = read_seconds(sheet.rows[at].seconds)
    else fail calls.invalid(sprints.how_to_type_a_time, field: "seconds")
  meet = meet_names.for_sheet(sheet.meet, entered)
  run = Run { runner_id, event: sheet.event, seconds, wind: sheet.wind, date: sheet.date, meet }
  run_checks.check_not_too_fast(run)
  age_class = run_checks.class_for(db, run)
  run_checks.check_not_a_duplicate(db, run)
  (run, age_class)
}

// A row has no date of its own, so a date that gives no class is put down to its runner.
fn at_row(problem: CallError, at: Size) -> CallError {
  field = if problem.field is some("runner_id" | "date") { "runner_id" } else { "seconds" }
  calls.invalid(problem.message, field: "rows[{at}].{field}")
}

// ## When a sheet has to be accepted, and what it has to save

// Each row could be submitted singly, and is for a different runner. The race has started, and if
// it's already entered, it has this wind, room for these runners, and none of them yet.
spec fn is_acceptable(db: State, sheet: Sheet, now: Moment) -> Bool {
  sheet.date.at(sheet.start) + 5h <= now
    and every at, row in sheet.rows {
      run_of(sheet, at) is some(run)
        and run_checks.is_valid(db, run, now)
        and every i in 0..at { sheet.rows[i].runner_id != row.runner_id }
    }
    and every id: Text {
      if db.marks.row(id) is some(mark) and is_joined(mark, sheet) and mark.race is some(race) {
        mark.run.wind == sheet.wind
          and places_taken(db.marks, race.id) + sheet.rows.size <= 10
          and every row in sheet.rows { row.runner_id != mark.run.runner_id }
      }
    }
}

// It's the race that the sheet matches, or else one that no saved time has.
spec fn is_right_race(db: State, sheet: Sheet, race_id: Text) -> Bool {
  if any id: Text { db.marks.row(id) is some(mark) and is_joined(mark, sheet) } {
    any id: Text {
      db.marks.row(id) is some(mark) and is_joined(mark, sheet) and mark.race?.id == race_id
    }
  } else {
    every id: Text { db.marks.row(id)?.race?.id != race_id }
  }
}

// `State.rules` keeps this true, unless an earlier release saved twin races.
spec fn matches_one_race_at_most(db: State, sheet: Sheet) -> Bool {
  every id: Text {
    every other_id: Text {
      if db.marks.row(id) is some(mark) and db.marks.row(other_id) is some(other) {
        if is_joined(mark, sheet) and is_joined(other, sheet) { mark.race == other.race }
      }
    }
  }
}

spec fn is_joined(mark: Mark, sheet: Sheet) -> Bool {
  mark.closed is none
    and mark.race?.start == sheet.start
    and (mark.run.date, mark.run.event) == (sheet.date, sheet.event)
    and name_key(mark.run.meet) == name_key(sheet.meet)
}

spec fn run_of(sheet: Sheet, at: Int) -> Run? {
  Sheet { meet, date, event, wind, rows, .. } = sheet
  Run {
    runner_id: rows[at].runner_id,
    event,
    seconds: try read_seconds(rows[at].seconds),
    wind,
    date,
    meet,
  }
}

spec fn is_saved_as(sheet: Sheet, at: Int, saved: Mark) -> Bool {
  run_of(sheet, at) == Run { ..saved.run, meet: sheet.meet } and is_joined(saved, sheet)
}

// ## For the proof

spec fn has_good_heading(db: State, sheet: Sheet, entered: [Mark], now: Moment) -> Bool {
  typed_text.is_all_visible(sheet.meet)
    and run_checks.has_valid_wind_and_date(sheet.event, sheet.wind, sheet.date, now)
    and sheet.date.at(sheet.start) + 5h <= now
    and every mark in entered { mark.run.wind == sheet.wind }
    and if entered.first()?.race is some(race) {
      places_taken(db.marks, race.id) + sheet.rows.size <= 10
    }
}

spec fn is_good_row(db: State, sheet: Sheet, at: Int, entered: [Mark]) -> Bool {
  run_of(sheet, at) is some(run)
    and run_checks.has_valid_runner_and_seconds(db, run)
    and every i in 0..at { sheet.rows[i].runner_id != run.runner_id }
    and every mark in entered { mark.run.runner_id != run.runner_id }
}

spec fn is_read_from_row(
  db: State,
  sheet: Sheet,
  at: Int,
  entered: [Mark],
  found: (Run, AgeClass),
) -> Bool {
  (run, age_class) = found
  run_of(sheet, at) == Run { ..run, meet: sheet.meet }
    and run.meet == (entered.first()?.run.meet else sheet.meet)
    and db.class_of(run.runner_id, run.date) == age_class
}

spec fn is_new_mark(db: State, mark: Mark, submitted: Stamp) -> Bool {
  Mark { id, run, age_class, race, .. } = mark
  mark == Mark { id, run, age_class, race, submitted }
    and run_checks.is_valid_but_for_meet(db, run, submitted.at)
    and meet_names.may_be_saved(db, mark)
    and db.class_of(run.runner_id, run.date) == age_class
    and race is some(its_race)
    and run.date.at(its_race.start) + 5h <= submitted.at
}

spec fn are_rivals(mark: Mark, other: Mark) -> Bool {
  mark.race == other.race
    and mark.run.runner_id != other.run.runner_id
    and validity.fit_together(mark, other)
}

spec fn fits_in(db: State, mark: Mark) -> Bool {
  every id: Text {
    if db.marks.row(id) is some(other) { validity.fit_together(mark, other) }
  }
}

proof fn saving_adds_no_clash(before: State, after: State, marks: [Mark]) {
  require every mark in marks {
    after.marks.row(mark.id) == mark and run_checks.is_not_a_duplicate(before, mark.run)
  }

  require every id: Text {
    identical(after.marks.row(id), before.marks.row(id)) or marks.any(it => it.id == id)
  }

  require every j in 0..marks.size {
    every i in 0..j { are_rivals(marks[i], marks[j]) }
  }

  claim every mark in marks {
    every id: Text {
      if id != mark.id and after.marks.row(id) is some(other) and other.closed is none {
        not other.run.is_same_as(mark.run)
      }
    }
  }

  claim if validity.has_whole_races(before) and every mark in marks { fits_in(before, mark) } {
    validity.has_whole_races(after)
  }

  claim if validity.has_no_duplicates(before) { validity.has_no_duplicates(after) }

  prove every mark in marks {
    every other in marks { mark.id == other.id or are_rivals(mark, other) }
  }
}
