// Submitting a time, and withdrawing it.
import calls { Seen }
import time { Date }
import server/backend { Tx, User }
import server/store
import ../share/age_classes { AgeClass }
import ../share/dates
import ../share/sprints { Event, Run, Wind }
import ./access
import ./marks { Mark }
import ./shown_times { ShownTime, changes_just, is_acceptable, seen_mark, shown }
import ./state { Runner, State, stamp }
import ./typed_text

export query my_latest(user: User, db: State) -> List<ShownTime> {
  access.latest_marks_by(db, user, 10).map(mark => shown(db, mark))
}

export mutation submit(_user: User, edit db: State, edit tx: Tx, run: Run) -> ShownTime {
  claim succeeds == is_submittable(old db, run, tx.now)
  claim if succeeds {
    result.run == run
      and result.race is none
      and result.status is :waiting
      and db.marks.row(result.id) is some(saved)
      and result.shows(saved, db)
      and db.marks.differs_only_at(old db.marks, result.id)
  }

  typed_text.check_all_visible(run.meet, field: "meet")
  age_class = checked_class(db, run, tx.now)
  id = tx.new_id()
  mark = Mark { id, run, age_class, submitted: stamp(tx) }
  db.marks.insert(id, mark)
  shown(db, mark)
}

export mutation withdraw(user: User, edit db: State, seen: Seen<ShownTime>) {
  claim succeeds == is_acceptable(old db, user, :withdraw, seen)
  claim if succeeds { changes_just(old db, db, seen, _ => none) }
  claim never panics except [
    shown_times.shown,
    store.panic_key_has_wrong_type,
    store.panic_index_is_not_built,
    store.panic_missing_row,
    store.panic_row_is_left_out,
    store.panic_too_many_rows,
    store.RawIndexes.check_has_all_entries,
  ]

  _ = seen_mark(db, user, :withdraw, seen)
  db.marks.remove(seen.value.id)
}

// Returns the run's class, if all but its meet's name can be submitted.
pub fn checked_class(db: State, run: Run, now: Moment) -> AgeClass {
  claim succeeds == is_admissible(db, run, now)
  claim if succeeds { db.class_of(run.runner_id, run.date) == result }

  check_speed(run)
  check_occasion(run.event, run.wind, run.date, now)
  age_class = class_for(db, run)
  check_new(db, run)
  age_class
}

pub fn check_speed(run: Run) {
  if run.seconds < run.event.fastest {
    fail calls.invalid(
      "That's well under the world record for {run.event.title}.",
      field: "seconds",
    )
  }
}

// Checks what all the times of a race have in common.
pub fn check_occasion(event: Event, wind: Wind?, date: Date, now: Moment) {
  if event.measures_wind and wind is none {
    fail calls.invalid("A {event.title} time needs its wind reading.", field: "wind")
  }

  if not event.measures_wind and wind is not none {
    fail calls.invalid("Wind isn't measured for {event.title}.", field: "wind")
  }

  typed_text.check_year(date, field: "date")
  if date > dates.in_jamaica(now) {
    fail calls.invalid("That date hasn't come yet.", field: "date")
  }
}

pub fn chosen_runner(db: State, runner_id: Str) -> Runner {
  db.runners.get(runner_id)
    else fail calls.invalid("Choose a runner from the list.", field: "runner_id")
}

pub fn class_for(db: State, run: Run) -> AgeClass {
  runner = chosen_runner(db, run.runner_id)
  db.class_of(run.runner_id, run.date) else fail calls.invalid(
    "{runner.name} was too young or too old for any class then.",
    field: "date",
  )
}

pub fn check_new(db: State, run: Run) {
  if db.marks_of(run.runner_id).any(it => it.struck is none and it.run.is_same_as(run)) {
    fail calls.invalid("That time has already been submitted.")
  }
}

// ## When a submission has to be accepted

pub spec fn is_submittable(db: State, run: Run, now: Moment) -> Bool {
  typed_text.is_all_visible(run.meet) and is_admissible(db, run, now)
}

// This leaves out the meet's name, which an amendment or a race's later time takes as it's saved.
pub spec fn is_admissible(db: State, run: Run, now: Moment) -> Bool {
  is_occasion(run.event, run.wind, run.date, now) and is_result(db, run)
}

pub spec fn is_occasion(event: Event, wind: Wind?, date: Date, now: Moment) -> Bool {
  (wind is none) == (event is :m400) and date.year >= 1900 and date <= dates.in_jamaica(now)
}

pub spec fn is_result(db: State, run: Run) -> Bool {
  is_possible(run) and is_new(db, run) and db.class_of(run.runner_id, run.date) is not none
}

spec fn is_possible(run: Run) -> Bool {
  match run.event {
    :m100 => run.seconds >= 9
    :m200 => run.seconds >= 19
    :m400 => run.seconds >= 42
  }
}

pub spec fn is_new(db: State, run: Run) -> Bool {
  every id: Text {
    if db.marks.row(id) is some(mark) and mark.struck is none {
      Run { ..mark.run, meet: run.meet } != run
    }
  }
}
