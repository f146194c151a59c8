// Submitting a time, and withdrawing it.
import calls { Seen }
import fields
import time { Date }
import server/backend { Tx, User }
import server/store
import ../share/age_classes { AgeClass }
import ../share/dates
import ../share/sprints { Event, Run, Wind }
import ./access
import ./marks { Mark, Race, Status }
import ./state { Runner, State, stamp }
import ./typed_text

// A mark as the page shows it.
pub data ShownTime {
  key id: Text,
  runner: Text,
  age_class: AgeClass,
  run: Run,
  race: Race?,
  status: Status,
  is_protested: Bool,
  ruling_count: Int,      // This tells an open protest from the ones before it.
  correction_count: Int,  // This changes with the runner's birth date, and doesn't give it away.
}

pub ShownTime is fields.Fields

pub spec fn ShownTime.shows(self, mark: Mark, db: State) -> Bool {
  (@id, @age_class, @run, @race) == (mark.id, mark.age_class, mark.run, mark.race)
    and db.runners.row(mark.run.runner_id)?.name == @runner
    and @status == mark.status()
    and @is_protested == (mark.protest is not none)
    and @ruling_count == mark.rulings.size
    and db.runners.row(mark.run.runner_id)?.corrections.size == @correction_count
}

pub fn shown(db: State, mark: Mark) -> ShownTime {
  claim result.shows(mark, db)

  runner = db.runners.get(mark.run.runner_id) else panic("a runner who has times is never removed")
  ShownTime {
    id: mark.id,
    runner: runner.name,
    age_class: mark.age_class,
    run: mark.run,
    race: mark.race,
    status: mark.status(),
    is_protested: mark.protest is not none,
    ruling_count: mark.rulings.size,
    correction_count: runner.corrections.size,
  }
}

// Returns the mark that the user was looking at, if they may do `action` to it and it hasn't
// changed.
pub fn seen_mark(db: State, user: User, action: access.Action, seen: Seen<ShownTime>) -> Mark {
  claim succeeds == is_acceptable(db, user, action, seen)
  claim if succeeds { db.marks.row(seen.value.id) == result }

  mark = access.mark_to(db, user, action, seen.value.id)
  seen.check_unchanged(shown(db, mark))
  mark
}

export query my_latest(user: User, db: State) -> List<ShownTime> {
  access.latest_marks_by(db, user, 10).map(mark => shown(db, mark))
}

export mutation submit(_user: User, edit db: State, edit tx: Tx, run: Run) -> ShownTime {
  claim succeeds == is_submittable(old db, run, tx.now)
  claim if succeeds {
    result.run == run
      and result.race is none
      and result.status is :waiting
      and db.marks.row(result.id) is some(saved)
      and result.shows(saved, db)
      and db.marks.differs_only_at(old db.marks, result.id)
  }

  typed_text.check_all_visible(run.meet, field: "meet")
  age_class = checked_class(db, run, tx.now)
  id = tx.new_id()
  mark = Mark { id, run, age_class, submitted: stamp(tx) }
  db.marks.insert(id, mark)
  shown(db, mark)
}

export mutation withdraw(user: User, edit db: State, seen: Seen<ShownTime>) {
  claim succeeds == is_acceptable(old db, user, :withdraw, seen)
  claim if succeeds { changes_just(old db, db, seen, _ => none) }
  claim never panics except [
    shown,
    store.panic_key_has_wrong_type,
    store.panic_index_is_not_built,
    store.panic_missing_row,
    store.panic_row_is_left_out,
    store.panic_too_many_rows,
    store.RawIndexes.check_has_all_entries,
  ]

  _ = seen_mark(db, user, :withdraw, seen)
  db.marks.remove(seen.value.id)
}

// Returns the run's class, if all but its meet's name can be submitted.
pub fn checked_class(db: State, run: Run, now: Moment) -> AgeClass {
  claim succeeds == is_admissible(db, run, now)
  claim if succeeds { db.class_of(run.runner_id, run.date) == result }

  check_speed(run)
  check_occasion(run.event, run.wind, run.date, now)
  age_class = class_for(db, run)
  check_new(db, run)
  age_class
}

pub fn check_speed(run: Run) {
  if run.seconds < run.event.fastest {
    fail calls.invalid(
      "That's well under the world record for {run.event.title}.",
      field: "seconds",
    )
  }
}

// Checks what all the times of a race have in common.
pub fn check_occasion(event: Event, wind: Wind?, date: Date, now: Moment) {
  if event.measures_wind and wind is none {
    fail calls.invalid("A {event.title} time needs its wind reading.", field: "wind")
  }

  if not event.measures_wind and wind is not none {
    fail calls.invalid("Wind isn't measured for {event.title}.", field: "wind")
  }

  typed_text.check_year(date, field: "date")
  if date > dates.in_jamaica(now) {
    fail calls.invalid("That date hasn't come yet.", field: "date")
  }
}

pub fn chosen_runner(db: State, runner_id: Str) -> Runner {
  db.runners.get(runner_id)
    else fail calls.invalid("Choose a runner from the list.", field: "runner_id")
}

pub fn class_for(db: State, run: Run) -> AgeClass {
  runner = chosen_runner(db, run.runner_id)
  db.class_of(run.runner_id, run.date) else fail calls.invalid(
    "{runner.name} was too young or too old for any class then.",
    field: "date",
  )
}

pub fn check_new(db: State, run: Run) {
  if db.marks_of(run.runner_id).any(it => it.struck is none and it.run.is_same_as(run)) {
    fail calls.invalid("That time has already been submitted.")
  }
}

// ## When a call has to be accepted, and what it has to save

// Whether the user may do `action` to the time, and it's still as they saw it.
pub spec fn is_acceptable(
  db: State,
  user: User,
  action: access.Action,
  seen: Seen<ShownTime>,
) -> Bool {
  db.marks.row(seen.value.id) is some(mark)
    and access.is_allowed(db, user.id, user.role, action, mark)
    and seen.value.shows(mark, db)
}

// After any change to a runner's details, no time of theirs is still as anyone saw it.
pub spec fn corrections_are_noticed(before: State, after: State) -> Bool {
  every mark: Mark {
    every seen: ShownTime {
      id = mark.run.runner_id
      if seen.shows(mark, before) and seen.shows(mark, after) {
        after.runners.row(id) == before.runners.row(id)
          and after.birth_dates.row(id) == before.birth_dates.row(id)
      }
    }
  }
}

// Whether the time that they saw has had this change, and no other time has had any.
pub spec fn changes_just(
  before: State,
  after: State,
  seen: Seen<ShownTime>,
  change: fn(Mark) -> Mark?,
) -> Bool {
  id = seen.value.id
  before.marks.row(id) is some(mark)
    and after.marks.row(id) == change(mark)
    and after.marks.differs_only_at(before.marks, id)
}

pub spec fn is_submittable(db: State, run: Run, now: Moment) -> Bool {
  typed_text.is_all_visible(run.meet) and is_admissible(db, run, now)
}

// This leaves out the meet's name, which an amendment or a race's later time takes as it's saved.
pub spec fn is_admissible(db: State, run: Run, now: Moment) -> Bool {
  is_occasion(run.event, run.wind, run.date, now) and is_result(db, run)
}

pub spec fn is_occasion(event: Event, wind: Wind?, date: Date, now: Moment) -> Bool {
  (wind is none) == (event is :m400) and date.year >= 1900 and date <= dates.in_jamaica(now)
}

pub spec fn is_result(db: State, run: Run) -> Bool {
  is_possible(run) and is_new(db, run) and db.class_of(run.runner_id, run.date) is not none
}

spec fn is_possible(run: Run) -> Bool {
  match run.event {
    :m100 => run.seconds >= 9
    :m200 => run.seconds >= 19
    :m400 => run.seconds >= 42
  }
}

pub spec fn is_new(db: State, run: Run) -> Bool {
  every id: Text {
    if db.marks.row(id) is some(mark) and mark.struck is none {
      Run { ..mark.run, meet: run.meet } != run
    }
  }
}
