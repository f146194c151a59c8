// What a run has to pass to be saved, whether it's sent singly, on a sheet or as an amendment. A
// sheet checks the wind and the date once, and the rest for each row.
import calls
import time { Date }
import ../share/age_classes { AgeClass }
import ../share/dates
import ../share/sprints { Event, Run, Wind }
import ./state { Runner, State }
import ./typed_text

// Returns the run's class. meet_names.stet says when a meet's name is checked.
pub fn check_all_but_meet(db: State, run: Run, now: Moment) -> AgeClass {
  claim succeeds == is_valid_but_for_meet(db, run, now)
  claim if succeeds { db.class_of(run.runner_id, run.date) == result }

  check_not_too_fast(run)
  check_wind_and_date(run.event, run.wind, run.date, now)
  age_class = class_for(db, run)
  check_not_a_duplicate(db, run)
  age_class
}

pub fn check_not_too_fast(run: Run) {
  if run.seconds < run.event.fastest {
    fail calls.invalid(
      "That's well under the world record for {run.event.title}.",
      field: "seconds",
    )
  }
}

pub fn check_wind_and_date(event: Event, wind: Wind?, date: Date, now: Moment) {
  if event.measures_wind and wind is none {
    fail calls.invalid("A {event.title} time needs its wind reading.", field: "wind")
  }

  if not event.measures_wind and wind is not none {
    fail calls.invalid("Wind isn't measured for {event.title}.", field: "wind")
  }

  typed_text.check_year(date, field: "date")
  if date > dates.in_jamaica(now) {
    fail calls.invalid("That date hasn't come yet.", field: "date")
  }
}

pub fn chosen_runner(db: State, runner_id: Str) -> Runner {
  db.runners.get(runner_id)
    else fail calls.invalid("Choose a runner from the list.", field: "runner_id")
}

pub fn class_for(db: State, run: Run) -> AgeClass {
  runner = chosen_runner(db, run.runner_id)
  db.class_of(run.runner_id, run.date) else fail calls.invalid(
    "{runner.name} was too young or too old for any class then.",
    field: "date",
  )
}

pub fn check_not_a_duplicate(db: State, run: Run) {
  if db.marks_of(run.runner_id).any(it => it.closed is none and it.run.is_same_as(run)) {
    fail calls.invalid("That time has already been submitted.")
  }
}

// ## When a run has to be accepted

pub spec fn is_valid(db: State, run: Run, now: Moment) -> Bool {
  typed_text.is_all_visible(run.meet) and is_valid_but_for_meet(db, run, now)
}

pub spec fn is_valid_but_for_meet(db: State, run: Run, now: Moment) -> Bool {
  has_valid_wind_and_date(run.event, run.wind, run.date, now)
    and has_valid_runner_and_seconds(db, run)
}

pub spec fn has_valid_wind_and_date(event: Event, wind: Wind?, date: Date, now: Moment) -> Bool {
  (wind is none) == (event is :m400) and date.year >= 1900 and date <= dates.in_jamaica(now)
}

pub spec fn has_valid_runner_and_seconds(db: State, run: Run) -> Bool {
  is_not_too_fast(run)
    and is_not_a_duplicate(db, run)
    and db.class_of(run.runner_id, run.date) is not none
}

spec fn is_not_too_fast(run: Run) -> Bool {
  match run.event {
    :m100 => run.seconds >= 9
    :m200 => run.seconds >= 19
    :m400 => run.seconds >= 42
  }
}

pub spec fn is_not_a_duplicate(db: State, run: Run) -> Bool {
  every id: Text {
    if db.marks.row(id) is some(mark) and mark.closed is none {
      Run { ..mark.run, meet: run.meet } != run
    }
  }
}
