// A time as the page shows it. The page sends it back with each action on that time, and the action
// is refused if the time has changed since.
import calls { Seen }
import fields
import server/backend { User }
import ../share/age_classes { AgeClass }
import ../share/sprints { Run }
import ./access
import ./marks { Mark, Race, Status }
import ./state { State }

pub data ShownTime {
  key id: Text,
  runner: Text,
  age_class: AgeClass,
  run: Run,
  race: Race?,
  status: Status,
  is_protested: Bool,
  ruling_count: Int,      // This tells an open protest from the ones before it.
  correction_count: Int,  // This changes with the runner's birth date, and doesn't give it away.
}

pub ShownTime is fields.Fields

pub spec fn ShownTime.shows(self, mark: Mark, db: State) -> Bool {
  (@id, @age_class, @run, @race) == (mark.id, mark.age_class, mark.run, mark.race)
    and db.runners.row(mark.run.runner_id)?.name == @runner
    and @status == mark.status()
    and @is_protested == (mark.protest is not none)
    and @ruling_count == mark.rulings.size
    and db.runners.row(mark.run.runner_id)?.corrections.size == @correction_count
}

pub fn shown(db: State, mark: Mark) -> ShownTime {
  claim result.shows(mark, db)

  runner = db.runners.get(mark.run.runner_id) else panic("a runner who has times is never removed")
  ShownTime {
    id: mark.id,
    runner: runner.name,
    age_class: mark.age_class,
    run: mark.run,
    race: mark.race,
    status: mark.status(),
    is_protested: mark.protest is not none,
    ruling_count: mark.rulings.size,
    correction_count: runner.corrections.size,
  }
}

// Returns the mark that the user was looking at, if they may do `action` to it and it hasn't
// changed.
pub fn seen_mark(db: State, user: User, action: access.Action, seen: Seen<ShownTime>) -> Mark {
  claim succeeds == is_acceptable(db, user, action, seen)
  claim if succeeds { db.marks.row(seen.value.id) == result }

  mark = access.mark_to(db, user, action, seen.value.id)
  seen.check_unchanged(shown(db, mark))
  mark
}

// ## When an action has to be accepted, and what it has to save
//
// A claim says nothing of a call that panics, so each action in decisions.stet, protests.stet and
// times.stet also claims `never panics except` one list. `shown` is in it, but only panics if the
// runner is gone, which validity.stet rules out. The rest are the store's checks on its own keys
// and indexes. Stet has no way to name such a list, so it's written out all seven times.

// Whether the user may do `action` to the time, and it's still as they saw it.
pub spec fn is_acceptable(
  db: State,
  user: User,
  action: access.Action,
  seen: Seen<ShownTime>,
) -> Bool {
  db.marks.row(seen.value.id) is some(mark)
    and access.is_allowed(db, user.id, user.role, action, mark)
    and seen.value.shows(mark, db)
}

// Whether the time that they saw has had this change, and no other time has had any.
pub spec fn changes_just(
  before: State,
  after: State,
  seen: Seen<ShownTime>,
  change: fn(Mark) -> Mark?,
) -> Bool {
  id = seen.value.id
  before.marks.row(id) is some(mark)
    and after.marks.row(id) == change(mark)
    and after.marks.differs_only_at(before.marks, id)
}

// After any change to a runner's details, no time of theirs is still as anyone saw it.
pub spec fn corrections_are_noticed(before: State, after: State) -> Bool {
  every mark: Mark {
    every seen: ShownTime {
      id = mark.run.runner_id
      if seen.shows(mark, before) and seen.shows(mark, after) {
        after.runners.row(id) == before.runners.row(id)
          and after.birth_dates.row(id) == before.birth_dates.row(id)
      }
    }
  }
}
