// A race, with all of its times that the viewer may see.
import calls { Seen }
import server/backend { User }
import ../share/sprints { Run }
import ./access
import ./effects
import ./marks { Mark }
import ./shown_times { ShownTime }
import ./state { State }

// `times` has the fastest first. Each has the race's details.
pub data ShownRace { id: Text, times: List<ShownTime> }

// What striking out the race would do to the records, and which times would have it refused.
// `singles` are the single times that it would leave, though they may have been run in it.
pub data Striking { effects: List<Text>, obstacles: List<Text>, singles: List<ShownTime> }

// `striking` is none unless the viewer is an official, and the race has a waiting or confirmed
// time.
pub data RaceFile { shown: ShownRace, striking: Striking? }

export query open(viewer: User?, db: State, id: Text) -> RaceFile by anyone {
  claim succeeds == any mark: Mark { access.is_visible_in(db, viewer, id, mark) }
  claim if succeeds { result.shown.id == id and result.shown.shows_all(db, viewer) }
  claim if succeeds and viewer is none { result.striking is none }
  claim if succeeds and viewer is some(user) and access.may_strike_race(db, user, id) {
    result.striking is not none
  }

  claim if succeeds and result.striking is some(striking) {
    result.shown.times.first() is some(first) and lists_singles(striking.singles, first.run, db)
  }

  marks = access.visible_race(db, viewer, id)
  RaceFile { shown: shown(db, id, marks), striking: striking_for(db, viewer, marks) }
}

fn striking_for(db: State, viewer: User?, marks: [Mark]) -> Striking? {
  claim (result is not none)
    == (viewer is some(reader) and reader.role >= 1 and marks.any(it => it.closed is none))
  claim if result is some(striking) { lists_singles(striking.singles, marks[0].run, db) }

  user = try viewer
  unclosed = marks.filter(it => it.closed is none)
  if unclosed.is_empty() or not access.decides_races(user) { return none }

  Striking {
    effects: effects.of_striking_together(db, unclosed),
    obstacles: unclosed.filter_map(it => access.obstacle_to_striking(db, user, it)),
    singles: access.singles_beside(db, user, marks[0].run).map(it => shown_times.shown(db, it)),
  }
}

pub fn shown(db: State, id: Str, marks: [Mark]) -> ShownRace {
  ShownRace { id, times: marks.map(it => shown_times.shown(db, it)) }
}

// Fails unless the user is an official, and the race is still as they saw it.
pub fn check_seen(db: State, user: User, seen: Seen<ShownRace>) {
  claim succeeds == is_as_seen(db, user, seen)
  claim if succeeds { seen.value.shows_all(db, user) }

  id = seen.value.id
  seen.check_unchanged(
    shown(db, id, access.race_to_decide(db, user, id)),
    message: "This race has changed since you saw it. Look it over, and try again.",
  )
}

// ## What has to be shown

// Whether this has each of the race's times that the viewer may see, as it is now, and no other.
pub spec fn ShownRace.shows_all(self, db: State, viewer: User?) -> Bool {
  every time in @times {
    any mark: Mark {
      access.is_visible_in(db, viewer, @id, mark) and time.shows(mark, db)
    }
  }
    and every mark: Mark {
      if access.is_visible_in(db, viewer, @id, mark) {
        any time in @times { time.shows(mark, db) }
      }
    }
}

// Whether this has each single time that may have been run with `run`, and no other.
spec fn lists_singles(listed: [ShownTime], run: Run, db: State) -> Bool {
  every time in listed {
    any id: Text {
      db.marks.row(id) is some(mark) and access.is_single_beside(mark, run) and time.shows(mark, db)
    }
  }
    and every id: Text {
      if db.marks.row(id) is some(mark) and access.is_single_beside(mark, run) {
        any time in listed { time.shows(mark, db) }
      }
    }
}

// Whether an official would be sent just this race now.
pub spec fn is_as_seen(db: State, user: User, seen: Seen<ShownRace>) -> Bool {
  (listed, marks) = (seen.value.times, access.visible_marks_in(db, user, seen.value.id))
  user.role >= 1
    and not marks.is_empty()
    and listed.size == marks.size
    and every at, mark in marks { listed[at].shows(mark, db) }
}
