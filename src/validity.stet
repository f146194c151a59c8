// What's true of all the saved rows. A new server starts out valid, and `State.rules` proves that
// every change keeps it so. None of this runs: `State.invariants` has the checks that do.
import ../share/sprints { Run }
import ./marks { Mark }
import ./state { State }

pub spec fn is_valid(db: State) -> Bool {
  has_marks_by_id(db)
    and has_no_duplicates(db)
    and has_sound_marks(db)
    and has_every_runner(db)
    and has_every_birth_date(db)
    and has_marks_in_class(db)
    and has_whole_races(db)
    and has_every_original(db)
    and has_one_open_version(db)
}

pub proof fn a_new_server_is_valid() { claim is_valid(State {}) }

pub spec fn has_marks_by_id(db: State) -> Bool {
  every id: Text {
    if db.marks.row(id) is some(mark) { mark.id == id }
  }
}

spec fn has_every_runner(db: State) -> Bool {
  every id: Text {
    if db.marks.row(id) is some(mark) { db.runners.row(mark.run.runner_id) is not none }
  }
}

spec fn has_every_birth_date(db: State) -> Bool {
  every id: Text {
    db.birth_dates.row(id)?.owner == db.runners.row(id)?.coach_id
  }
}

spec fn has_marks_in_class(db: State) -> Bool {
  every id: Text {
    if db.marks.row(id) is some(mark) and mark.closed is none {
      db.class_of(mark.run.runner_id, mark.run.date) == mark.age_class
    }
  }
}

pub spec fn has_no_duplicates(db: State) -> Bool {
  every id: Text {
    every other_id: Text {
      if db.marks.row(id) is some(mark) and db.marks.row(other_id) is some(other) {
        id == other_id or not are_duplicates(mark, other)
      }
    }
  }
}

spec fn are_duplicates(mark: Mark, other: Mark) -> Bool {
  mark.closed is none
    and other.closed is none
    and Run { ..mark.run, meet: other.run.meet } == other.run
}

// The harm is that two runners in one race get different winds, or that one runs in it twice.
pub spec fn has_whole_races(db: State) -> Bool {
  every id: Text {
    every other_id: Text {
      if db.marks.row(id) is some(mark) and db.marks.row(other_id) is some(other) {
        id == other_id or fit_together(mark, other)
      }
    }
  }
}

pub spec fn fit_together(mark: Mark, other: Mark) -> Bool {
  if mark.race is not none and mark.race?.id == other.race?.id {
    mark.race?.start == other.race?.start
      and mark.run.meet == other.run.meet
      and mark.run.date == other.run.date
      and mark.run.event == other.run.event
      and mark.run.wind == other.run.wind
      and if mark.closed is none and other.closed is none {
        mark.run.runner_id != other.run.runner_id
      }
  }
}

// What the coach first sent is on file for every amended time.
spec fn has_every_original(db: State) -> Bool {
  every id: Text {
    if db.marks.row(id) is some(mark) and mark.original_id is some(original_id) {
      db.marks.row(original_id) is some(original)
        and original.is_amended
        and original.original_id is none
        and original.run.runner_id == mark.run.runner_id
    }
  }
}

// The harm is that the wrong figures and the right ones are both waiting, or both count.
spec fn has_one_open_version(db: State) -> Bool {
  every id: Text {
    every other_id: Text {
      if db.marks.row(id) is some(mark) and db.marks.row(other_id) is some(other) {
        id == other_id or mark.first_id() != other.first_id() or mark.is_amended or other.is_amended
      }
    }
  }
}

spec fn has_sound_marks(db: State) -> Bool {
  every id: Text {
    if db.marks.row(id) is some(mark) {
      is_beyond_argument(mark) and has_different_protesters(mark) and no_protester_struck(mark)
    }
  }
}

// The harm that the rules on changes are there to stop, however many changes it would take.
spec fn is_beyond_argument(mark: Mark) -> Bool {
  mark.confirmed?.user_id != mark.submitted.user_id
    and (mark.run.event is :m400 or mark.run.wind is not none)
    and every ruling in mark.rulings {
      if ruling.is_upheld { mark.closed is not none }
    }
}

spec fn has_different_protesters(mark: Mark) -> Bool {
  every j, ruling in mark.rulings {
    mark.protest?.stamp.user_id != ruling.protest.stamp.user_id and every i in 0..j {
      mark.rulings[i].protest.stamp.user_id != ruling.protest.stamp.user_id
    }
  }
}

// Nobody takes away a time that they've protested, whether by a ruling or after one.
spec fn no_protester_struck(mark: Mark) -> Bool {
  if mark.confirmed is not none and mark.closed is some(closing) {
    every i in 0..mark.rulings.size {
      mark.rulings[i].protest.stamp.user_id != closing.stamp.user_id
    }
  }
}
