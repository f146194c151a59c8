// Submitting a single time, listing one's latest, and withdrawing one.
import calls { Seen }
import server/backend { Tx, User }
import server/store
import ../share/sprints { Run }
import ./access
import ./marks { Mark }
import ./meet_names
import ./run_checks
import ./shown_times { ShownTime, changes_just, is_acceptable, seen_mark, shown }
import ./state { State, stamp }

export query my_latest(user: User, db: State) -> List<ShownTime> {
  access.latest_marks_by(db, user, 10).map(mark => shown(db, mark))
}

export mutation submit(_user: User, edit db: State, edit tx: Tx, run: Run) -> ShownTime {
  claim succeeds == run_checks.is_valid(old db, run, tx.now)
  claim if succeeds {
    result.run == run
      and result.race is none
      and result.status is :waiting
      and db.marks.row(result.id) is some(saved)
      and result.shows(saved, db)
      and db.marks.differs_only_at(old db.marks, result.id)
  }

  meet_names.check_typed(run.meet)
  age_class = run_checks.check_all_but_meet(db, run, tx.now)
  id = tx.new_id()
  mark = Mark { id, run, age_class, submitted: stamp(tx) }
  db.marks.insert(id, mark)
  shown(db, mark)
}

export mutation withdraw(user: User, edit db: State, seen: Seen<ShownTime>) {
  claim succeeds == is_acceptable(old db, user, :withdraw, seen)
  claim if succeeds { changes_just(old db, db, seen, _ => none) }

  // shown_times.stet explains this list.
  claim never panics except [
    shown_times.shown,
    store.panic_key_has_wrong_type,
    store.panic_index_is_not_built,
    store.panic_missing_row,
    store.panic_row_is_left_out,
    store.panic_too_many_rows,
    store.RawIndexes.check_has_all_entries,
  ]

  _ = seen_mark(db, user, :withdraw, seen)
  db.marks.remove(seen.value.id)
}
