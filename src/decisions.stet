// An official's decisions about a time, or a whole race. Each takes that as the official saw it,
// and is refused if it has changed since.
//
// `State.rules` would pass a server that refused everything, so each also claims that an allowed
// decision is saved. shown_times.stet explains the list after each `never panics except`.
import calls { Seen }
import server/backend { Tx, User }
import server/store
import ./access
import ./marks { Mark, Marks, Reason, Statement }
import ./races { ShownRace }
import ./shown_times { ShownTime, changes_just, is_acceptable, seen_mark }
import ./state { State, stamp }
import ./typed_text { check_reason, looks_blank }

export mutation confirm(user: User, edit db: State, edit tx: Tx, seen: Seen<ShownTime>) {
  claim succeeds == is_acceptable(old db, user, :confirm, seen)
  claim if succeeds {
    changes_just(old db, db, seen, it => Mark { ..it, confirmed: stamp(tx) })
  }

  claim never panics except [
    shown_times.shown,
    store.panic_key_has_wrong_type,
    store.panic_index_is_not_built,
    store.panic_missing_row,
    store.panic_row_is_left_out,
    store.panic_too_many_rows,
    store.RawIndexes.check_has_all_entries,
  ]

  mark = seen_mark(db, user, :confirm, seen)
  db.marks.put(seen.value.id, Mark { ..mark, confirmed: stamp(tx) })
}

export mutation reject(
  user: User,
  edit db: State,
  edit tx: Tx,
  seen: Seen<ShownTime>,
  reason: Reason,
) {
  claim succeeds == (is_acceptable(old db, user, :reject, seen) and not looks_blank(reason))
  claim if succeeds {
    changes_just(old db, db, seen, it => Mark {
      ..it,
      closed: Statement { stamp: stamp(tx), reason },
    })
  }

  claim never panics except [
    shown_times.shown,
    store.panic_key_has_wrong_type,
    store.panic_index_is_not_built,
    store.panic_missing_row,
    store.panic_row_is_left_out,
    store.panic_too_many_rows,
    store.RawIndexes.check_has_all_entries,
  ]

  check_reason(reason)
  mark = seen_mark(db, user, :reject, seen)
  db.marks.put(seen.value.id, Mark { ..mark, closed: Statement { stamp: stamp(tx), reason } })
}

export mutation strike_out(
  user: User,
  edit db: State,
  edit tx: Tx,
  seen: Seen<ShownTime>,
  reason: Reason,
) {
  claim succeeds == (is_acceptable(old db, user, :strike_out, seen) and not looks_blank(reason))
  claim if succeeds {
    changes_just(old db, db, seen, it => Mark {
      ..it,
      closed: Statement { stamp: stamp(tx), reason },
    })
  }

  claim never panics except [
    shown_times.shown,
    store.panic_key_has_wrong_type,
    store.panic_index_is_not_built,
    store.panic_missing_row,
    store.panic_row_is_left_out,
    store.panic_too_many_rows,
    store.RawIndexes.check_has_all_entries,
  ]

  check_reason(reason)
  mark = seen_mark(db, user, :strike_out, seen)
  db.marks.put(seen.value.id, Mark { ..mark, closed: Statement { stamp: stamp(tx), reason } })
}

// ## A whole race

export mutation confirm_all(user: User, edit db: State, edit tx: Tx, seen: Seen<ShownRace>) {
  claim succeeds
    == (races.is_as_seen(old db, user, seen)
      and any id: Text { access.may_confirm_in(old db, user, seen.value.id, id) })
  claim if succeeds { seen.value.shows_all(old db, user) }
  claim if succeeds {
    every id: Text {
      was = (old db).marks.row(id)
      db.marks.row(id)
        == if access.may_confirm_in(old db, user, seen.value.id, id) {
          was.map(it => Mark { ..it, confirmed: stamp(tx) })
        } else {
          was
        }
    }
  }

  races.check_seen(db, user, seen)
  ids = access.marks_to_confirm(db, user, seen.value.id)
  signed = stamp(tx)
  change_all(edit db.marks, ids, it => Mark { ..it, confirmed: signed })
}

// A time that's closed without having been confirmed is a rejected one.
export mutation strike_out_race(
  user: User,
  edit db: State,
  edit tx: Tx,
  seen: Seen<ShownRace>,
  reason: Reason,
) {
  claim succeeds
    == (races.is_as_seen(old db, user, seen)
      and access.may_strike_race(old db, user, seen.value.id)
      and not looks_blank(reason))
  claim if succeeds { seen.value.shows_all(old db, user) }
  claim if succeeds {
    every id: Text {
      was = (old db).marks.row(id)
      db.marks.row(id)
        == if access.has_place_in(old db, seen.value.id, id) {
          was.map(it => Mark { ..it, closed: Statement { stamp: stamp(tx), reason } })
        } else {
          was
        }
    }
  }

  check_reason(reason)
  races.check_seen(db, user, seen)
  ids = access.marks_to_strike(db, user, seen.value.id)
  statement = Statement { stamp: stamp(tx), reason }
  change_all(edit db.marks, ids, it => Mark { ..it, closed: statement })
}

fn change_all(edit marks: Marks, ids: [Text], change: pure fn(Mark) -> Mark) {
  claim marks.has_same_origin(old marks)
  claim every id: Text {
    was = (old marks).row(id)
    identical(marks.row(id), if ids.has(id) { was.map(it => change(it)) } else { was })
  }

  before = copy marks
  for at, id in ids {
    invariant marks.has_same_origin(before)
    invariant every key: Text {
      was = before.row(key)
      identical(marks.row(key), if ids[..at].has(key) { was.map(it => change(it)) } else { was })
    }

    if before.get(id) is some(mark) { marks.put(id, change(mark)) }
  }
}
