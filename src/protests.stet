// Raising a protest against a confirmed time, and ruling on it. shown_times.stet explains the list
// after each `never panics except`.
import calls { Seen }
import server/backend { Tx, User }
import server/store
import ./marks { Mark, Reason, Ruling, Statement }
import ./shown_times { ShownTime, changes_just, is_acceptable, seen_mark }
import ./state { State, stamp }
import ./typed_text { check_reason, looks_blank }

export mutation raise(
  user: User,
  edit db: State,
  edit tx: Tx,
  seen: Seen<ShownTime>,
  reason: Reason,
) {
  claim succeeds == (is_acceptable(old db, user, :protest, seen) and not looks_blank(reason))
  claim if succeeds {
    changes_just(old db, db, seen, it => Mark {
      ..it,
      protest: Statement { stamp: stamp(tx), reason },
    })
  }

  claim never panics except [
    shown_times.shown,
    store.panic_key_has_wrong_type,
    store.panic_index_is_not_built,
    store.panic_missing_row,
    store.panic_row_is_left_out,
    store.panic_too_many_rows,
    store.RawIndexes.check_has_all_entries,
  ]

  check_reason(reason)
  mark = seen_mark(db, user, :protest, seen)
  db.marks.put(seen.value.id, Mark { ..mark, protest: Statement { stamp: stamp(tx), reason } })
}

export mutation uphold(
  user: User,
  edit db: State,
  edit tx: Tx,
  seen: Seen<ShownTime>,
  reason: Reason,
) {
  claim succeeds == (is_acceptable(old db, user, :uphold, seen) and not looks_blank(reason))
  claim if succeeds {
    changes_just(
      old db,
      db,
      seen,
      it => ruled_on(it, Statement { stamp: stamp(tx), reason }, is_upheld: true),
    )
  }

  claim never panics except [
    shown_times.shown,
    store.panic_key_has_wrong_type,
    store.panic_index_is_not_built,
    store.panic_missing_row,
    store.panic_row_is_left_out,
    store.panic_too_many_rows,
    store.RawIndexes.check_has_all_entries,
  ]

  check_reason(reason)
  mark = seen_mark(db, user, :uphold, seen)
  verdict = Statement { stamp: stamp(tx), reason }
  db.marks.put(seen.value.id, ruled_on(mark, verdict, is_upheld: true))
}

export mutation dismiss(
  user: User,
  edit db: State,
  edit tx: Tx,
  seen: Seen<ShownTime>,
  reason: Reason,
) {
  claim succeeds == (is_acceptable(old db, user, :dismiss, seen) and not looks_blank(reason))
  claim if succeeds {
    changes_just(
      old db,
      db,
      seen,
      it => ruled_on(it, Statement { stamp: stamp(tx), reason }, is_upheld: false),
    )
  }

  claim never panics except [
    shown_times.shown,
    store.panic_key_has_wrong_type,
    store.panic_index_is_not_built,
    store.panic_missing_row,
    store.panic_row_is_left_out,
    store.panic_too_many_rows,
    store.RawIndexes.check_has_all_entries,
  ]

  check_reason(reason)
  mark = seen_mark(db, user, :dismiss, seen)
  verdict = Statement { stamp: stamp(tx), reason }
  db.marks.put(seen.value.id, ruled_on(mark, verdict, is_upheld: false))
}

fn ruled_on(mark: Mark, verdict: Statement, is_upheld: Bool) -> Mark {
  claim result.protest is none and (result.closed is not none) == is_upheld
  claim result.rulings.last() is some(ruling)
    and ruling.verdict == verdict
    and ruling.is_upheld == is_upheld

  protest = mark.protest else panic("access.stet only allows a ruling on an open protest")
  Mark {
    ..mark,
    protest: none,
    rulings: mark.rulings + [Ruling { protest, verdict, is_upheld }],
    closed: if is_upheld { verdict } else { none },
  }
}
