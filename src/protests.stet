// Raising a protest against a confirmed time, and ruling on it.
import calls { Seen }
import server/backend { Tx, User }
import ./marks { Mark, Reason, Ruling, Statement }
import ./state { State, stamp }
import ./times { ShownTime, seen_mark }

export mutation raise(
  user: User,
  edit db: State,
  edit tx: Tx,
  seen: Seen<ShownTime>,
  reason: Reason,
) {
  mark = seen_mark(db, user, :protest, seen)
  db.marks.put(seen.value.id, Mark { ..mark, protest: Statement { stamp: stamp(tx), reason } })
}

export mutation uphold(
  user: User,
  edit db: State,
  edit tx: Tx,
  seen: Seen<ShownTime>,
  reason: Reason,
) {
  mark = seen_mark(db, user, :uphold, seen)
  verdict = Statement { stamp: stamp(tx), reason }
  db.marks.put(seen.value.id, ruled_on(mark, verdict, is_upheld: true))
}

export mutation dismiss(
  user: User,
  edit db: State,
  edit tx: Tx,
  seen: Seen<ShownTime>,
  reason: Reason,
) {
  mark = seen_mark(db, user, :dismiss, seen)
  verdict = Statement { stamp: stamp(tx), reason }
  db.marks.put(seen.value.id, ruled_on(mark, verdict, is_upheld: false))
}

fn ruled_on(mark: Mark, verdict: Statement, is_upheld: Bool) -> Mark {
  protest = mark.protest else panic("access.stet only allows a ruling on an open protest")
  Mark {
    ..mark,
    protest: none,
    rulings: mark.rulings + [Ruling { protest, verdict, is_upheld }],
    struck: if is_upheld { verdict } else { none },
  }
}
