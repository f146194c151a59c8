// An official's decisions about a time. Each takes the time as the official saw it, and is refused
// if that has changed since.
import calls { Seen }
import server/backend { Tx, User }
import ./marks { Mark, Reason, Statement }
import ./state { State, stamp }
import ./times { ShownTime, seen_mark }

export mutation confirm(user: User, edit db: State, edit tx: Tx, seen: Seen<ShownTime>) {
  mark = seen_mark(db, user, :confirm, seen)
  db.marks.put(seen.value.id, Mark { ..mark, confirmed: stamp(tx) })
}

export mutation reject(
  user: User,
  edit db: State,
  edit tx: Tx,
  seen: Seen<ShownTime>,
  reason: Reason,
) {
  mark = seen_mark(db, user, :reject, seen)
  db.marks.put(seen.value.id, Mark { ..mark, struck: Statement { stamp: stamp(tx), reason } })
}

export mutation strike_out(
  user: User,
  edit db: State,
  edit tx: Tx,
  seen: Seen<ShownTime>,
  reason: Reason,
) {
  mark = seen_mark(db, user, :strike_out, seen)
  db.marks.put(seen.value.id, Mark { ..mark, struck: Statement { stamp: stamp(tx), reason } })
}
