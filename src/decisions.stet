// An official's decisions about a time. Each takes the time as the official saw it, and is refused
// if that has changed since.
import calls { Seen }
import server/backend { Tx, User }
import ./access
import ./marks { Mark, Reason, Statement }
import ./state { State, stamp }
import ./times { ShownTime }

export mutation confirm(user: User, edit db: State, edit tx: Tx, seen: Seen<ShownTime>) {
  id = seen.value.id
  mark = access.mark_to(db, user, :confirm, id)
  seen.check_unchanged(times.shown(db, mark))
  db.marks.put(id, Mark { ..mark, confirmed: stamp(tx) })
}

export mutation reject(
  user: User,
  edit db: State,
  edit tx: Tx,
  seen: Seen<ShownTime>,
  reason: Reason,
) {
  id = seen.value.id
  mark = access.mark_to(db, user, :reject, id)
  seen.check_unchanged(times.shown(db, mark))
  db.marks.put(id, Mark { ..mark, struck: Statement { stamp: stamp(tx), reason } })
}

export mutation strike_out(
  user: User,
  edit db: State,
  edit tx: Tx,
  seen: Seen<ShownTime>,
  reason: Reason,
) {
  id = seen.value.id
  mark = access.mark_to(db, user, :strike_out, id)
  seen.check_unchanged(times.shown(db, mark))
  db.marks.put(id, Mark { ..mark, struck: Statement { stamp: stamp(tx), reason } })
}
