// What's waiting for an official.
import server/backend { User }
import ./access
import ./state { State }
import ./time_files { TimeFile, file_of }

// `waiting` is just the top of the pile, since each file takes a rebuilt line to make.
pub data Desk { waiting: List<TimeFile>, waiting_count: Int }

const pile_size = 25

export query open(user: User, db: State) -> Desk {
  // An official's own times go last, or enough of them would hide the ones that they can confirm.
  waiting = access.undecided_marks(db, user)
    .filter(it => it.protest is none)
    .sorted_by(it => (not access.may_decide(user, it), it.run.date))
  Desk {
    waiting: waiting[..min(pile_size, waiting.size)].map(it => file_of(db, user, it)),
    waiting_count: waiting.size,
  }
}

// How many decisions this official could make now.
export query count(user: User, db: State) -> Int {
  access.undecided_marks(db, user)
    .filter(it => it.protest is none)
    .count(it => access.may_decide(user, it))
}
