// What's waiting for an official.
import server/backend { Request, User }
import ./access
import ./marks { Mark }
import ./state { State, database }
import ./time_files { TimeFile, file_of }

// `files` is just the top of the pile, since each file takes a rebuilt line to make.
pub data Pile { files: List<TimeFile>, total: Int }
pub data Desk { protests: Pile, waiting: Pile }

const files_shown = 25

export query open(user: User, db: State) -> Desk {
  marks = access.undecided_marks(db, user)
  Desk {
    protests: pile_of(db, user, marks.filter(it => it.protest is not none)),
    waiting: pile_of(db, user, marks.filter(it => it.protest is none)),
  }
}

// How many decisions this official could make now.
export query count(user: User, db: State) -> Int {
  access.undecided_marks(db, user).count(it => access.may_decide(db, user.id, user.role, it))
}

// The ids of the times that nobody could decide. A query that reads the accounts can't take `db`,
// and so a page runs it every two seconds. `open` is too slow for that.
export query stuck(user: User, request: Request) -> List<Text> {
  accounts = database.members().list().items
  database.read(request, db => {
    marks = access.undecided_marks(db, user)
    marks.filter(it => access.nobody_may_decide(db, accounts, it)).map(it => it.id)
  })
}

// An official's own times go last, or enough of them would hide the ones that they can decide.
fn pile_of(db: State, user: User, marks: [Mark]) -> Pile {
  var top = marks.sorted_by(it => (not access.may_decide(db, user.id, user.role, it), it.run.date))
  top.truncate(files_shown)
  Pile { files: top.map(it => file_of(db, user, it)), total: marks.size }
}
