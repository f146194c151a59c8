// What's waiting for an official.
import server/backend { Request, User }
import ./access
import ./effects
import ./marks { Mark }
import ./races { ShownRace }
import ./record_line { last_minute }
import ./state { State, database }
import ./time_files { TimeFile, file_of, file_without_records }

// One time, or the waiting times of a race. A race's `effects` are those of confirming all that the
// official may, and its files have none of their own.
pub data Card {
  key id: Text,
  files: List<TimeFile>,
  race: ShownRace? = none,
  effects: List<Text> = [],
}

// `cards` is just the top of the pile, since each takes a rebuilt line to make. `total` counts
// times.
pub data Pile { cards: List<Card>, total: Int }
pub data Desk { protests: Pile, waiting: Pile }

const cards_shown = 25

export query open(user: User, db: State) -> Desk {
  marks = access.undecided_marks(db, user)
  Desk {
    protests: pile_of(db, user, marks.filter(it => it.protest is not none)),
    waiting: pile_of(db, user, marks.filter(it => it.protest is none)),
  }
}

// How many decisions this official could make now.
export query count(user: User, db: State) -> Int {
  access.undecided_marks(db, user).count(it => access.may_decide(db, user.id, user.role, it))
}

// The ids of the times that nobody could decide. A query that reads the accounts can't take `db`,
// and so a page runs it every two seconds. `open` is too slow for that.
export query stuck(user: User, request: Request) -> List<Text> {
  accounts = database.members().list().items
  database.read(request, db => {
    marks = access.undecided_marks(db, user)
    marks.filter(it => access.nobody_may_decide(db, accounts, it)).map(it => it.id)
  })
}

// An official's own times go last, or enough of them would hide the ones that they can decide.
fn pile_of(db: State, user: User, marks: [Mark]) -> Pile {
  var cards = List<Card>()
  for mark in marks.sorted_by(
    it => (not access.may_decide(db, user.id, user.role, it), last_minute(it))
  ) {
    if cards.size == cards_shown { break }

    if mark.status() is :waiting and mark.race is some(race) {
      if not cards.any(it => it.id == race.id) { cards.push(card_of_race(db, user, race.id)) }
    } else {
      cards.push(Card { id: mark.id, files: [file_of(db, user, mark)] })
    }
  }

  Pile { cards, total: marks.size }
}

fn card_of_race(db: State, user: User, id: Str) -> Card {
  marks = access.race_to_decide(db, user, id)
  waiting = marks.filter(it => it.status() is :waiting)
  Card {
    id,
    files: waiting.map(it => file_without_records(db, user, it)),
    race: races.shown(db, id, marks),
    effects: effects.of_confirming_together(
      db,
      waiting.filter(it => access.may_decide(db, user.id, user.role, it)),
    ),
  }
}
