// The school's runners.
import calls
import fields
import time { Date }
import server/backend { Now, Tx, User }
import server/private_rows { Private }
import ../share/age_classes { Division }
import ../share/dates
import ./access
import ./account
import ./state { Runner, RunnerName, State }

pub data Details { name: RunnerName, division: Division, born: Date }

// `born` is none if the user may not see it.
pub data ListedRunner { key id: Text, name: Text, class_now: Text, born: Date?, coach: Text }

pub ListedRunner is fields.Fields

export query list(user: User, now: Now, db: State) -> List<ListedRunner> {
  access.runners(db, user).map(((id, runner)) => ListedRunner {
    id,
    name: runner.name,
    class_now: db.class_of(id, dates.in_jamaica(now))?.title() else "No class this year",
    born: access.birth_date(db, user, id),
    coach: account.name_of(db, runner.coach_id),
  })
}

export mutation add(user: User, edit db: State, edit tx: Tx, details: Details) -> Text {
  id = tx.new_id()
  check_details(db, id, details, dates.in_jamaica(tx.now))
  db.runners.insert(id, Runner {
    name: details.name,
    division: details.division,
    coach_id: user.id,
  })

  db.birth_dates.insert(id, Private(user.id, details.born))
  id
}

fn check_details(db: State, id: Str, details: Details, today: Date) {
  if details.born >= today {
    fail calls.invalid("A birth date has to be in the past.", field: "born")
  }

  (namesake_id, namesake) = db.runners.find(it => it.name, state.name_key(details.name)) else return
  if namesake_id != id {
    message = "{namesake.name} is already entered. If this is someone else, add a middle name."
    fail calls.invalid(message, field: "name")
  }
}
