// The school's runners.
import calls { Edit }
import fields
import time { Date }
import server/backend { Now, Tx, User }
import server/private_rows { Private }
import ../share/age_classes { Division }
import ../share/dates
import ./access
import ./account
import ./state { Correction, Runner, RunnerName, State, stamp }
import ./typed_text { check_all_visible, check_year, name_key }

pub data Details { name: RunnerName, division: Division, born: Date }

// `born` is none if the user may not see it.
pub data ListedRunner { key id: Text, name: Text, class_now: Text, born: Date?, coach: Text }

pub ListedRunner is fields.Fields

export query list(user: User, now: Now, db: State) -> List<ListedRunner> {
  access.runners(db, user).map(((id, runner)) => ListedRunner {
    id,
    name: runner.name,
    class_now: db.class_of(id, dates.in_jamaica(now))?.title() else "No class this year",
    born: access.birth_date(db, user, id),
    coach: account.name_of(db, runner.coach_id),
  })
}

export mutation add(user: User, edit db: State, edit tx: Tx, details: Details) -> Text {
  id = tx.new_id()
  check_year(details.born, field: "born")
  check_details(db, id, details, dates.in_jamaica(tx.now))
  db.runners.insert(id, Runner {
    name: details.name,
    division: details.division,
    coach_id: user.id,
  })

  db.birth_dates.insert(id, Private(user.id, details.born))
  id
}

export mutation correct(
  user: User,
  edit db: State,
  edit tx: Tx,
  id: Text,
  change: Edit<Details>,
) -> Details {
  var runner = access.runner_to_correct(db, user, id)
  born = access.birth_date(db, user, id) else panic("whoever may correct a birth date may see it")
  saved = Details { name: runner.name, division: runner.division, born }
  details = change.over(saved)
  if details == saved { return saved }

  if details.born != saved.born { check_year(details.born, field: "born") }
  check_details(db, id, details, dates.in_jamaica(tx.now))
  former_name: Text? = if details.name == saved.name { none } else { saved.name }
  runner.corrections.push(Correction { stamp: stamp(tx), former_name })

  db.birth_dates.put(id, Private(runner.coach_id, details.born))
  db.runners.put(id, Runner { ..runner, name: details.name, division: details.division })
  check_classes(db, id)
  details
}

// An official confirmed each time in its class, so a correction mustn't quietly move one.
fn check_classes(db: State, id: Str) {
  mark = db.misplaced_mark(id) else return
  moved = "the {mark.run.seconds} of {dates.written(mark.run.date)} out of {mark.age_class.title()}"
  fail calls.invalid("That would move {moved}. It has to be withdrawn or struck out first.")
}

fn check_details(db: State, id: Str, details: Details, today: Date) {
  if details.born >= today {
    fail calls.invalid("A birth date has to be in the past.", field: "born")
  }

  if db.runners.get(id)?.name != details.name { check_all_visible(details.name, field: "name") }

  key = name_key(details.name)
  if db.runners.get(id) is some(saved) and name_key(saved.name) == key { return }

  if db.runners.count_by(it => it.name, key) > 0 {
    namesakes = db.runners.all_with_key(it => it.name, key).values()
    message = "{namesakes[0].name} is already entered. If this is someone else, add a middle name."
    fail calls.invalid(message, field: "name")
  }
}
