// The school's runners.
import calls
import fields
import server/backend { Tx, User }
import ../share/age_classes { Division }
import ./access
import ./account
import ./state { Runner, RunnerName, State }

pub data ListedRunner { key id: Text, name: Text, division: Division, coach: Text }

pub ListedRunner is fields.Fields

export query list(user: User, db: State) -> List<ListedRunner> {
  access.runners(db, user).map(((id, runner)) => ListedRunner {
    id,
    name: runner.name,
    division: runner.division,
    coach: account.name_of(db, runner.coach_id),
  })
}

export mutation add(
  user: User,
  edit db: State,
  edit tx: Tx,
  name: RunnerName,
  division: Division,
) -> Text {
  if db.runners.find(it => it.name, state.name_key(name)) is some((_, other)) {
    fail calls.invalid(
      "{other.name} is already entered. If this is someone else, add a middle name.",
      field: "name",
    )
  }

  id = tx.new_id()
  db.runners.insert(id, Runner { name, division, coach_id: user.id })
  id
}
