// Who may see and do what. Queries and mutations get their rows from these functions, and don't
// test the user themselves.
import time { Date }
import server/backend { User }
import server/private_rows
import ./marks { Mark }
import ./roles { is_official }
import ./state { Runner, State }

// ## Runners

// Everyone who is signed in sees the whole squad, by id.
pub fn runners(db: State, _user: User) -> List<(Text, Runner)> { db.runners.all().to_list() }

// Returns none unless the viewer is an official, or the coach who entered the runner.
pub fn birth_date(db: State, viewer: User?, runner_id: Str) -> Date? {
  claim if result is not none {
    viewer is some(reader)
      and (reader.role >= 1 or db.birth_dates.row(runner_id)?.owner == reader.id)
  }

  user = try viewer
  stored = try db.birth_dates.get(runner_id)
  owner = if is_official(user.role) { stored.owner } else { user.id }
  try stored.read(private_rows.read_as(owner))
}

// ## Times

pub fn latest_marks_by(db: State, user: User, count: Size) -> List<Mark> {
  db.marks.all_with_key(it => it.submitter, user.id).reversed().limit(count).values()
}
