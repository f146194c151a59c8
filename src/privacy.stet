// Proves that a birth date makes no difference to a query's reply, or to its refusal, unless the
// caller may see that date. Nothing calls this code. Add a function for each new query that a coach
// or a visitor can use to read runners or times.
import time { Date }
import extra/data_table { Query }
import server/backend { Now, User }
import server/private_rows { Private }
import ../share/age_classes { AgeClass }
import ../share/sprints { Event }
import ./careers
import ./races
import ./records
import ./results
import ./state { State }
import ./time_files
import ./runners
import ./times
import ../share/dates
import ./access

type Outcome<T, E> = replied(T) | refused(E)

fn outcome<T, E>(ask: fn() -> T fails E) -> Outcome<T, E> {
  :replied(ask() catch refusal { return :refused(refusal) })
}

// Changes a runner's birth date to any other, unless the viewer may see it.
fn change_secret(edit db: State, viewer: User?, runner_id: Str, born: Date) {
  stored = db.birth_dates.get(runner_id) else return
  if viewer is some(user) and (user.role >= 1 or user.id == stored.owner) { return }
  db.birth_dates.put(runner_id, Private(stored.owner, born))
}

pub fn a_career_hides_it(
  edit db: State,
  viewer: User?,
  id: Text,
  runner_id: Str,
  born: Date,
) -> ProofOnly<Bool> fails nothing {
  claim result

  before = outcome(() => careers.open(viewer, db, id))
  change_secret(edit db, viewer, runner_id, born)
  prove db.is_public(id) == (old db).is_public(id)
  prove access.birth_date(db, viewer, id) == access.birth_date(old db, viewer, id)
  after = outcome(() => careers.open(viewer, db, id))
  proof_only(identical(before, after))
}

pub fn a_time_hides_it(
  edit db: State,
  viewer: User?,
  id: Text,
  runner_id: Str,
  born: Date,
) -> ProofOnly<Bool> fails nothing {
  claim result

  before = outcome(() => time_files.open(viewer, db, id))
  change_secret(edit db, viewer, runner_id, born)
  after = outcome(() => time_files.open(viewer, db, id))
  proof_only(identical(before, after))
}

pub fn a_race_hides_it(
  edit db: State,
  viewer: User?,
  id: Text,
  runner_id: Str,
  born: Date,
) -> ProofOnly<Bool> fails nothing {
  claim result

  before = outcome(() => races.open(viewer, db, id))
  change_secret(edit db, viewer, runner_id, born)
  after = outcome(() => races.open(viewer, db, id))
  proof_only(identical(before, after))
}

pub fn a_search_hides_it(
  edit db: State,
  viewer: User?,
  query: Query,
  runner_id: Str,
  born: Date,
) -> ProofOnly<Bool> fails nothing {
  claim result

  before = outcome(() => results.search(viewer, db, query))
  change_secret(edit db, viewer, runner_id, born)
  after = outcome(() => results.search(viewer, db, query))
  proof_only(identical(before, after))
}

pub fn the_records_hide_it(
  edit db: State,
  now: Now,
  age_class: AgeClass,
  event: Event,
  runner_id: Str,
  born: Date,
) -> ProofOnly<Bool> fails nothing {
  claim result

  before = outcome(() => (records.board(db), records.history(now, db, age_class, event)))
  change_secret(edit db, none, runner_id, born)
  after = outcome(() => (records.board(db), records.history(now, db, age_class, event)))
  proof_only(identical(before, after))
}

pub fn a_coachs_times_hide_it(
  edit db: State,
  user: User,
  runner_id: Str,
  born: Date,
) -> ProofOnly<Bool> fails nothing {
  claim result

  before = outcome(() => times.my_latest(user, db))
  change_secret(edit db, user, runner_id, born)
  after = outcome(() => times.my_latest(user, db))
  proof_only(identical(before, after))
}

// The squad's list has each runner's class, so this is only for a date that leaves them in theirs.
pub fn the_squad_hides_it(
  edit db: State,
  user: User,
  now: Now,
  runner_id: Str,
  born: Date,
) -> ProofOnly<Bool> fails nothing {
  claim result

  today = dates.in_jamaica(now)
  age_class = db.class_of(runner_id, today)
  before = outcome(() => runners.list(user, now, db))
  change_secret(edit db, user, runner_id, born)
  if db.class_of(runner_id, today) != age_class { return proof_only(true) }

  after = outcome(() => runners.list(user, now, db))
  proof_only(identical(before, after))
}
