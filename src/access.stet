// Who may see and do what. Queries and mutations get their rows from these functions, and don't
// test the user themselves.
import calls
import time { Date }
import server/backend { User }
import server/private_rows
import ../share/age_classes { AgeClass }
import ../share/sprints { Event }
import ./marks { Mark, Status }
import ./roles { is_official }
import ./state { Runner, State }

// ## Runners

// Everyone who is signed in sees the whole squad, by id.
pub fn runners(db: State, _user: User) -> List<(Text, Runner)> { db.runners.all().to_list() }

// Returns none unless the viewer is an official, or the coach who entered the runner.
pub fn birth_date(db: State, viewer: User?, runner_id: Str) -> Date? {
  claim if result is not none {
    viewer is some(reader)
      and (reader.role >= 1 or db.birth_dates.row(runner_id)?.owner == reader.id)
  }

  user = try viewer
  stored = try db.birth_dates.get(runner_id)
  owner = if is_official(user.role) { stored.owner } else { user.id }
  try stored.read(private_rows.read_as(owner))
}

// ## Times

pub fn latest_marks_by(db: State, user: User, count: Size) -> List<Mark> {
  db.marks.all_with_key(it => it.submitter, user.id).reversed().limit(count).values()
}

// Visitors only see a time once it has been confirmed.
pub fn may_see(viewer: User?, mark: Mark) -> Bool {
  viewer is not none or mark.confirmed is not none
}

pub fn visible_mark(db: State, viewer: User?, id: Str) -> Mark {
  if db.marks.get(id) is some(mark) and may_see(viewer, mark) { return mark }
  fail calls.not_found("That time isn't here. It may have been withdrawn.")
}

pub fn public_marks_in(db: State, age_class: AgeClass, event: Event) -> List<Mark> {
  db.marks.all_with_key(it => it.public, (age_class.name, event.name)).values()
}

pub fn waiting_marks(db: State, user: User) -> List<Mark> {
  check_has_desk(user)
  db.marks.all_by(it => it.waiting).values()
}

fn check_has_desk(user: User) {
  if not is_official(user.role) { fail calls.forbidden("Only officials have a desk.") }
}

// ## Acting on a time

pub type Action = confirm | reject | withdraw | strike_out

// Returns the mark if the user may do `action` to it, and otherwise tells them why not.
pub fn mark_to(db: State, user: User, action: Action, id: Str) -> Mark {
  mark = visible_mark(db, user, id)
  if refusal(user, action, mark) is some(reason) { fail calls.forbidden(reason) }
  mark
}

// The page offers just these, so it never has a button that the server would refuse.
pub fn actions(viewer: User?, mark: Mark) -> List<Action> {
  user = viewer else return []
  Action.all.filter(action => refusal(user, action, mark) is none)
}

pub fn may_decide(user: User, mark: Mark) -> Bool { refusal(user, :confirm, mark) is none }

fn refusal(user: User, action: Action, mark: Mark) -> Str? {
  is_submitter = mark.submitted.user_id == user.id
  if wrong_person(action, is_official(user.role), is_submitter) is some(reason) { return reason }
  wrong_status(action, mark.status())
}

// In these tables, the first row that matches wins.
table wrong_person(action: Action, officiates: Bool, is_submitter: Bool) -> Str? {
  :withdraw | _     | true  => none
  :withdraw | _     | false => "Only the person who submitted a time can withdraw it."
  _         | false | _     => "Only an official can decide that."
  _         | true  | true  => "You submitted this time, so another official has to decide on it."
  _         | true  | false => none
}

table wrong_status(action: Action, status: Status) -> Str? {
  :confirm or :reject or :withdraw | :waiting    => none
  :confirm or :reject or :withdraw | :confirmed  => "This time has already been confirmed."
  _                                | :confirmed  => none
  _                                | :waiting    => "This time hasn't been confirmed."
  _                                | :rejected   => "This time has already been rejected."
  _                                | :struck_out => "This time has already been struck out."
}
