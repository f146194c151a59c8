// Who may see and do what. Queries and mutations get their rows from these functions, and don't
// test the user themselves.
import calls
import time { Date }
import server/backend { User }
import server/members { Member }
import server/private_rows
import ../share/age_classes { AgeClass }
import ../share/sprints { Event, Run }
import ./links
import ./marks { Mark, Statement, Status }
import ./roles { is_official }
import ./shown_times
import ./state { Runner, State }
import ./validity { has_marks_by_id }

// ## Runners

// Everyone who is signed in sees the whole squad, by id.
pub fn runners(db: State, _user: User) -> List<(Text, Runner)> { db.runners.all().to_list() }

pub fn visible_runner(db: State, viewer: User?, id: Str) -> Runner {
  if db.runners.get(id) is some(runner) and (viewer is not none or db.is_public(id)) {
    return runner
  }

  fail calls.not_found("That runner isn't here.")
}

// Returns none unless the viewer is an official, or the coach who entered the runner.
pub fn birth_date(db: State, viewer: User?, runner_id: Str) -> Date? {
  claim if result is not none {
    viewer is some(reader)
      and (reader.role >= 1 or db.birth_dates.row(runner_id)?.owner == reader.id)
  }

  user = try viewer
  stored = try db.birth_dates.get(runner_id)
  owner = if is_official(user.role) { stored.owner } else { user.id }
  try stored.read(private_rows.read_as(owner))
}

pub fn runner_to_correct(db: State, user: User, id: Str) -> Runner {
  runner = visible_runner(db, user, id)
  if correction_refusal(db, user, id) is some(reason) { fail calls.forbidden(reason) }
  runner
}

pub fn may_correct(db: State, viewer: User?, id: Str) -> Bool {
  viewer is some(user) and correction_refusal(db, user, id) is none
}

// Corrections are kept in the runner's row, which is read for each of their times that's shown.
const most_corrections_by_coach = 50

fn correction_refusal(db: State, user: User, id: Str) -> Str? {
  correction_count = db.runners.get(id)?.corrections.size else 0
  if correction_count >= most_corrections_by_coach and not is_official(user.role) {
    return "This runner has been corrected so often that only an official can do it again."
  }

  wrong_corrector(db.is_public(id), db.runners.get(id)?.coach_id == user.id, is_official(user.role))
}

table wrong_corrector(is_public: Bool, is_their_coach: Bool, officiates: Bool) -> Str? {
  _     | false | true  => none
  false | true  | _     => none
  false | false | false => "Only an official or the coach who entered a runner can correct them."
  true  | _     | _     => "After a confirmed time, only an official who didn't enter a runner can correct them."
}

// ## Times

pub fn latest_marks_by(db: State, user: User, count: Size) -> List<Mark> {
  db.marks.all_with_key(it => it.submitter, user.id).reversed().limit(count).values()
}

// Visitors only see a time once it has been confirmed.
fn may_see(viewer: User?, mark: Mark) -> Bool { viewer is not none or mark.confirmed is not none }

pub fn visible_mark(db: State, viewer: User?, id: Str) -> Mark {
  if db.marks.get(id) is some(mark) and may_see(viewer, mark) { return mark }
  fail calls.not_found("That time isn't here. It may have been withdrawn.")
}

pub fn visible_marks(db: State, viewer: User?) -> List<Mark> {
  db.marks.all().values().filter(mark => may_see(viewer, mark))
}

pub fn visible_marks_of(db: State, viewer: User?, runner_id: Str) -> List<Mark> {
  db.marks_of(runner_id).filter(mark => may_see(viewer, mark))
}

// The versions of an amended time, oldest first. A visitor only sees one that was confirmed.
pub fn visible_versions(db: State, viewer: User?, mark: Mark) -> List<Mark> {
  if not mark.is_amended and mark.original_id is none { return [mark] }

  visible_marks_of(db, viewer, mark.run.runner_id)
    .filter(it => it.is_version_of(mark))
    .sorted_by(it => it.original_id is not none)
}

// To someone who may see none of a race's times, it doesn't exist.
pub fn visible_race(db: State, viewer: User?, id: Str) -> List<Mark> {
  marks = visible_marks_in(db, viewer, id)
  if marks.is_empty() { fail calls.not_found("That race isn't here.") }
  marks
}

// These are fastest first.
pub fn visible_marks_in(db: State, viewer: User?, race_id: Str) -> List<Mark> {
  claim every mark: Mark { result.has(mark) == is_visible_in(db, viewer, race_id, mark) }

  db.marks_in_race(race_id)
    .filter(mark => may_see(viewer, mark))
    .sorted_by(mark => mark.run.seconds.units)
}

pub spec fn is_visible_in(db: State, viewer: User?, race_id: Text, mark: Mark) -> Bool {
  mark.race?.id == race_id
    and (viewer is not none or mark.confirmed is not none)
    and any id: Text { db.marks.row(id) == mark }
}

// The single times that may have been run with `run`, fastest first. Everyone who is signed in sees
// them.
pub fn singles_beside(db: State, _user: User, run: Run) -> List<Mark> {
  claim every mark in result {
    is_single_beside(mark, run) and any id: Text { db.marks.row(id) == mark }
  }

  claim every id: Text {
    if db.marks.row(id) is some(mark) and is_single_beside(mark, run) { result.has(mark) }
  }

  db.marks
    .all_with_key(it => it.single, run.date)
    .values()
    .filter(it => it.run.event == run.event and it.run.wind == run.wind)
    .sorted_by(it => it.run.seconds.units)
}

pub spec fn is_single_beside(mark: Mark, run: Run) -> Bool {
  mark.race is none
    and mark.status() is :waiting | :confirmed
    and (mark.run.date, mark.run.event, mark.run.wind) == (run.date, run.event, run.wind)
}

pub fn public_marks_in(db: State, age_class: AgeClass, event: Event) -> List<Mark> {
  claim every mark: Mark {
    result.has(mark)
      == (db.saved_marks_in(age_class, event).has(mark) and mark.confirmed is not none)
  }

  claim if has_marks_by_id(db) { result.all_distinct(mark => mark.id) }

  spec indexed = db.marks.rows_with(it => it.public, (age_class.name, event.name))
  var found = List<Mark>()
  for row in db.marks.all_with_key(it => it.public, (age_class.name, event.name)) {
    invariant if has_marks_by_id(db) {
      found.all_distinct(it => it.id) and every mark in found { not _rest.rows_left().has(mark.id) }
    }

    invariant every mark in found {
      db.saved_marks_in(age_class, event).has(mark) and mark.confirmed is not none
    }

    invariant every id: Text {
      if indexed.get(id) is some(mark) { _rest.rows_left().has(id) or found.has(mark) }
    }

    found.push(row.value())
  }

  found
}

// A protest's grounds are an unproved charge against a child, so visitors only read the ruling.
pub fn grounds(viewer: User?, protest: Statement) -> Text? {
  if viewer is none { none } else { protest.reason }
}

// The marks that are waiting, or are under protest.
pub fn undecided_marks(db: State, user: User) -> List<Mark> {
  if not is_official(user.role) { fail calls.forbidden("Only officials have a desk.") }
  db.marks.all_by(it => it.undecided).values()
}

// ## Acting on a time

pub type Action = confirm | reject | withdraw | strike_out | protest | uphold | dismiss

// Who may do what to a time, as the school would state it. The tables below are proved to agree.
pub spec fn is_allowed(db: State, user_id: Text, role: Int, action: Action, mark: Mark) -> Bool {
  is_waiting = mark.confirmed is none and mark.closed is none
  is_unchallenged = mark.confirmed is not none and mark.closed is none and mark.protest is none
  is_impartial = role >= 1 and not links.belongs_to(db.marks, user_id, mark)
  has_protested = mark.rulings.any(it => it.protest.stamp.user_id == user_id)
  match action {
    :withdraw => is_waiting and user_id == mark.submitted.user_id
    :confirm | :reject => is_waiting and is_impartial
    :strike_out => is_unchallenged and is_impartial and not has_protested
    :protest => is_unchallenged and not has_protested
    :uphold | :dismiss => is_impartial
      and not has_protested
      and mark.protest is some(open)
      and open.stamp.user_id != user_id
  }
}

// Returns the mark if the user may do `action` to it, and otherwise tells them why not.
pub fn mark_to(db: State, user: User, action: Action, id: Str) -> Mark {
  mark = visible_mark(db, user, id)
  if refusal(db, user.id, user.role, action, mark) is some(reason) { fail calls.forbidden(reason) }
  mark
}

// The page offers just these, so it never has a button that the server would refuse.
pub fn actions(db: State, viewer: User?, mark: Mark) -> List<Action> {
  claim every action: Action {
    result.has(action)
      == (viewer is some(actor) and is_allowed(db, actor.id, actor.role, action, mark))
  }

  user = viewer else return []
  Action.all.filter(action => refusal(db, user.id, user.role, action, mark) is none)
}

pub fn may_decide(db: State, user_id: Str, role: Int, mark: Mark) -> Bool {
  refusal(db, user_id, role, :confirm, mark) is none
    or refusal(db, user_id, role, :uphold, mark) is none
}

// Whether a waiting time, or its protest, has to wait for an admin to appoint another official.
pub fn nobody_may_decide(db: State, accounts: [Member], mark: Mark) -> Bool {
  claim result == every account in accounts {
    every action: Action {
      if action is :confirm | :reject | :uphold | :dismiss {
        account.invited
          or account.disabled
          or not is_allowed(db, account.id, account.role, action, mark)
      }
    }
  }

  not accounts.any(it => is_serving_official(it) and may_decide(db, it.id, it.role, mark))
}

fn is_serving_official(account: Member) -> Bool {
  is_official(account.role) and not account.invited and not account.disabled
}

fn refusal(db: State, user_id: Str, role: Int, action: Action, mark: Mark) -> Str? {
  claim (result is none) == is_allowed(db, user_id, role, action, mark)

  // Any chain of links bars an official from deciding, but gives nobody the right to withdraw.
  is_theirs = if action is :withdraw {
    mark.submitted.user_id == user_id
  } else {
    links.is_theirs(db.marks, user_id, mark)
  }

  if wrong_person(action, is_official(role), is_theirs) is some(reason) { return reason }
  if wrong_status(action, mark.status()) is some(reason) { return reason }
  if mark.status() is :waiting { none } else { wrong_protest(action, protest_for(user_id, mark)) }
}

type Protest = none_open | had_my_ruling | mine_is_open | another_is_open

fn protest_for(user_id: Str, mark: Mark) -> Protest {
  if mark.rulings.any(it => it.protest.stamp.user_id == user_id) { return :had_my_ruling }
  open = mark.protest else return :none_open
  if open.stamp.user_id == user_id { :mine_is_open } else { :another_is_open }
}

// In these tables, the first row that matches wins.
table wrong_person(action: Action, officiates: Bool, is_theirs: Bool) -> Str? {
  :protest  | _     | _     => none
  :withdraw | _     | true  => none
  :withdraw | _     | false => "Only the person who submitted a time can withdraw it."
  _         | false | _     => "Only an official can decide that."
  _         | true  | true  => "You submitted this time, so another official has to decide on it."
  _         | true  | false => none
}

table wrong_status(action: Action, status: Status) -> Str? {
  :confirm or :reject or :withdraw | :waiting    => none
  :confirm or :reject or :withdraw | :confirmed  => "This time has already been confirmed."
  _                                | :confirmed  => none
  _                                | :waiting    => "This time hasn't been confirmed."
  _                                | :rejected   => "This time has already been rejected."
  _                                | :struck_out => "This time has already been struck out."
  _                                | :amended    => "This time has already been amended."
}

table wrong_protest(action: Action, protest: Protest) -> Str? {
  :protest            | :had_my_ruling   => "Your protest against this time has had its ruling."
  _                   | :had_my_ruling   => "You protested this time, so another official has to decide on it."
  :uphold or :dismiss | :another_is_open => none
  :uphold or :dismiss | :mine_is_open    => "You raised this protest, so you can't rule on it."
  :uphold or :dismiss | :none_open       => "No protest against this time is waiting for a ruling."
  _                   | :none_open       => none
  _                   | _                => "This time is under protest, which needs a ruling first."
}

// ## Acting on a whole race

// Whether the time with this id is in the race, and is waiting or confirmed.
pub spec fn has_place_in(db: State, race_id: Text, id: Text) -> Bool {
  db.marks.row(id) is some(mark) and mark.race?.id == race_id and mark.closed is none
}

pub spec fn may_confirm_in(db: State, user: User, race_id: Text, id: Text) -> Bool {
  db.marks.row(id) is some(mark)
    and mark.race?.id == race_id
    and is_allowed(db, user.id, user.role, :confirm, mark)
}

pub spec fn may_strike_race(db: State, user: User, race_id: Text) -> Bool {
  any id: Text { has_place_in(db, race_id, id) } and every id: Text {
    if has_place_in(db, race_id, id) and db.marks.row(id) is some(mark) {
      may_turn_down(db, user, mark)
    }
  }
}

spec fn may_turn_down(db: State, user: User, mark: Mark) -> Bool {
  is_allowed(db, user.id, user.role, :reject, mark)
    or is_allowed(db, user.id, user.role, :strike_out, mark)
}

// Returns the ids of the race's times that the user may confirm singly.
pub fn marks_to_confirm(db: State, user: User, race_id: Str) -> List<Text> {
  claim succeeds == any id: Text { may_confirm_in(db, user, race_id, id) }
  claim if succeeds {
    every id: Text { result.has(id) == may_confirm_in(db, user, race_id, id) }
  }

  allowed = db.ids_in_race(race_id).filter(
    id => db.marks.get(id) is some(mark) and refusal(db, user.id, user.role, :confirm, mark) is none
  )
  if allowed.is_empty() {
    fail calls.forbidden("This race has no time that you may confirm.")
  }

  allowed
}

// Returns the ids of the race's waiting and confirmed times, if the user may reject or strike out
// each of them singly.
pub fn marks_to_strike(db: State, user: User, race_id: Str) -> List<Text> {
  claim succeeds == may_strike_race(db, user, race_id)
  claim if succeeds {
    every id: Text { result.has(id) == has_place_in(db, race_id, id) }
  }

  unclosed = db.ids_in_race(race_id).filter(id => db.marks.get(id)?.closed is none)
  if unclosed.is_empty() {
    fail calls.forbidden("This race has no time left to strike out.")
  }

  reasons = unclosed.filter_map(id => obstacle_to_striking(db, user, try db.marks.get(id)))
  if not reasons.is_empty() {
    fail calls.forbidden("Nothing was struck out. {reasons.join(" ")}")
  }

  unclosed
}

// Names a waiting or confirmed time, and says why the user may not reject it or strike it out.
pub fn obstacle_to_striking(db: State, user: User, mark: Mark) -> Text? {
  claim (result is none) == may_turn_down(db, user, mark)

  action: Action = if mark.confirmed is none { :reject } else { :strike_out }
  reason = try refusal(db, user.id, user.role, action, mark)
  "{shown_times.shown(db, mark).runner}'s {mark.run.time_text()}: {reason}"
}

pub fn decides_races(user: User) -> Bool { is_official(user.role) }

// Returns the race's marks, to an official.
pub fn race_to_decide(db: State, user: User, id: Str) -> List<Mark> {
  if not decides_races(user) { fail calls.forbidden("Only an official can decide that.") }
  visible_race(db, user, id)
}
