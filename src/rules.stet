// How saved rows may change. `State.rules` holds every change to these. The mutations make their
// own checks, in access.stet, so that one slip can't weaken both. They share links.is_theirs,
// which is proved against a definition of its own.
//
// `was` is none for a row that's being added, and `now` is none for one that's being removed.
import time { Date }
import server/private_rows { Private }
import server/saved_state { Tx }
import ../share/dates
import ../share/sprints { Run }
import ./links
import ./marks { Mark, Race, Stamp, Statement }
import ./meet_names
import ./roles { Role }
import ./state { State }
import ./typed_text { is_all_visible, looks_blank, name_key }

// ## Times

pub fn decisions_are_impartial(before: State, after: State, tx: Tx) -> Bool {
  after.marks.all_changes(before.marks, (_, was, now) => {
    mark = now else return true
    is_decision =
      mark.confirmed != was?.confirmed or mark.closed != was?.closed or is_ruling(was, now)
    if not is_decision { return true }

    earlier = was else return false
    tx.role >= Role.official.rank() and not links.is_theirs(before.marks, tx.user_id, earlier)
  })
}

// Whatever a change does to a mark has the stamp of the person who is making it.
pub fn changes_are_signed(before: State, after: State, stamp: Stamp) -> Bool {
  after.marks.all_changes(before.marks, (_, was, now) => {
    mark = now else return was?.submitted.user_id == stamp.user_id
    (mark.submitted == was?.submitted or mark.submitted == stamp)
      and (mark.confirmed == was?.confirmed or mark.confirmed == stamp)
      and (mark.closed == was?.closed or mark.closed?.stamp == stamp)
  })
}

pub fn history_is_kept(before: State, after: State) -> Bool {
  after.marks.all_changes(before.marks, (_, was, now) => {
    earlier = was else return true
    later = now else return earlier.confirmed is none and earlier.closed is none
    Mark { confirmed, closed, is_amended, protest, rulings, .. } = later
    Mark { ..earlier, confirmed, closed, is_amended, protest, rulings } == later
      and (earlier.confirmed is none or confirmed == earlier.confirmed)
      and (earlier.closed is none or later == earlier)
  })
}

// An earlier release saved some that are blank. An amendment's reason is written by the server.
pub fn new_reasons_can_be_read(before: State, after: State) -> Bool {
  after.marks.all_changes(before.marks, (_, was, now) => {
    mark = now else return true
    (mark.closed == was?.closed or mark.is_amended or can_be_read(mark.closed))
      and (mark.protest == was?.protest or can_be_read(mark.protest))
      and (not is_ruling(was, now) or can_be_read(mark.rulings.last()?.verdict))
  })
}

fn can_be_read(statement: Statement?) -> Bool {
  given = statement else return true
  not looks_blank(given.reason)
}

pub fn races_have_been_run(before: State, after: State, now: Moment) -> Bool {
  after.marks.all_new_values(before.marks, it => it.run.date, date => date <= dates.in_jamaica(now))
}

pub fn races_are_since_1900(before: State, after: State) -> Bool {
  after.marks.all_new_values(before.marks, it => it.run.date, date => date.year >= 1900)
}

pub fn ids_are_keys(before: State, after: State) -> Bool {
  after.marks.all_changes(before.marks, (id, was, now) => {
    mark = now else return true
    mark.id == id or mark.id == was?.id
  })
}

pub fn adds_no_duplicate(before: State, after: State) -> Bool {
  after.marks.all_changes(before.marks, (id, was, now) => {
    mark = now else return true
    if mark.closed is not none
        or (was is some(earlier) and is_unclosed_mark_of(earlier, mark.run)) {
      return true
    }

    has_no_duplicate(after, id, mark.run)
  })
}

fn has_no_duplicate(db: State, id: Str, run: Run) -> Bool {
  claim result == every other_id: Text {
    if db.marks.row(other_id) is some(other) {
      other_id == id or not is_unclosed_mark_of(other, run)
    }
  }

  rows = db.marks.all_with_key(it => it.runner, run.runner_id).to_list()
  rows.all(((other_id, other)) => other_id == id or not is_unclosed_mark_of(other, run))
}

fn is_unclosed_mark_of(mark: Mark, run: Run) -> Bool { mark.closed is none and is_of(mark, run) }

// Whether `mark` is `run` in all but the meet's name.
fn is_of(mark: Mark, run: Run) -> Bool {
  Run { runner_id, event, seconds, wind, date, meet: _ } = mark.run
  runner_id == run.runner_id
    and (event, seconds, wind, date) == (run.event, run.seconds, run.wind, run.date)
}

pub fn new_times_are_in_class(before: State, after: State) -> Bool {
  after.marks.all_new_values(
    before.marks,
    it => (it.run, it.age_class),
    ((run, age_class)) => after.class_of(run.runner_id, run.date) == age_class,
  )
}

// ## Amendments

// The change that closes the wrong figures adds the right ones, and the other way round.
pub fn amendments_are_whole(before: State, after: State) -> Bool {
  after.marks.all_changes(before.marks, (_, was, now) => {
    mark = now else return true
    if was is some(earlier) {
      mark.is_amended == earlier.is_amended or is_replaced(before, after, mark)
    } else {
      not mark.is_amended and (mark.original_id is none or is_replacement(before, after, mark))
    }
  })
}

fn is_replaced(before: State, after: State, wrong: Mark) -> Bool {
  claim result == any id: Text {
    before.marks.row(id) is none and after.marks.row(id) is some(saved) and replaces(saved, wrong)
  }

  rows = after.marks.all_with_key(it => it.runner, wrong.run.runner_id).to_list()
  rows.any(((id, right)) => not before.marks.has(id) and replaces(right, wrong))
}

fn is_replacement(before: State, after: State, right: Mark) -> Bool {
  claim result == any id: Text {
    before.marks.row(id)?.is_amended == false
      and after.marks.row(id) is some(saved)
      and replaces(right, saved)
  }

  rows = after.marks.all_with_key(it => it.runner, right.run.runner_id).to_list()
  rows.any(((id, wrong)) => before.marks.get(id)?.is_amended == false and replaces(right, wrong))
}

fn replaces(right: Mark, wrong: Mark) -> Bool {
  Run { seconds, wind, .. } = right.run
  wrong.is_amended
    and right.status() is :waiting
    and right.original_id == wrong.first_id()
    and right.run == Run { ..wrong.run, seconds, wind }
    and right.race?.start == wrong.race?.start
    and (right.race == wrong.race or wind != wrong.run.wind)
}

// ## Races

pub fn races_have_started(before: State, after: State, now: Moment) -> Bool {
  after.marks.all_new_values(
    before.marks,
    it => (it.run.date, it.race),
    ((date, race)) => if race is some(it) { dates.has_started(date, it.start, now) } else { true },
  )
}

pub fn races_agree(before: State, after: State) -> Bool {
  all_race_entries(before, after, (mark, race) => {
    after.marks_in_race(race.id).all(other => other.id == mark.id or can_share_a_race(mark, other))
  })
}

fn can_share_a_race(mark: Mark, other: Mark) -> Bool {
  Run { runner_id, seconds, .. } = other.run
  mark.race == other.race
    and Run { ..mark.run, runner_id, seconds } == other.run
    and (mark.run.runner_id != runner_id or mark.closed is not none or other.closed is not none)
}

// Races that an earlier release told apart may have one name now. Those stay, but get no more
// twins.
pub fn splits_no_race(before: State, after: State) -> Bool {
  all_race_entries(before, after, (mark, race) => {
    races_like(after, mark.run, race) <= max(1, races_like(before, mark.run, race))
  })
}

// How many races with a waiting or confirmed time have this meet, date, event and start time.
fn races_like(db: State, run: Run, race: Race) -> Int {
  alike = db.marks_started(run.date, race.start)
    .filter(it => it.run.event == run.event and name_key(it.run.meet) == name_key(run.meet))
  Set.of(alike.map(it => it.race?.id)).size
}

pub fn overfills_no_race(before: State, after: State) -> Bool {
  all_race_entries(
    before,
    after,
    (_, race) => after.marks.count_by(it => it.race_place, race.id) <= 10,
  )
}

// Tests each mark that's new in a race. `history_is_kept` stops a saved one from moving to another,
// or coming back once it's closed.
fn all_race_entries(before: State, after: State, rule: fn(Mark, Race) -> Bool) -> Bool {
  after.marks.all_changes(before.marks, (_, was, now) => {
    (none, some(mark)) = (was, now) else return true
    race = mark.race else return true
    rule(mark, race)
  })
}

// ## Protests

// A protest is raised in the protester's name, and only ever ends in a ruling, which is added to
// the earlier ones.
pub fn protests_follow_procedure(before: State, after: State, stamp: Stamp) -> Bool {
  after.marks.all_changes(before.marks, (_, was, now) => {
    later = now else return true
    earlier = was else return later.protest is none and later.rulings.is_empty()
    if is_ruling(was, now) { return is_recorded(earlier, later, stamp) }

    is_raised = earlier.protest is none and later.protest?.stamp == stamp
    later.rulings == earlier.rulings and (later.protest == earlier.protest or is_raised)
  })
}

pub fn rulings_are_independent(before: State, after: State, user_id: Str) -> Bool {
  after.marks.all_changes(before.marks, (_, was, now) => {
    not is_ruling(was, now) or was?.protest?.stamp.user_id != user_id
  })
}

pub fn adds_no_second_protest(before: State, after: State) -> Bool {
  after.marks.all_changes(
    before.marks,
    (_, was, now) => has_second_protest(was) or not has_second_protest(now),
  )
}

fn has_second_protest(saved: Mark?) -> Bool {
  mark = saved else return false
  for at, ruling in mark.rulings {
    protester = ruling.protest.stamp.user_id
    if mark.protest?.stamp.user_id == protester { return true }
    if mark.rulings[..at].any(it => it.protest.stamp.user_id == protester) { return true }
  }

  false
}

fn is_ruling(was: Mark?, now: Mark?) -> Bool { was?.protest is not none and now?.protest is none }

fn is_recorded(earlier: Mark, later: Mark, stamp: Stamp) -> Bool {
  ruling = later.rulings.last() else return false
  later.rulings == earlier.rulings + [ruling]
    and earlier.protest == ruling.protest
    and ruling.verdict.stamp == stamp
    and if ruling.is_upheld { later.closed == ruling.verdict } else { later.closed is none }
}

// ## Runners

pub fn runners_are_entered_by(before: State, after: State, user_id: Str) -> Bool {
  after.runners.all_new_values(before.runners, it => it.coach_id, id => id == user_id)
}

pub fn new_names_are_free(before: State, after: State) -> Bool {
  after.runners.all_new_values(
    before.runners,
    it => name_key(it.name),
    key => after.runners.count_by(it => it.name, key) == 1,
  )
}

pub fn coaches_own_birth_dates(before: State, after: State) -> Bool {
  after.birth_dates.all_changes(before.birth_dates, (id, _, born) => {
    born?.owner == after.runners.get(id)?.coach_id
  })
}

// This is only proved, since a rule that ran would have to unwrap birth dates.
pub spec fn births_are_since_1900(before: State, after: State) -> Bool {
  every id: Text {
    every born: Date {
      if was_born_on(after, id, born) { born.year >= 1900 or was_born_on(before, id, born) }
    }
  }
}

spec fn was_born_on(db: State, runner_id: Text, born: Date) -> Bool {
  db.birth_dates.row(runner_id) is some(saved) and saved == Private(saved.owner, born)
}

pub fn corrections_are_fair(before: State, after: State, stamp: Stamp, role: Int) -> Bool {
  all_edited_runners(before, after, id => {
    (some(earlier), some(later)) = (before.runners.get(id), after.runners.get(id)) else return false
    if later.coach_id != earlier.coach_id { return false }

    (is_their_coach, officiates) = (earlier.coach_id == stamp.user_id, role >= Role.official.rank())
    may_correct = if before.is_public(id) {
      officiates and not is_their_coach
    } else {
      officiates or is_their_coach
    }

    added = later.corrections.last() else return false
    is_signed = added.stamp == stamp and later.corrections == earlier.corrections + [added]
    keeps_name = later.name == earlier.name or added.former_name == earlier.name
    may_correct and is_signed and keeps_name
  })
}

pub fn corrections_keep_classes(before: State, after: State) -> Bool {
  all_edited_runners(before, after, id => after.misplaced_mark(id) is none)
}

// Tests the id of each runner whose details, including their birth date, were edited or removed.
fn all_edited_runners(before: State, after: State, rule: fn(Text) -> Bool) -> Bool {
  after.runners.all_changes(before.runners, (id, was, _) => was is none or rule(id))
    and after.birth_dates.all_changes(before.birth_dates, (id, was, _) => was is none or rule(id))
}

// ## Names

pub fn only_admins_name_others(before: State, after: State, tx: Tx) -> Bool {
  after.names.all_changes(before.names, (id, _, _) => id == tx.user_id)
    or tx.role >= Role.admin.rank()
}

pub fn new_account_names_are_free(before: State, after: State) -> Bool {
  after.names.all_new_values(
    before.names,
    name => name_key(name),
    key => after.names.count_by(it => it.name, key) == 1,
  )
}

// An act is saved with its maker's id, and is shown with the name that they have now.
pub fn signatures_are_kept(before: State, after: State) -> Bool {
  after.names.all_changes(before.names, (id, was, now) => {
    was is none or now == was or not after.has_acted(id)
  })
}

// meet_names.stet says why a meet's name may be carried over.
pub fn new_names_are_visible(before: State, after: State) -> Bool {
  after.runners.all_new_values(before.runners, it => it.name, name => is_all_visible(name))
    and after.names.all_new_values(before.names, name => name, name => is_all_visible(name))
    and after.marks.all_changes(before.marks, (_, was, now) => {
      mark = now else return true
      mark.run.meet == was?.run.meet
        or is_all_visible(mark.run.meet)
        or meet_names.is_carried_over(before, mark)
    })
}
