// How a saved row may change. `State.rules` holds every change to these. The mutations make their
// own checks, in access.stet, so that one slip can't weaken both.
import ./marks { Mark, Stamp }
import ./roles { is_official }
import ./state { State }

// `was` is none for a row that's being added, and `now` is none for one that's being removed.
pub fn keeps_history(was: Mark?, now: Mark?) -> Bool {
  earlier = was else return true
  later = now else return earlier.confirmed is none and earlier.struck is none
  Mark {
    ..earlier,
    confirmed: later.confirmed,
    struck: later.struck,
    protest: later.protest,
    rulings: later.rulings,
  } == later
    and (earlier.confirmed is none or later.confirmed == earlier.confirmed)
    and (earlier.struck is none or later == earlier)
}

pub fn is_decision(was: Mark?, now: Mark?) -> Bool {
  now is some(mark)
    and (mark.confirmed != was?.confirmed or mark.struck != was?.struck or is_ruling(was, now))
}

// Whatever this change does to a mark has the stamp of the person who is making it.
pub fn is_signed(was: Mark?, now: Mark?, stamp: Stamp) -> Bool {
  mark = now else return was?.submitted.user_id == stamp.user_id
  (mark.submitted == was?.submitted or mark.submitted == stamp)
    and (mark.confirmed == was?.confirmed or mark.confirmed == stamp)
    and (mark.struck == was?.struck or mark.struck?.stamp == stamp)
}

pub fn is_ruling(was: Mark?, now: Mark?) -> Bool {
  was?.protest is not none and now?.protest is none
}

// A protest is raised in the protester's name, and only ever ends in a ruling, which is added to
// the earlier ones.
pub fn follows_protest_procedure(was: Mark?, now: Mark?, stamp: Stamp) -> Bool {
  later = now else return true
  earlier = was else return later.protest is none and later.rulings.is_empty()
  if earlier.protest is some(protest) and later.protest is none {
    ruling = later.rulings.last() else return false
    return later.rulings == earlier.rulings + [ruling]
      and ruling.protest == protest
      and ruling.verdict.stamp == stamp
      and if ruling.is_upheld { later.struck == ruling.verdict } else { later.struck is none }
  }

  is_raised = earlier.protest is none and later.protest?.stamp == stamp
  later.rulings == earlier.rulings and (later.protest == earlier.protest or is_raised)
}

// Tests the id of each runner whose details, including their birth date, were edited or removed.
pub fn all_edited_runners(before: State, after: State, rule: fn(Text) -> Bool) -> Bool {
  after.runners.all_changes(before.runners, (id, was, _) => was is none or rule(id))
    and after.birth_dates.all_changes(before.birth_dates, (id, was, _) => was is none or rule(id))
}

pub fn is_fair_correction(before: State, after: State, id: Str, stamp: Stamp, role: Int) -> Bool {
  (some(earlier), some(later)) = (before.runners.get(id), after.runners.get(id)) else return false
  is_their_coach = earlier.coach_id == stamp.user_id
  if not before.is_public(id) { return is_their_coach or is_official(role) }

  added = later.corrections.last() else return false
  is_official(role)
    and not is_their_coach
    and added.stamp == stamp
    and later.corrections == earlier.corrections + [added]
}
