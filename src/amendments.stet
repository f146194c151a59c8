// Amending a slip in a waiting time. A submitted time is never edited, so one change closes the
// wrong figures and submits the right ones, in the official's name.
import calls { Seen }
import server/backend { Tx, User }
import ../share/dates
import ../share/sprints { Run, Seconds, Wind, most_in_a_race }
import ./ids
import ./marks { Mark, Race, Statement }
import ./run_checks
import ./shown_times { ShownTime }
import ./state { State, stamp }

// Returns the time that's now waiting.
export mutation amend(
  user: User,
  edit db: State,
  edit tx: Tx,
  seen: Seen<ShownTime>,
  seconds: Seconds,
  wind: Wind?,
) -> ShownTime {
  claim succeeds == is_acceptable(old db, user, seen, seconds, wind, tx.now)
  claim if succeeds {
    (old db).marks.row(seen.value.id) is some(was)
      and (old db).marks.row(result.id) is none
      and db.marks.row(seen.value.id) is some(amended)
      and amended == Mark { ..was, closed: amended.closed, is_amended: true }
      and amended.closed?.stamp == stamp(tx)
      and db.marks.row(result.id) is some(saved)
      and result.shows(saved, db)
      and saved.run == Run { ..was.run, seconds, wind }
      and saved.status() is :waiting
      and saved.submitted == stamp(tx)
      and saved.original_id == (was.original_id else was.id)
      and saved.race?.start == was.race?.start
      and if wind == was.run.wind { saved.race == was.race }
  }

  claim if succeeds {
    every id: Text {
      id == seen.value.id or id == result.id or db.marks.row(id) == (old db).marks.row(id)
    }
  }

  // The records are worked out from the confirmed times, and none of those comes, goes or changes.
  claim if succeeds {
    every id: Text {
      if db.marks.row(id)?.confirmed is not none or (old db).marks.row(id)?.confirmed is not none {
        db.marks.row(id) == (old db).marks.row(id)
      }
    }
  }

  // An official may amend just the times that they could reject.
  wrong = shown_times.seen_mark(db, user, :reject, seen)
  run = Run { ..wrong.run, seconds, wind }
  if run == wrong.run { fail calls.invalid("Nothing has been changed.") }

  age_class = run_checks.check_all_but_meet(db, run, tx.now)
  id = tx.new_id()
  race = race_for(db, edit tx, wrong, wind)
  right = Mark { id, run, age_class, race, submitted: stamp(tx), original_id: wrong.first_id() }
  reason = "From {seconds_and_wind(wrong.run)} to {seconds_and_wind(run)}."
  closing = Statement { stamp: stamp(tx), reason }
  db.marks.put(seen.value.id, Mark { ..wrong, closed: closing, is_amended: true })
  db.marks.insert(id, right)
  if race is some(joined) and db.marks.count_by(it => it.race_place, joined.id) > most_in_a_race {
    panic("the right figures only take the wrong ones' place")
  }

  shown_times.shown(db, right)
}

// All of a race's times have one wind, even those that were amended. So a new wind needs a new
// race, and is refused if that would leave another time behind.
fn race_for(db: State, edit tx: Tx, wrong: Mark, wind: Wind?) -> Race? {
  claim succeeds == suits_its_race(db, wrong, wind, tx.now)
  claim if succeeds { result?.start == wrong.race?.start }
  claim if succeeds and wind == wrong.run.wind { result == wrong.race }
  claim if succeeds and wind != wrong.run.wind and result is some(fresh) {
    every id: Text { db.marks.row(id)?.race?.id != fresh.id }
  }

  race = try wrong.race
  if not dates.has_started(wrong.run.date, race.start, tx.now) {
    fail calls.invalid("That start time hasn't come yet.")  // The clock has been put back.
  }

  if wind == wrong.run.wind { return race }

  if not db.marks_in_race(race.id).all(it => it.is_version_of(wrong)) {
    fail calls.invalid(
      "This race's other times have a wind reading of {wrong.run.wind_text()}. If that's wrong, strike out the race and enter it again.",
      field: "wind",
    )
  }

  Race { ..race, id: ids.for_new_race(db, ids.new_parts(edit tx)) }
}

fn seconds_and_wind(run: Run) -> Text {
  if run.wind is none { "{run.seconds}" } else { "{run.seconds} at {run.wind_text()}" }
}

// ## When an amendment has to be accepted

// The user could reject the time as they saw it, and the figures are new and could be submitted.
spec fn is_acceptable(
  db: State,
  user: User,
  seen: Seen<ShownTime>,
  seconds: Seconds,
  wind: Wind?,
  now: Moment,
) -> Bool {
  shown_times.is_acceptable(db, user, :reject, seen)
    and db.marks.row(seen.value.id) is some(mark)
    and (seconds != mark.run.seconds or wind != mark.run.wind)
    and run_checks.is_valid_but_for_meet(db, Run { ..mark.run, seconds, wind }, now)
    and suits_its_race(db, mark, wind, now)
}

// In a race, the wind only changes if the race has no other time.
spec fn suits_its_race(db: State, mark: Mark, wind: Wind?, now: Moment) -> Bool {
  if mark.race is some(race) {
    mark.run.date.at(race.start) + 5h <= now
      and (wind == mark.run.wind or is_alone_in(db, race, mark))
  }
}

spec fn is_alone_in(db: State, race: Race, mark: Mark) -> Bool {
  every id: Text {
    if db.marks.row(id) is some(other) and other.race?.id == race.id { other.is_version_of(mark) }
  }
}
