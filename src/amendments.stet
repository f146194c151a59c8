// Amending a slip in a waiting time. A submitted time is never edited, so one change closes the
// wrong figures and submits the right ones, in the official's name.
import calls { Seen }
import server/backend { Tx, User }
import ../share/sprints { Run, Seconds, Wind, most_in_a_race }
import ./marks { Mark, Race, Statement }
import ./sheets
import ./state { State, stamp }
import ./times { ShownTime }

// Returns the time that's now waiting.
export mutation amend(
  user: User,
  edit db: State,
  edit tx: Tx,
  seen: Seen<ShownTime>,
  seconds: Seconds,
  wind: Wind?,
) -> ShownTime {
  wrong = times.seen_mark(db, user, :reject, seen)
  run = Run { ..wrong.run, seconds, wind }
  if run == wrong.run { fail calls.invalid("Nothing has been changed.") }

  times.check_speed(run)
  times.check_occasion(run.event, run.wind, run.meet, run.date, tx.now)
  age_class = times.class_for(db, run)
  times.check_new(db, run)

  id = tx.new_id()
  race = race_for(db, edit tx, wrong, wind)
  right = Mark { id, run, age_class, race, submitted: stamp(tx), original_id: wrong.first_id() }
  reason = "From {figures(wrong.run)} to {figures(run)}."
  struck = Statement { stamp: stamp(tx), reason }
  db.marks.put(seen.value.id, Mark { ..wrong, struck, is_amended: true })
  db.marks.insert(id, right)
  times.shown(db, right)
}

// All of a race's times have one wind, even those that were amended. So a new wind needs a new
// race, and is refused if that would leave another time behind.
fn race_for(db: State, edit tx: Tx, wrong: Mark, wind: Wind?) -> Race? {
  race = try wrong.race
  if wind == wrong.run.wind { return race }

  if not db.marks_in_race(race.id).all(it => it.is_version_of(wrong)) {
    fail calls.invalid(
      "This race's other times have a wind reading of {wrong.run.wind_text()}. If that's wrong, strike out the race and enter it again.",
      field: "wind",
    )
  }

  Race { ..race, id: sheets.unused_race_id(db, edit tx) }
}

fn figures(run: Run) -> Text {
  if run.wind is none { "{run.seconds}" } else { "{run.seconds} at {run.wind_text()}" }
}
