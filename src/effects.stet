// What a decision would do to the records, in sentences for the official to read before they make
// it.
import ./marks { Mark }
import ./record_line { holders_of, line_of }
import ./state { State }
import ./times

// `rivals` are the public marks in the same class and event.
pub fn of_confirming(db: State, mark: Mark, rivals: [Mark]) -> List<Text> {
  if mark.run.is_wind_assisted() { return ["It's wind-assisted, so it can't be a record."] }

  // Any stamp will do, since this isn't saved.
  confirmed = Mark { ..mark, confirmed: mark.submitted }
  after = rivals + [confirmed]
  new_line = line_of(after)
  if not new_line.has(confirmed) { return ["It wouldn't change the records."] }

  standing = holders_of(rivals)
  headline: Text = if standing.is_empty() {
    "It would be the first record in this class and event."
  } else if mark.run.seconds < standing[0].run.seconds {
    "It would take the record from {listed(db, standing)}."
  } else if mark.run.seconds == standing[0].run.seconds {
    "It would share the record with {listed(db, standing)}."
  } else {
    "It would join the line as a former record."
  }

  dropped = line_of(rivals).filter(it => not new_line.has(it))
  if dropped.is_empty() { return [headline] }
  [headline, "Going by the race dates, {listed(db, dropped)} would leave the line of holders."]
}

pub fn of_striking(db: State, mark: Mark, rivals: [Mark]) -> List<Text> {
  old_line = line_of(rivals)
  if not old_line.has(mark) { return ["Striking it out wouldn't change the records."] }

  after = rivals.filter(it => it.id != mark.id)
  standing = holders_of(after)
  headline: Text = if standing.is_empty() {
    "Striking it out would leave the record vacant."
  } else {
    "Striking it out would leave the record with {listed(db, standing)}."
  }

  restored = line_of(after).filter(it => not old_line.has(it))
  if restored.is_empty() { return [headline] }
  [headline, "{listed(db, restored)} would join the line of holders."]
}

fn listed(db: State, marks: [Mark]) -> Text {
  marks.map(it => "{times.shown(db, it).runner} ({it.run.seconds})").join(" and ")
}
