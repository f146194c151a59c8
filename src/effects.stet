// What a decision would do to the records, in sentences for the official to read before they make
// it.
import ./marks { Mark }
import ./record_line { holders_of, line_of }
import ./state { State }
import ./times

// `rivals` are the public marks in the same class and event.
pub fn of_confirming(db: State, mark: Mark, rivals: [Mark]) -> List<Text> {
  if mark.run.is_wind_assisted() { return ["It's wind-assisted, so it can't be a record."] }

  Change { joined, dropped } = change_between(rivals, rivals + [as_confirmed(mark)])
  if joined.is_empty() {
    if dropped.is_empty() { return ["It wouldn't change the records."] }
    return ["It wouldn't be a record, but {listed(db, dropped)} would leave the line of holders."]
  }

  standing = holders_of(rivals)
  headline: Text = if standing.is_empty() {
    "It would be the first record in this class and event."
  } else if mark.run.seconds < standing[0].run.seconds {
    "It would take the record from {listed(db, standing)}."
  } else if mark.run.seconds == standing[0].run.seconds {
    "It would share the record with {listed(db, standing)}."
  } else {
    "It would join the line as a former record."
  }

  if dropped.is_empty() { return [headline] }
  [headline, "Going by the race dates, {listed(db, dropped)} would leave the line of holders."]
}

pub fn of_striking(db: State, mark: Mark, rivals: [Mark]) -> List<Text> {
  after = rivals.filter(it => it.id != mark.id)
  Change { joined, dropped } = change_between(rivals, after)
  if joined.is_empty() and dropped.is_empty() {
    return ["Striking it out wouldn't change the records."]
  }

  standing = holders_of(after)
  headline: Text = if standing.is_empty() {
    "Striking it out would leave the record vacant."
  } else {
    "Striking it out would leave the record with {listed(db, standing)}."
  }

  if joined.is_empty() { return [headline] }
  [headline, "{listed(db, joined)} would join the line of holders."]
}

// Any stamp will do, since this isn't saved.
fn as_confirmed(mark: Mark) -> Mark { Mark { ..mark, confirmed: mark.submitted } }

// Who would join the line, and who would leave it. A time can change the line without being in it.
data Change { joined: List<Mark>, dropped: List<Mark> }

fn change_between(before: [Mark], after: [Mark]) -> Change {
  (old_line, new_line) = (line_of(before), line_of(after))
  Change { joined: missing_from(old_line, new_line), dropped: missing_from(new_line, old_line) }
}

fn missing_from(line: [Mark], marks: [Mark]) -> List<Mark> {
  ids = Set.of(line.map(it => it.id))
  marks.filter(it => not ids.has(it.id))
}

fn listed(db: State, marks: [Mark]) -> Text {
  marks.map(it => "{times.shown(db, it).runner} ({it.run.seconds})").join(" and ")
}
