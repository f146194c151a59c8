// What a decision would do to the records, in sentences for the official to read before they make
// it.
import ../share/age_classes { AgeClass }
import ./access
import ./marks { Mark }
import ./record_line { holders_of, line_of }
import ./shown_times
import ./state { State }

// `rivals` are the public marks in the same class and event.
pub fn of_confirming(db: State, mark: Mark, rivals: [Mark]) -> List<Text> {
  if mark.run.is_wind_assisted() { return ["It's wind-assisted, so it can't be a record."] }

  Change { joined, dropped } = change_between(rivals, rivals + [as_confirmed(mark)])
  if joined.is_empty() {
    if dropped.is_empty() { return ["It wouldn't change the records."] }
    return ["It wouldn't be a record, but {listed(db, dropped)} would leave the line of holders."]
  }

  headline: Text = "It would {feat(db, mark, distinct_holders(rivals))}."
  if dropped.is_empty() { return [headline] }
  [headline, "Going by the race dates, {listed(db, dropped)} would leave the line of holders."]
}

// Has a paragraph for each class. `marks` are from one race, so those that join a line are equal.
pub fn of_confirming_together(db: State, marks: [Mark]) -> List<Text> {
  if marks.any(it => it.run.is_wind_assisted()) {
    return ["The race was wind-assisted, so none of its times can be a record."]
  }

  for_each_class(db, marks, (in_class, rivals) => {
    Change { joined, dropped } = change_between(rivals, rivals + in_class.map(as_confirmed))
    holders = distinct_holders(rivals)
    var by_feat = Map<Text, List<Mark>>()
    for mark in joined {
      by_feat.get_or_insert(feat(db, mark, holders), []).push(mark)
    }

    headlines: List<Text> = if joined.is_empty() {
      ["No time would be a record."]
    } else {
      by_feat.map((what, who) => "{listed(db, who)} would {what}.")
    }

    headlines + would(db, dropped, "leave")
  })
}

// What a mark that joins the line would do.
fn feat(db: State, mark: Mark, holders: [Mark]) -> Text {
  others = holders.filter(it => it.run.runner_id != mark.run.runner_id)
  if holders.is_empty() {
    "be the first record in this class and event"
  } else if mark.run.seconds < holders[0].run.seconds {
    "take the record from {listed(db, holders)}"
  } else if mark.run.seconds > holders[0].run.seconds {
    "join the line as a former record"
  } else if others.is_empty() {
    "equal their own record ({mark.run.seconds})"
  } else {
    "share the record with {listed(db, others)}"
  }
}

// A mark for each runner who holds the record, even if they've run it more than once.
fn distinct_holders(marks: [Mark]) -> List<Mark> {
  var runners = Set<Text>()
  holders_of(marks).filter(it => runners.add(it.run.runner_id))
}

pub fn of_striking(db: State, mark: Mark, rivals: [Mark]) -> List<Text> {
  after = rivals.filter(it => it.id != mark.id)
  change = change_between(rivals, after)
  [outcome_of_striking(db, change, after)] + would(db, change.joined, "join")
}

// Has a paragraph for each class.
pub fn of_striking_together(db: State, marks: [Mark]) -> List<Text> {
  for_each_class(db, marks, (in_class, rivals) => {
    after = rivals.filter(rival => not in_class.any(it => it.id == rival.id))
    change = change_between(rivals, after)
    [outcome_of_striking(db, change, after)]
      + would(db, change.dropped, "leave")
      + would(db, change.joined, "join")
  })
}

fn outcome_of_striking(db: State, change: Change, after: [Mark]) -> Text {
  if change.joined.is_empty() and change.dropped.is_empty() {
    return "Striking it out wouldn't change the records."
  }

  holders = distinct_holders(after)
  if holders.is_empty() {
    "Striking it out would leave the record vacant."
  } else {
    "Striking it out would leave the record with {listed(db, holders)}."
  }
}

// `describe` is given a class's marks in the race, and their rivals.
fn for_each_class(
  db: State,
  race: [Mark],
  describe: fn([Mark], [Mark]) -> List<Text>,
) -> List<Text> {
  AgeClass.all.filter_map(age_class => {
    in_class = race.filter(it => it.age_class == age_class)
    rivals = access.public_marks_in(db, age_class, (try in_class.first()).run.event)
    "{age_class.title()}: {describe(in_class, rivals).join(" ")}"
  })
}

fn would(db: State, marks: [Mark], verb: Str) -> List<Text> {
  if marks.is_empty() { [] } else { ["{listed(db, marks)} would {verb} the line of holders."] }
}

// Any stamp will do, since this isn't saved.
fn as_confirmed(mark: Mark) -> Mark { Mark { ..mark, confirmed: mark.submitted } }

// Who would join the line, and who would leave it. A time can change the line without being in it.
data Change { joined: List<Mark>, dropped: List<Mark> }

fn change_between(before: [Mark], after: [Mark]) -> Change {
  (old_line, new_line) = (line_of(before), line_of(after))
  Change { joined: missing_from(old_line, new_line), dropped: missing_from(new_line, old_line) }
}

fn missing_from(line: [Mark], marks: [Mark]) -> List<Mark> {
  ids = Set.of(line.map(it => it.id))
  marks.filter(it => not ids.has(it.id))
}

fn listed(db: State, marks: [Mark]) -> Text {
  marks.map(it => "{shown_times.shown(db, it).runner} ({it.run.seconds})").join(" and ")
}
