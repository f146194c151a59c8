// One runner's times, personal bests and records.
import time { Date }
import server/backend { User }
import ../share/age_classes { Division }
import ../share/dates
import ../share/sprints { Event }
import ./access
import ./account
import ./marks { Mark }
import ./record_line { counts, line_of }
import ./shown_times { ShownTime, shown }
import ./state { Correction, RunnerName, State }

// `born` is none if the viewer may not see it.
pub data Career {
  name: RunnerName,
  division: Division,
  born: Date?,
  bests: List<ShownTime>,
  records: List<ShownTime>,
  former_records: List<ShownTime>,
  times: List<ShownTime>,
  corrections: List<Text>,
  may_correct: Bool,
}

export query open(viewer: User?, db: State, id: Text) -> Career by anyone {
  runner = access.visible_runner(db, viewer, id)
  marks = access.visible_marks_of(db, viewer, id).sorted_by(it => it.run.date)
  (records, former_records) = records_of(db, id, marks)
  Career {
    name: runner.name,
    division: runner.division,
    born: access.birth_date(db, viewer, id),
    bests: Event.all.filter_map(event => best_in(event, marks)).map(it => shown(db, it)),
    records: records.map(it => shown(db, it)),
    former_records: former_records.map(it => shown(db, it)),
    times: marks.map(it => shown(db, it)),
    corrections: runner.corrections
      .filter(it => came_after_one_of(it, marks))
      .map(it => described(db, it)),
    may_correct: access.may_correct(db, viewer, id),
  }
}

fn best_in(event: Event, marks: [Mark]) -> Mark? {
  marks.filter(it => counts(it) and it.run.event == event).min_by(it => it.run.seconds)
}

// Returns a mark for each record that the runner holds, and then all theirs that have been beaten.
fn records_of(db: State, runner_id: Str, marks: [Mark]) -> (List<Mark>, List<Mark>) {
  var held = List<Mark>(), former = List<Mark>()
  for (age_class, event) in Set.of(marks.map(it => (it.age_class, it.run.event))) {
    line = line_of(access.public_marks_in(db, age_class, event))
    record = line.last()?.run.seconds else continue
    theirs = line.filter(it => it.run.runner_id == runner_id)
    if theirs.first_where(it => it.run.seconds == record) is some(mark) { held.push(mark) }
    former.append(theirs.filter(it => it.run.seconds != record))
  }

  (held, former)
}

// An earlier correction changed nothing that was submitted, or that the viewer may know of.
fn came_after_one_of(correction: Correction, marks: [Mark]) -> Bool {
  marks.any(it => it.submitted.at <= correction.stamp.at)
}

fn described(db: State, correction: Correction) -> Text {
  Correction { stamp, former_name } = correction
  what: Text = if former_name is some(name) { "name from {name}" } else { "details" }
  day = dates.written(dates.in_jamaica(stamp.at))
  "{account.name_of(db, stamp.user_id)} corrected this runner's {what} on {day}."
}
