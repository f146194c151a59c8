// One runner's times, personal bests and records.
import time { Date }
import server/backend { User }
import ../share/age_classes { Division }
import ../share/dates
import ../share/sprints { Event }
import ./access
import ./account
import ./marks { Mark }
import ./record_line { counts, holders_of }
import ./state { Correction, RunnerName, State }
import ./times { ShownTime, shown }

// `born` is none if the viewer may not see it.
pub data Career {
  name: RunnerName,
  division: Division,
  born: Date?,
  bests: List<ShownTime>,
  records: List<ShownTime>,
  times: List<ShownTime>,
  corrections: List<Text>,
  may_correct: Bool,
}

export query open(viewer: User?, db: State, id: Text) -> Career by anyone {
  runner = access.visible_runner(db, viewer, id)
  marks = access.visible_marks_of(db, viewer, id).sorted_by(it => it.run.date)
  Career {
    name: runner.name,
    division: runner.division,
    born: access.birth_date(db, viewer, id),
    bests: Event.all.filter_map(event => best_in(event, marks)).map(it => shown(db, it)),
    records: records_held(db, id, marks).map(it => shown(db, it)),
    times: marks.map(it => shown(db, it)),
    corrections: runner.corrections
      .filter(it => came_after_one_of(it, marks))
      .map(it => described(db, it)),
    may_correct: access.may_correct(db, viewer, id),
  }
}

fn best_in(event: Event, marks: [Mark]) -> Mark? {
  marks.filter(it => counts(it) and it.run.event == event).min_by(it => it.run.seconds)
}

fn records_held(db: State, runner_id: Str, marks: [Mark]) -> List<Mark> {
  contests = Set.of(marks.map(it => (it.age_class, it.run.event))).keys()
  contests.filter_map(((age_class, event)) => {
    holders = holders_of(access.public_marks_in(db, age_class, event))
    holders.first_where(it => it.run.runner_id == runner_id)
  })
}

// An earlier correction changed nothing that was submitted, or that the viewer may know of.
fn came_after_one_of(correction: Correction, marks: [Mark]) -> Bool {
  marks.any(it => it.submitted.at <= correction.stamp.at)
}

fn described(db: State, correction: Correction) -> Text {
  Correction { stamp, former_name } = correction
  what: Text = if former_name is some(name) { "name from {name}" } else { "details" }
  day = dates.written(dates.in_jamaica(stamp.at))
  "{account.name_of(db, stamp.user_id)} corrected this runner's {what} on {day}."
}
