// One runner's times, personal bests and records.
import time { Date }
import server/backend { User }
import ../share/sprints { Event }
import ./access
import ./marks { Mark }
import ./record_line { counts, holders_of }
import ./state { State }
import ./times { ShownTime, shown }

// `born` is none if the viewer may not see it.
pub data Career {
  name: Text,
  born: Date?,
  bests: List<ShownTime>,
  records: List<ShownTime>,
  times: List<ShownTime>,
}

export query open(viewer: User?, db: State, id: Text) -> Career by anyone {
  runner = access.visible_runner(db, viewer, id)
  marks = access.visible_marks_of(db, viewer, id).sorted_by(it => it.run.date)
  Career {
    name: runner.name,
    born: access.birth_date(db, viewer, id),
    bests: Event.all.filter_map(event => best_in(event, marks)).map(it => shown(db, it)),
    records: records_held(db, id, marks).map(it => shown(db, it)),
    times: marks.map(it => shown(db, it)),
  }
}

fn best_in(event: Event, marks: [Mark]) -> Mark? {
  marks.filter(it => counts(it) and it.run.event == event).min_by(it => it.run.seconds)
}

fn records_held(db: State, runner_id: Str, marks: [Mark]) -> List<Mark> {
  var held = List<Mark>()
  for (age_class, event) in Set.of(marks.map(it => (it.age_class, it.run.event))) {
    holders = holders_of(access.public_marks_in(db, age_class, event))
    if holders.first_where(it => it.run.runner_id == runner_id) is some(mark) { held.push(mark) }
  }

  held
}
