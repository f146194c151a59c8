// A race, with all of its times that the viewer may see.
import server/backend { User }
import ./access
import ./marks { Mark }
import ./state { State }
import ./times { ShownTime }

// `times` has the fastest first. Each has the race's details.
pub data ShownRace { id: Text, times: List<ShownTime> }

pub data RaceFile { shown: ShownRace }

export query open(viewer: User?, db: State, id: Text) -> RaceFile by anyone {
  RaceFile { shown: shown(db, id, access.visible_race(db, viewer, id)) }
}

pub fn shown(db: State, id: Str, marks: [Mark]) -> ShownRace {
  ShownRace { id, times: marks.map(it => times.shown(db, it)) }
}
