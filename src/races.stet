// A race, with all of its times that the viewer may see.
import calls { Seen }
import server/backend { User }
import ./access
import ./marks { Mark }
import ./state { State }
import ./times { ShownTime }

// `times` has the fastest first. Each has the race's details.
pub data ShownRace { id: Text, times: List<ShownTime> }

pub data RaceFile { shown: ShownRace }

export query open(viewer: User?, db: State, id: Text) -> RaceFile by anyone {
  RaceFile { shown: shown(db, id, access.visible_race(db, viewer, id)) }
}

pub fn shown(db: State, id: Str, marks: [Mark]) -> ShownRace {
  ShownRace { id, times: marks.map(it => times.shown(db, it)) }
}

// Fails unless the user is an official, and the race is still as they saw it.
pub fn check_seen(db: State, user: User, seen: Seen<ShownRace>) {
  id = seen.value.id
  seen.check_unchanged(
    shown(db, id, access.race_to_decide(db, user, id)),
    message: "This race has changed since you saw it. Look it over, and try again.",
  )
}
