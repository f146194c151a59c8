// A race, with all of its times that the viewer may see.
import calls { Seen }
import server/backend { User }
import ./access
import ./effects
import ./marks { Mark }
import ./state { State }
import ./times { ShownTime }

// `times` has the fastest first. Each has the race's details.
pub data ShownRace { id: Text, times: List<ShownTime> }

// What striking out the race would do to the records, and which times would have it refused.
pub data Striking { effects: List<Text>, obstacles: List<Text> }

// `striking` is none unless the viewer is an official, and the race has a waiting or confirmed
// time.
pub data RaceFile { shown: ShownRace, striking: Striking? }

export query open(viewer: User?, db: State, id: Text) -> RaceFile by anyone {
  marks = access.visible_race(db, viewer, id)
  RaceFile { shown: shown(db, id, marks), striking: striking_for(db, viewer, marks) }
}

fn striking_for(db: State, viewer: User?, marks: [Mark]) -> Striking? {
  user = try viewer
  standing = marks.filter(it => it.struck is none)
  if standing.is_empty() or not access.decides_races(user) { return none }

  Striking {
    effects: effects.of_striking_together(db, standing),
    obstacles: standing.filter_map(it => access.obstacle_to_striking(db, user, it)),
  }
}

pub fn shown(db: State, id: Str, marks: [Mark]) -> ShownRace {
  ShownRace { id, times: marks.map(it => times.shown(db, it)) }
}

// Fails unless the user is an official, and the race is still as they saw it.
pub fn check_seen(db: State, user: User, seen: Seen<ShownRace>) {
  id = seen.value.id
  seen.check_unchanged(
    shown(db, id, access.race_to_decide(db, user, id)),
    message: "This race has changed since you saw it. Look it over, and try again.",
  )
}
