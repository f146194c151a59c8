// Which name a time's meet is saved under.
//
// A name that's typed is refused if it has a hidden character. But an earlier release saved some
// that have one, and all the times of a race, like all the versions of a time, spell their meet
// alike. So a saved name is carried over unchecked, into an amendment or a time that joins its
// race.
import ../share/sprints { MeetName }
import ./marks { Mark }
import ./state { State }
import ./typed_text

// For a single time or a sheet. An amendment has no name to type.
pub fn check_typed(meet: Str) { typed_text.check_all_visible(meet, field: "meet") }

// `entered` has the times of the race that the sheet joins, which keeps its first spelling.
pub fn for_sheet(typed: MeetName, entered: [Mark]) -> MeetName {
  entered.first()?.run.meet else typed
}

// ## What `State.rules` holds a new mark to

pub spec fn may_be_saved(db: State, mark: Mark) -> Bool {
  typed_text.is_all_visible(mark.run.meet) or is_carried_over(db, mark)
}

// Whether the mark has its meet's name from a saved time of its race, or a saved version of itself.
pub fn is_carried_over(db: State, mark: Mark) -> Bool {
  claim result == any id: Text {
    db.marks.row(id) is some(saved)
      and saved.run.meet == mark.run.meet
      and (saved.is_version_of(mark) or (mark.race is not none and saved.race?.id == mark.race?.id))
  }

  db.marks_of(mark.run.runner_id).any(it => it.is_version_of(mark) and it.run.meet == mark.run.meet)
    or (mark.race is some(race)
      and db.marks_in_race(race.id).any(it => it.run.meet == mark.run.meet))
}
